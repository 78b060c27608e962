// What the teacher says.
import ./body { Fault }
import ./dots { DotFault, dotting }
import ./forms { Form, Glyph }
import ./measures { Gap, Measure, Quarters }
import ./teacher { Review }

pub data Note { topic: Text, text: Text }

pub fn notes(glyph: Glyph, review: Review) -> List<Note> {
  review.corrections().map(correction => match correction {
    :other_form(form) => Note { topic: "Form", text: describe_other_form(glyph, form) }
    :in_body(fault) => Note { topic: topic(fault), text: describe(glyph, fault) }
    :in_dots(fault) => Note { topic: "Identifying dots", text: describe_dots(glyph, fault) }
  })
}

fn describe_other_form(glyph: Glyph, form: Form) -> Text {
  name = if form == :alone { form.title } else { form.name }
  "This is the {name} form of {glyph.letter.title}, which isn't the one that you chose."
}

fn topic(fault: Fault) -> Text {
  match fault {
    :other_head(_, _) => "Letter"
    :mismatch(_) | :out_of_order(_, _) => "Strokes"
    :backward(_, _) | :wrong_way(_, _) => "Direction"
    :proportion(measure) => if measure.gauge == :lean { "Direction" } else { "Proportion" }
    :off_baseline(_) => "Baseline"
    :missing_join(_, _) | :join_off_baseline(_, _) => "Join"
    :misshapen(_, _) | :extra_turn(_, _) | :missing_turn(_, _) | :adrift(_, _) => "Shape"
  }
}

fn describe(glyph: Glyph, fault: Fault) -> Text {
  match fault {
    :other_head(letter, _) => {
      shape = if glyph.letter == :fa { "a small, round loop" } else { "a triangle with a flat top" }
      "This head reads as {letter.title}. Make it {shape}."
    }
    :mismatch(:stroke_count(found)) => "{glyph.title()} takes {counted(glyph.shape().strokes.size, "stroke")}, and you made {number(found)}."
    :mismatch(:unrecognized) =>
      "I can't read this as {glyph.title()}. Compare it with the red model."
    :out_of_order(part, _) => "Write the {part} first."
    :backward(part, _) => "This stroke runs backward. Start the {part} at the red dot."
    :wrong_way(part, _) => "The pen goes the wrong way in the {part}. Follow the red arrow."
    :proportion(measure) => describe_measure(measure)
    :off_baseline(gap) => "The letter sits {length(gap.error())} too {high_or_low(gap)}."
    :missing_join(side, _) => "The {side.name} join is missing."
    :join_off_baseline(side, gap) =>
      "The {side.name} join ends {length(gap.error())} too {high_or_low(gap)}."
    :misshapen(part, gap) => "The {part} strays {length(gap.error())} from the model's curve."
    :extra_turn(part, _) => "The {part} goes up and down more often than the model's."
    :missing_turn(part, _) => "The {part} is missing a turn. Follow the red line."
    :adrift(part, gap) => "The {part} is {length(gap.error())} from its place."
  }
}

fn high_or_low(gap: Gap) -> Text {
  if gap.from.y < gap.to.y { "high" } else { "low" }
}

fn describe_measure(measure: Measure) -> Text {
  adjective = match measure.gauge {
    :height => "tall"
    :depth => "deep"
    :width => "wide"
    :length => "long"
    :lean => {
      side = if measure.found > measure.wanted { "right" } else { "left" }
      return "The {measure.part} leans: it ends {length(measure.error())} too far to the {side}."
    }
  }

  "The {measure.part} is {length(measure.found)} {adjective}. Make it {figure(measure.wanted)}."
}

fn describe_dots(glyph: Glyph, fault: DotFault) -> Text {
  wanted = dotting(glyph)
  belongs = if wanted.count == 1 { "The dot belongs" } else { "The dots belong" }
  match fault {
    :wrong_number(found) =>
      "{glyph.title()} has {counted(wanted.count, "dot")}, and you made {number(found)}."
    :short_piece(found) => describe_dots(glyph, :wrong_number(found))
      + " A piece of a stroke that's as small as a dot counts as one, so keep the pen down there."
    :wrong_side => "{belongs} {wanted.side.name} the {wanted.part}, clear of its ink."
    :wrong_pattern => "{belongs}{pattern(wanted.count)}, close but not overlapping."
    :wrong_place => "{belongs} at the red outline, or within one dot of it."
  }
}

pub const counted_as_copy =
  "It counted as a Copy: some of this ink was graded before. Write it all again."

pub fn ask_for_slower(line_count: Int) -> Text {
  if line_count == 1 {
    return "Undo the line in blue, and write it again more slowly."
  }

  "Undo the {line_count} lines in blue, and write them again more slowly."
}

pub fn dot_advice(glyph: Glyph) -> Text? {
  wanted = dotting(glyph)
  if wanted.count == 0 { return none }
  "Tap {counted(wanted.count, "dot")}{pattern(wanted.count)} {wanted.side.name} the {wanted.part}."
}

table pattern(count: Int) -> Str {
  2    => " side by side"
  3    => " in an upright triangle"
  else => ""
}

fn counted(count: Int, noun: Str) -> Text {
  if count == 0 { "no {noun}s" } else { count.with_noun(noun, "{noun}s") }
}

fn number(count: Int) -> Text {
  if count == 0 { "none" } else { "{count}" }
}

fn length(quarters: Quarters) -> Text {
  match quarters {
    1..=3 => "{figure(quarters)} of a dot"
    4 => "1 dot"
    else => "{figure(quarters)} dots"
  }
}

// A number of dots, such as 3½.
pub fn figure(quarters: Quarters) -> Text {
  if quarters < 0 { return "−{figure(-quarters)}" }
  fraction = ["", "¼", "½", "¾"][quarters % 4]
  if quarters is 1..=3 { fraction } else { "{quarters / 4}{fraction}" }
}
