// Finds the faults in a letter's body, which is all of it but the identifying dots.
import ./alphabet { Letter }
import ./curves { Curve }
import ./dots
import ./forms { Glyph }
import ./heads
import ./ink { Point, Stroke }
import ./matching { MatchedPart, MatchedStroke, Mismatch }
import ./measures { Gap, Measure, Quarters }
import ./right_body
import ./shapes { Gauge, Join }
import ./vector { Vector }

// A letter may be out by half a dot, and an excellent one by a quarter.
pub const tolerance: Quarters = 2
const fine_tolerance: Quarters = 1

// A second stroke is placed by eye after lifting the pen, so it's allowed as much as a dot is.
const drift_tolerance: Quarters = 4

// Ink that goes no further than this beyond the letter is only the end of its stroke.
const longest_stub: Quarters = 2

pub type Fault =
  | other_head(letter: Letter, middle: Vector)
  | mismatch(Mismatch)
  | out_of_order(first_part: Text, start: Vector)
  | backward(first_part: Text, curve: Curve)
  | wrong_way(part: Text, stretch: Curve)
  | proportion(Measure)
  | off_baseline(Gap)
  | missing_join(side: Join, place: Gap)
  | join_off_baseline(side: Join, gap: Gap)
  | misshapen(part: Text, gap: Gap)
  | extra_turn(part: Text, curve: Curve)
  | missing_turn(part: Text, model: Curve)
  | adrift(part: Text, gap: Gap)

// `model_x` is how far to move the model sideways to lay it over the student's letter, and
// `dot_place` is where that letter's dots belong, if it could be made out.
pub data Body {
  faults: List<Fault>,
  measures: List<Measure> = [],
  is_fine: Bool = false,
  model_x: F64,
  dot_place: Point? = none,
}

pub fn examine(glyph: Glyph, lines: [Stroke]) -> Body {
  spec is_sound = result.faults.is_empty()
  claim is_sound == right_body.reads_as(glyph, lines, 2)
  claim (is_sound and result.is_fine) == right_body.reads_as(glyph, lines, 1)
  claim if is_sound {
    right_body.are_shown_within(result.measures, if result.is_fine { 1 } else { 2 })
  }

  claim if is_sound { result.dot_place is not none }

  // A head that's like neither model is called the other letter's only if nothing else is wrong.
  var found = examine_lines(glyph, lines)
  if heads.mistaken(glyph, lines) is some(head) and (head.is_plain or found.faults.is_empty()) {
    found.faults.insert(0, :other_head(head.letter, head.middle))
  }

  found
}

fn examine_lines(glyph: Glyph, lines: [Stroke]) -> Body {
  strokes = match_lines(glyph, lines) catch mismatch {
    ink = lines.flat_map(curves.from_line)
    middle = if ink.is_empty() { 0.0 } else { curves.bounds(ink).center().x }
    return Body {
      faults: [:mismatch(mismatch)],
      model_x: middle - glyph.shape().bounds().center().x,
    }
  }

  examine_strokes(glyph, strokes)
}

// Fails with a Mismatch if the lines can't be read as this letter.
pub fn match_lines(glyph: Glyph, lines: [Stroke]) -> List<MatchedStroke> {
  // Each of the form's joins is given some of the ink, however little, to be judged by.
  claim if succeeds {
    every side: Join {
      if forms.has_join(glyph.form, side) {
        0 < result.size <= lines.size and any part in result[0].parts { part.model.join == side }
      }
    }
  }

  matching.match_shape(glyph.shape(), lines.map(curves.from_line))
}

fn examine_strokes(glyph: Glyph, strokes: [MatchedStroke]) -> Body {
  claim result.faults.is_empty() == right_body.is_right(strokes, glyph.shape().seat, 2)
  claim result.is_fine == right_body.is_within(matching.parts_of(strokes), glyph.shape().seat, 1)
  claim if result.faults.is_empty() { right_body.are_shown_within(result.measures, 2) }
  claim if result.is_fine { right_body.are_shown_within(result.measures, 1) }
  claim result.dot_place is not none

  parts = matching.parts_of(strokes)
  Body {
    faults: stroke_faults(strokes) + part_faults(parts, glyph.shape().seat, tolerance),
    measures: parts.flat_map(part => measures.measure(part.model, part.written)),
    is_fine: part_faults(parts, glyph.shape().seat, fine_tolerance).is_empty(),
    model_x: strokes[0].shift().x,
    dot_place: dot_place(glyph, parts),
  }
}

fn stroke_faults(strokes: [MatchedStroke]) -> List<Fault> {
  claim result.is_empty() == (right_body.are_in_order(strokes) and right_body.are_in_place(strokes))

  var faults = List<Fault>()
  first = strokes[0]
  if first.turn != 0 {
    faults.push(:out_of_order(first.parts[0].model.name, first.written()[0]))
  }

  for stroke in strokes {
    name = stroke.parts[0].model.name
    if stroke.is_backward { faults.push(:backward(name, stroke.written())) }

    drift = measures.drift(stroke, first)
    if drift.error() > drift_tolerance { faults.push(:adrift(name, drift)) }
  }

  faults
}

fn part_faults(parts: [MatchedPart], seat: Str, allowed: Quarters) -> List<Fault> {
  claim result.is_empty() == right_body.is_within(parts, seat, allowed)

  var faults = parts.flat_map(part => own_faults(part, allowed))
  seated = parts.first_where(part => part.model.name == seat) else panic("a shape has no seat")
  gap = measures.baseline_gap(seated)
  if gap.error() > allowed { faults.push(:off_baseline(gap)) }
  faults
}

// Nothing more is said of a join that's missing.
fn own_faults(part: MatchedPart, allowed: Quarters) -> List<Fault> {
  claim result.is_empty() == right_body.is_part_within(part, allowed)

  side = part.model.join else return shape_faults(part, allowed)
  if measures.quarters(Gauge.length.read(part.written)) <= longest_stub {
    return [:missing_join(side, measures.join_place(part, side))]
  }

  var faults = shape_faults(part, allowed)
  gap = measures.join_gap(part.written, side)
  if gap.error() > allowed { faults.push(:join_off_baseline(side, gap)) }
  faults
}

// A part of the wrong size is bound to stray from the model, so that isn't said as well. Nor can
// the pen be said to go against a model that it's far from.
fn shape_faults(part: MatchedPart, allowed: Quarters) -> List<Fault> {
  claim result.is_empty()
    == (right_body.is_sized_within(part, allowed) and right_body.is_curved_within(part, allowed))

  wrong = measures.measure(part.model, part.written).filter(measure => measure.error() > allowed)
  if not wrong.is_empty() { return wrong.map(measure => :proportion(measure)) }
  if measures.has_extra_turn(part) { return [:extra_turn(part.model.name, part.written)] }
  if measures.lacks_a_turn(part) {
    return [:missing_turn(part.model.name, curves.moved(part.model.curve, part.shift()))]
  }

  gap = measures.widest_gap(part)
  if gap.error() > allowed { return [:misshapen(part.model.name, gap)] }
  if measures.wrong_way(part) is some(stretch) {
    [:wrong_way(part.model.name, stretch)]
  } else {
    []
  }
}

// The dots follow the part that they belong to, wherever the student has put it.
fn dot_place(glyph: Glyph, parts: [MatchedPart]) -> Point {
  wanted = dots.dotting(glyph)
  owner = parts.first_where(part => part.model.name == wanted.part) else return wanted.place
  shift = owner.shift().to_point()
  Point { x: wanted.place.x + shift.x, y: wanted.place.y + shift.y }
}
