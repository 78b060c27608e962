// What it means for a letter's body to be within a tolerance, once its parts have been matched to
// the model's. body.stet is proved to agree with it. Both use the same measuring: `Gauge.read`,
// `quarters` and `baseline_gap` have claims of their own, and the rest of it is only tested.
import ./body
import ./curves
import ./forms { Glyph }
import ./heads
import ./ink { Stroke }
import ./matching { MatchedPart, MatchedStroke }
import ./measures { Gap, Measure, Quarters, quarters }
import ./shapes { Gauge, Join }
import ./vector { Vector }

pub spec fn reads_as(glyph: Glyph, lines: [Stroke], allowed: Quarters) -> Bool {
  body.match_lines(glyph, lines) returns strokes
    and is_right(strokes, glyph.shape().seat, allowed)
    and has_own_head(glyph, lines)
}

spec fn has_own_head(glyph: Glyph, lines: [Stroke]) -> Bool {
  if glyph.form == :medial and (glyph.letter == :ghayn or glyph.letter == :fa) {
    heads.read(lines) is some(head) and head.letter == glyph.letter
  }
}

pub spec fn is_right(strokes: [MatchedStroke], seat: Str, allowed: Quarters) -> Bool {
  are_in_order(strokes)
    and are_in_place(strokes)
    and is_within(matching.parts_of(strokes), seat, allowed)
}

pub spec fn is_within(parts: [MatchedPart], seat: Str, allowed: Quarters) -> Bool {
  (every part in parts { is_part_within(part, allowed) })
    and parts.first_where(part => part.model.name == seat) is some(seated)
    and measures.baseline_gap(seated).error() <= allowed
}

pub spec fn is_part_within(part: MatchedPart, allowed: Quarters) -> Bool {
  is_sized_within(part, allowed)
    and is_curved_within(part, allowed)
    and if part.model.join is some(side) { is_joined_within(part, side, allowed) }
}

// The join is there, and its free end is near the baseline, which is y = 0 whatever the seat.
pub spec fn is_joined_within(part: MatchedPart, side: Join, allowed: Quarters) -> Bool {
  end = free_end(part, side)
  quarters(Gauge.length.read(part.written)) > 2
    and Gap { from: end, to: Vector { x: end.x, y: 0.0 } }.error() <= allowed
}

// The same in dots, with what rounding allows, for ink that's anywhere near the sheet.
pub spec fn is_join_near_baseline(part: MatchedPart, side: Join, allowed: Quarters) -> Bool {
  reach = if allowed == 1 { 0.38 } else { 0.63 }
  part.model.join == side
    and if curves.is_ordinary(part.written) {
      Gauge.length.read(part.written) > 0.6 and free_end(part, side).y.abs() <= reach
    }
}

spec fn free_end(part: MatchedPart, side: Join) -> Vector {
  part.written[if side == :left { part.written.size - 1 } else { 0 }]
}

pub spec fn is_sized_within(part: MatchedPart, allowed: Quarters) -> Bool {
  every gauge in part.model.gauges {
    -allowed
      <= quarters(gauge.read(part.written)) - quarters(gauge.read(part.model.curve))
      <= allowed
  }
}

pub spec fn is_curved_within(part: MatchedPart, allowed: Quarters) -> Bool {
  not measures.has_extra_turn(part)
    and not measures.lacks_a_turn(part)
    and measures.wrong_way(part) is none
    and measures.widest_gap(part).error() <= allowed
}

pub spec fn are_in_order(strokes: [MatchedStroke]) -> Bool {
  strokes.size > 0 and strokes[0].turn == 0 and every stroke in strokes { not stroke.is_backward }
}

pub spec fn are_in_place(strokes: [MatchedStroke]) -> Bool {
  every stroke in strokes { measures.drift(stroke, strokes[0]).error() <= 4 }
}

// This is about the figures that the student is shown.
pub spec fn are_shown_within(shown: [Measure], allowed: Quarters) -> Bool {
  every row in shown { row.wanted - allowed <= row.found <= row.wanted + allowed }
}

pub proof fn joins_are_near_baseline(
  strokes: [MatchedStroke],
  seat: Str,
  side: Join,
  allowed: Quarters,
) {
  require is_right(strokes, seat, allowed) and 1 <= allowed <= 2
  claim every part in strokes[0].parts {
    if part.model.join == side { is_join_near_baseline(part, side, allowed) }
  }

  prove every part in strokes[0].parts {
    if part.model.join == side { is_join_near_baseline(part, side, allowed) }
  } by {
    if part.model.join == side { joined_in_dots(part, side, allowed) }
  }
}

proof fn joined_in_dots(part: MatchedPart, side: Join, allowed: Quarters) {
  require part.model.join == side and is_joined_within(part, side, allowed) and 1 <= allowed <= 2
  claim is_join_near_baseline(part, side, allowed)
}
