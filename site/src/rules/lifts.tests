// Whole letters in which the pen is lifted partway through a stroke.
import ./dots
import ./forms { Glyph, alone }
import ./hand { lifted, model }
import ./judging
import ./teacher { Review }

// With this nib, a hundredth of a dot is just 7 of the sheet's units. So rounding can't change
// whether a piece is as small as a dot.
fn judged_exactly(glyph: Glyph, marks: [Curve]) -> Review { judging.judged(glyph, marks, nib: 500) }

// Each piece is put on whole hundredths of a dot, so that the test can tell its size exactly.
fn lifted_at(twentieth: Int, marks: [Curve], stroke: Int) -> List<Curve> {
  hand.bent(lifted(marks, stroke, F64(twentieth) / 20.0), (x, y) => (x.round_to(2), y.round_to(2)))
}

fn is_dot_sized(piece: Curve) -> Bool {
  max(curves.bounds(piece).width(), curves.bounds(piece).height()) < 1.105
}

test "the pen may be lifted anywhere, unless it leaves a piece as small as a dot" {
  set_time_limit(120s)
  glyph = each(forms.all)
  stroke = each(0..glyph.shape().strokes.size)
  for twentieth in 1..20 {
    marks = lifted_at(twentieth, model(glyph), stroke)
    found = judged_exactly(glyph, marks)
    if marks[stroke..stroke + 2].any(is_dot_sized) {
      expect found.verdict() == :again
      expect found.dot_fault == :short_piece(marks.count(is_dot_sized))
    } else {
      expect found.verdict() == :excellent
    }
  }
}

test "an unsteady hand may lift the pen too, and put it back a little off" {
  set_time_limit(120s)
  glyph = each(forms.all)
  (phase, across, down) = each((0.0, 0.2, 0.0), (1.0, 0.0, 0.2), (2.0, -0.2, 0.0), (3.0, 0.0, -0.2))
  for twentieth in 1..20 by 2 {
    var marks = lifted_at(twentieth, hand.shaky(model(glyph), phase), 0)
    if marks[..2].any(is_dot_sized) { continue }
    marks[1].insert(0, marks[1][0] + Vector { x: across, y: down })
    expect judged_exactly(glyph, marks).verdict() != :again
  }
}

test "a short piece can't stand in for a dot that's missing" {
  set_time_limit(120s)
  glyph = each(forms.all.filter(dotted => dots.dotting(dotted).count > 0))
  missing_one = glyph.shape().curves() + hand.model_dots(glyph)[1..]
  for twentieth in 1..20 {
    expect judged_exactly(glyph, lifted_at(twentieth, missing_one, 0)).verdict() == :again
  }
}

test "a tap on either end of a stroke is an extra dot" {
  glyph = each(forms.all)
  stroke = model(glyph)[0]
  tap: Curve = [stroke[each(0, stroke.size - 1)]]
  expect judged_exactly(glyph, model(glyph) + [tap]).verdict() == :again
  expect judged_exactly(glyph, [tap] + model(glyph)).verdict() == :again
}

test "a dash beside the end of a stroke isn't taken for more of it" {
  (glyph, dash) =
    each((alone(:ra), [(0.0, 1.4), (1.3, 1.5)]), (alone(:hha), [(4.9, 2.5), (3.4, 2.9)]))
  expect judged_exactly(glyph, model(glyph) + [hand.through(dash)]).body.faults
    == [:mismatch(:stroke_count(2))]
}

fn turned(direction: Vector, degrees: Int) -> Vector {
  (sine, cosine) = (F64(degrees).to_radians().sin(), F64(degrees).to_radians().cos())
  direction * cosine + Vector { x: -direction.y, y: direction.x } * sine
}

// Dashes that start at or near the end of a stroke, and go any way but onward.
fn dashes_after(stroke: Curve) -> List<Curve> {
  onward = curves.heading(stroke, stroke.size - 1)
  var dashes = List<Curve>()
  for offset in [0, 90, 180, 270].map(degrees => turned(onward, degrees) * 0.5) + [Vector {}] {
    start = stroke[stroke.size - 1] + offset
    for degrees in 90..=270 by 45 { dashes.push([start, start + turned(onward, degrees) * 1.3]) }
  }

  dashes
}

test "a dash across or back along either end of a stroke is never accepted" {
  set_time_limit(120s)
  glyph = each(forms.all)
  stroke = each(0..glyph.shape().strokes.size)
  marks = model(glyph)
  for dash in dashes_after(marks[stroke]) {
    expect judged_exactly(glyph, marks[..=stroke] + [dash] + marks[stroke + 1..]).verdict()
      == :again
  }

  for dash in dashes_after(marks[stroke].reversed()) {
    expect judged_exactly(glyph, marks[..stroke] + [dash.reversed()] + marks[stroke..]).verdict()
      == :again
  }
}

test "a dash across the place where the pen was lifted is counted" {
  pieces = lifted(model(alone(:alif)), 0, 0.5)
  dash = hand.through([(-0.36, -2.5), (0.77, -2.5)])
  expect judged_exactly(alone(:alif), [pieces[0], dash, pieces[1]]).body.faults
    == [:mismatch(:stroke_count(2))]
}

test "the pen may be lifted after each part, even where the next one turns back" {
  glyph = each(forms.all)
  pieces: List<Curve> = glyph.shape().parts().map(part => part.curve)
  expect judged_exactly(glyph, pieces + hand.model_dots(glyph)).verdict() == :excellent
}

test "a stroke that's written backward in two pieces has that fault and no other" {
  backward: List<Curve> = [model(alone(:lam))[0].reversed()]
  expect judged_exactly(alone(:lam), lifted(backward, 0, 0.4)).body.faults is [:backward("stem", _)]
}

// Each way to lift the pen in the first stroke so that it skips a gap straight over or under `x`.
fn with_gaps_at(x: F64, hundredths: Int, lines: [Curve]) -> List<List<Curve>> {
  path = hand.evenly(lines[0], 0.01)
  var found = List<List<Curve>>()
  for at in hundredths..path.size - hundredths {
    if (path[at - 1].x < x) == (path[at].x < x) { continue }
    pieces: List<Curve> = [path[..at - hundredths / 2], path[at + hundredths / 2..]]
    if not pieces.any(is_dot_sized) { found.push(pieces + lines[1..]) }
  }

  found
}

test "the gap that a lift leaves doesn't change which side of the letter a dot is on" {
  set_time_limit(120s)
  glyph = each(forms.all.filter(dotted => dots.dotting(dotted).count > 0))
  lines = glyph.shape().curves()
  for flip in [1.0, -1.0] {
    taps = hand.bent(hand.model_dots(glyph), (x, y) => (x, y * flip))
    unlifted = judged_exactly(glyph, lines + taps)
    for width in [10, 20, 55] {
      for pieces in taps.flat_map(tap => with_gaps_at(tap[0].x, width, lines)) {
        found = judged_exactly(glyph, pieces + taps)
        expect found.verdict() == unlifted.verdict()
        expect (found.dot_fault == :wrong_side) == (unlifted.dot_fault == :wrong_side)
      }
    }
  }
}
