import ./body { Fault }
import ./curves { Curve }
import ./forms { alone }
import ./hand { bent, model, on_sheet, taps, through }
import ./ink { Point }
import ./judging { judged, judged_as_seen }

fn faults(glyph: Glyph, marks: [Curve]) -> List<Fault> { judged(glyph, marks).body.faults }

test "every model is excellent, with a fine nib or a broad one" {
  glyph = each(forms.all)
  nib = each(160, 250, 320, 360)
  expect judged_as_seen(glyph, model(glyph), nib: nib).verdict() == :excellent
}

// The ink is rounded to the sheet's units, so only a whole ratio gives an identical review.
test "near the tolerance, every nib measures a letter alike to a quarter of a dot" {
  set_time_limit(120s)
  glyph = each(forms.all)
  zoom = each(0.88, 0.93, 1.07, 1.12)
  marks = hand.zoomed(model(glyph), zoom)
  usual = judged(glyph, marks)
  for nib in 160..=360 by 20 {
    found = judged_as_seen(glyph, marks, nib: nib)
    expect (Int(found.verdict()) - Int(usual.verdict())).abs() <= 1
    expect found.body.measures.size == glyph.shape().parts().sum(part => part.gauges.size)
    for i, measure in found.body.measures {
      expect (measure.found - usual.body.measures[i].found).abs() <= 1
    }
  }
}

test "no model passes for another letter or another form" {
  set_time_limit(120s)
  glyph = each(forms.all)
  written = writing.read(on_sheet(model(glyph), 300), 300)
  expect forms.all.filter(other => passes(other, written)) == [glyph]
}

test "a model that's handed in for another of its letter's forms is refused, and named" {
  glyph = each(forms.all)
  for other in forms.of(glyph.letter).filter(sibling => sibling != glyph) {
    found = judged(other, model(glyph))
    expect found.verdict() == :again and found.other_form == glyph.form
  }
}

test "no form is named for ink that passes, or that would pass as none" {
  (chosen, other) = (Glyph { letter: :nun, form: :medial }, Glyph { letter: :nun, form: :final })
  for marks in [model(chosen), other.shape().curves(), model(Glyph { letter: :ba, form: :final })] {
    expect judged(chosen, marks).other_form is none
  }
}

test "a letter that suits one nib is refused with another" {
  glyph = each(forms.all)
  expect judge(glyph, on_sheet(model(glyph), 240), each(160, 360)).verdict() == :again
}

test "an unsteady hand is accepted, anywhere along the line" {
  glyph = each(forms.all)
  shaky = hand.shaky(model(glyph), F64(each(0..4)))
  expect faults(glyph, shaky) == [] and judged(glyph, shaky).verdict() != :again
}

test "a quarter of a dot out is excellent, half is accepted, and more is not" {
  verdicts = [4.3, 4.5, 4.75, 5.25, 5.5, 5.7].map(height => {
    judged(alone(:alif), [through([(0.0, -height), (0.25, 0.0)])]).verdict()
  })

  expect verdicts == [:again, :accepted, :excellent, :excellent, :accepted, :again]
}

test "the seat and the curves have the same tolerances as the measures" {
  (out, verdict) =
    each((0.33, Verdict.excellent), (0.4, :accepted), (0.58, :accepted), (0.68, :again))
  shift = out * each(-1.0, 1.0)
  expect judged(alone(:ba), bent(model(alone(:ba)), (x, y) => (x, y + shift))).verdict() == verdict

  // The model is laid over the middle of the bowed stem. So that's out by half of the bow, and by
  // 0.03 more, since the model's own bow is widest lower down.
  bowed = bent(model(alone(:alif)), (x, y) => (x + 2.0 * out * (1.0 - (y / 2.5 + 1.0).pow(2.0)), y))
  expect judged(alone(:alif), bowed).verdict() == verdict
}

test "a letter that floats or sinks has that fault and no other, but for its joins' ends" {
  glyph = each(forms.all)
  drop = each(-1.0, 1.0)
  found = judged(glyph, bent(model(glyph), (x, y) => (x, y + drop)))
  joins =
    found.body.faults.filter(fault => fault is :join_off_baseline(_, end) and end.error() == 4)
  expect joins.size == glyph.shape().parts().count(part => part.join is not none)
  expect found.body.faults[joins.size..] is [:off_baseline(gap)] and gap.error() == 4
  expect found.dot_fault is none
}

test "a letter that's written backward has that fault and no other" {
  glyph = each(forms.all)
  found = faults(glyph, model(glyph).map(mark => mark.reversed()))
  expect found.size == glyph.shape().strokes.size and found.all(fault => fault is :backward(_, _))
}

test "the stem of a tah has to come second, and stand on the loop" {
  expect faults(alone(:tah), model(alone(:tah)).reversed()) is [:out_of_order("loop", _)]
  apart = model(alone(:tah))[..1] + bent(model(alone(:tah))[1..], (x, y) => (x + 2.0, y))
  expect faults(alone(:tah), apart) is [:adrift("stem", gap)] and gap.error() == 8
  expect faults(alone(:tah), apart) is [:adrift(_, way_back)] and way_back.to.x < way_back.from.x
}

test "a pointed nun is refused, though it's the right size" {
  pointed = [through([(3.5, -1.5), (1.6, 1.5), (0.0, -0.9)])] + taps([(1.6, -1.7)])
  expect faults(alone(:nun), pointed) is [:misshapen("bowl", _)]
}

test "a sin with four teeth is refused" {
  teeth = through([(6.5, -1.5), (6.4, 0.0), (5.6, -1.0), (5.1, 0.0), (4.5, -1.0), (3.9, 0.0)])
  stroke: Curve = teeth + alone(:sin).shape().parts()[1].curve
  expect faults(alone(:sin), [stroke]) is [:extra_turn("row of teeth", _)]
}

test "a dot more, a dot less or a dot moved is refused on every letter" {
  glyph = each(forms.all)
  expect judged(glyph, model(glyph) + taps([(2.0, -6.0)])).verdict() == :again
  (lines, marks) = (glyph.shape().curves(), hand.model_dots(glyph))
  if marks.is_empty() { return }
  expect judged(glyph, lines + marks[1..]).verdict() == :again
  for (across, down) in [(1.2, 0.0), (-1.2, 0.0), (0.0, 1.2), (0.0, -1.2)] {
    expect judged(glyph, lines + bent(marks, (x, y) => (x + across, y + down))).verdict() == :again
  }
}

test "the dot of a zah can't be on its stem, though each is within a dot of its place" {
  lines = model(alone(:zah))[..1] + bent(model(alone(:zah))[1..2], (x, y) => (x + 1.0, y))
  expect judged(alone(:zah), lines + taps([(3.6, -3.4)])).verdict() == :excellent
  expect judged(alone(:zah), lines + taps([(2.85, -3.4)])).dot_fault == :wrong_side
}

test "ink from corner to corner of the sheet can be judged with the finest nib" {
  diagonal: Stroke = [Point { x: -8000, y: -3500 }, Point { x: 8000, y: 2900 }]
  written = writing.read([diagonal, [Point { x: 7000, y: -3500 }]], 160)
  expect dots.find_fault(written, 1, :above, Point { x: -3600, y: 1300 }) == :wrong_place
}

test "a dash is never overlooked, nor taken for two dots" {
  dash = through([(3.6, -3.0), (2.2, -3.0)])
  glyph = each(alone(:ta), alone(:hha))
  expect faults(glyph, glyph.shape().curves() + [dash]) == [:mismatch(:stroke_count(2))]
}

test "any scribble can be judged, and is refused only for a reason" (
  glyph: Glyph,
  scribbles: List<List<(i8, i8)>>,
) {
  drawn = scribbles.filter(points => not points.is_empty())
  marks = drawn.map(points => through(points.map(((x, y)) => (F64(x) / 4.0, F64(y) / 4.0))))
  found = judged(glyph, marks)
  expect (found.verdict() == :again) == (found.dot_fault is not none or found.body.faults.size > 0)
}

test "a dot's place follows its own part, and not the start of the letter" {
  // The dish now runs from 0 to 9, so its middle has moved a dot and a half.
  long = bent(model(alone(:ba)), (x, y) => (x * 1.5, y))
  expect judged(alone(:ba), long).body.dot_place is some(place)
    and (place.x - (290 + 150)).abs() <= 3
}

test "the red model lies over the whole of a letter that's broken in two" {
  [tooth, dish] = alone(:ba).shape().parts() else panic("a ba has two parts")
  broken: List<Curve> = [tooth.curve, dish.curve[4..]]
  found = judged(alone(:ba), broken).body
  expect found.faults == [:mismatch(:stroke_count(2))] and found.model_x.abs() < 0.05
}
