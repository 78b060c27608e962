import ./forms { Glyph }
import ./hand
import ./judging { judged, said }
import ./measures { Measure }
import ./teacher { Verdict }

fn measured(glyph: Glyph, marks: [Curve]) -> List<Measure> { judged(glyph, marks).body.measures }

const every_join: List<(Glyph, Join)> = forms.joined.flat_map(glyph => {
  Join.all.filter(side => forms.has_join(glyph.form, side)).map(side => (glyph, side))
})

test "a join of any length is measured to a quarter of a dot, and the letter is no different" {
  set_time_limit(120s)
  (glyph, side) = each(every_join)
  for quarters in [0, 2, 4, 6, 8, 10, 12, 16] {
    found = measured(glyph, hand.with_join(glyph, side, [(F64(quarters) / 4.0, 0.0)]))
    expect found.count(measure => measure.part == "{side.name} join") == 1
    for measure in found {
      wanted = if measure.part == "{side.name} join" { quarters } else { measure.wanted }
      expect (measure.found - wanted).abs() <= 1
    }
  }
}

test "a join that climbs, falls or curls at its end is still found" {
  set_time_limit(120s)
  (glyph, side) = each(every_join)
  for y in [-2.0, -1.0, -0.5, 0.5, 1.0, 2.0] {
    for bend in [0.0, 1.2, 2.0] {
      found = measured(glyph, hand.with_join(glyph, side, [(bend, 0.0), (2.0, y)]))
      expect not found.is_empty() and found.all(measure => measure.error() <= 1)
    }
  }
}

test "a join that's left out, or is only a stub, has that fault and no other" {
  set_time_limit(120s)
  (glyph, side) = each(every_join)
  for length in [0.0, 0.3] {
    expect judged(glyph, hand.with_join(glyph, side, [(length, 0.0)])).body.faults
        is [:missing_join(named, _)]
      and named == side
  }
}

test "an unsteady hand that leaves out a join is told so, in large writing and in small" {
  set_time_limit(120s)
  (glyph, side) = each(every_join)
  for (phase, zoom) in [(0.0, 1.0), (1.0, 0.92), (2.0, 1.08), (3.0, 1.0)] {
    marks = hand.zoomed(hand.with_join(glyph, side, [(0.0, 0.0)]), zoom)
    expect said(glyph, hand.shaky(marks, phase)).has("The {side.name} join is missing.")
  }
}

test "a free end may be a quarter of a dot off the baseline for excellent, and half for accepted" {
  set_time_limit(120s)
  (glyph, side) = each(every_join)
  for (out, verdict) in [
    (0.33, Verdict.excellent),
    (0.42, :accepted),
    (0.58, :accepted),
    (0.68, :again),
  ] {
    for y in [-out, out] {
      expect judged(glyph, hand.with_join(glyph, side, [(2.0, y)])).verdict() == verdict
    }
  }
}

test "the allowances for the seat and for a join don't add up" {
  set_time_limit(120s)
  (glyph, side) = each(every_join)
  for (drop, way) in [(-0.5, "high"), (0.5, "low")] {
    level = hand.bent(hand.model(glyph), (x, y) => (x, y + drop))
    expect judged(glyph, level).verdict() == :accepted
    further = hand.bent(hand.with_join(glyph, side, [(2.0, drop)]), (x, y) => (x, y + drop))
    expect said(glyph, further) == ["The {side.name} join ends 1 dot too {way}."]
  }
}

test "a join that comes back to the baseline doesn't excuse a letter that floats" {
  glyph = Glyph { letter: :ba, form: :initial }
  floating = hand.bent(hand.with_join(glyph, :left, [(2.0, 0.75)]), (x, y) => (x, y - 0.75))
  expect said(glyph, floating) == ["The letter sits ¾ of a dot too high."]
}

test "a join's length is corrected like any other measure" {
  glyph = Glyph { letter: :sin, form: :medial }
  expect said(glyph, hand.with_join(glyph, :left, [(3.5, 0.0)]))
    == ["The left join is 3½ dots long. Make it 2."]
  expect said(glyph, hand.with_join(glyph, :right, [(1.0, 0.0)]))
    == ["The right join is 1 dot long. Make it 2."]
}

// This looks at the ink itself, and so doesn't depend on which of it is taken for a join.
test "whatever is accepted has ink that ends near the baseline, well beyond the letter" (
  which: u8,
  bend: (i8, i8),
  end: (i8, i8),
  drop: i8,
) {
  (glyph, side) = every_join[Int(which) % every_join.size]
  places = [
    (1.0 + F64(bend.0) / 128.0, F64(bend.1) / 256.0),
    (2.0 + F64(end.0) / 64.0, F64(end.1) / 128.0),
  ]
  marks = hand.bent(hand.with_join(glyph, side, places), (x, y) => (x, y + F64(drop) / 200.0))
  is_near = (places[1].1 + F64(drop) / 200.0).abs() < 0.64 and max(places[0].0, places[1].0) > 1.25
  expect is_near or judged(glyph, marks).verdict() == :again
}

test "a join is missing too if the pen stops a little short of where it would begin" {
  set_time_limit(120s)
  (glyph, side) = each(every_join)
  path = hand.tenths(hand.with_join(glyph, side, [(0.0, 0.0)])[0])
  for short in [3, 6, 9] {
    cut: Curve = if side == :right { path[short..] } else { path[..path.size - short] }
    expect said(glyph, [cut] + hand.model(glyph)[1..]).has("The {side.name} join is missing.")
  }
}

// A gentle climb that a wobble made steep was once taken for the edge of a jīm.
test "a wobble is never taken for a join of the wrong length, wherever it falls" {
  set_time_limit(120s)
  glyph = each(forms.joined)
  for step in 0..24 {
    expect judged(glyph, hand.shaky(hand.model(glyph), F64(step) * 0.27)).verdict() != :again
  }
}

// Each way for the ink to jog up or down by `jog`, in a join or in the low part of the letter
// beside it. From there it drifts back, to end on the baseline `length` dots from the letter.
fn with_jogs(glyph: Glyph, side: Join, length: F64, jog: F64) -> List<(Curve, Curve)> {
  stroke = hand.tenths(hand.with_join(glyph, side, [(length, 0.0)])[0])
  path = inward_along(stroke, side)
  var found = List<(Curve, Curve)>()
  for at in 5..min(path.size - 15, 40 + (length * 10.0).to_int_clamped()) by 4 {
    if path[at].y.abs() > 0.8 { break }
    outer: Curve = List.filled_by(at + 1, i => path[i] + Vector { y: jog * F64(i) / F64(at) })
    inner: Curve = path[at..]
    found.push(if side == :right { (outer, inner) } else { (inner.reversed(), outer.reversed()) })
  }

  found
}

fn inward_along(stroke: Curve, side: Join) -> Curve {
  if side == :right { stroke } else { stroke.reversed() }
}

test "a jog of 0.4 dots never changes a join's measure by over half a dot, with a lift or without" {
  set_time_limit(120s)
  (glyph, side) = each(every_join.filter(((joined, _)) => hand.one_of_each_shape.has(joined)))
  (quarters, jog) = (each(0, 8, 16), each(0.4, -0.4))
  for (before, after) in with_jogs(glyph, side, F64(quarters) / 4.0, jog) {
    var ways: List<List<Curve>> = [[before + after]]
    if [before, after].all(piece => curves.bounds(piece).width() > 1.2) {
      ways.push([before, after])
    }

    for lines in ways {
      found = judged(glyph, lines + hand.model(glyph)[1..])
      expect (found.verdict() != :again) == (quarters == 8)
      expect found.body.measures.any(measure => {
        measure.part == "{side.name} join" and (measure.found - quarters).abs() <= 2
      })
    }
  }
}
