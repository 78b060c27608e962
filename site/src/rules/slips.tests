// Cutting a slip out of a stroke, and then whole letters with short slips and with long ones.
import ./forms { Glyph, alone }
import ./hand { model, replaced, slipped, slipped_and_lifted, tenths, through }
import ./judging { judged, passes, said }

fn down(levels: [F64]) -> Curve { through(levels.map(y => (0.0, y))) }

test "a slip is cut out of the line or the lines that it's in" {
  expect without_slip([down([-5.0, -2.0, -3.0, -2.0, 0.0])]) == [down([-5.0, -2.0, 0.0])]
  expect without_slip([down([-5.0, -2.0, -3.0])]) == [down([-5.0, -2.0])]
  expect without_slip([down([-5.0, -2.0, -3.0]), down([-3.0, -2.0, 0.0])])
    == [down([-5.0, -2.0]), down([0.0])]
}

test "a tooth isn't a slip, though the pen comes down it the way that it went up" {
  expect without_slip([through([(2.0, 0.0), (1.0, 0.0), (1.0, -0.9), (1.0, 0.0), (0.0, 0.0)])])
    is none
}

test "whatever is cut out, the start stays, and no place far from the rest is lost" (
  steps: List<(i8, i8)>,
) {
  var path: Curve = [Vector {}]
  for (x, y) in steps {
    path.push(path[path.size - 1] + Vector { x: F64(x), y: F64(y) } / 100.0)
  }

  kept = without_slip([path])?.first() else path
  expect kept[0] == path[0] and kept.all(point => path.has(point))
  expect path.all(point => kept.any(other => other.distance(point) <= 1.5))
}

test "a slip of up to a dot at the end of a stroke changes no measure, and the letter passes" {
  set_time_limit(120s)
  glyph = each(hand.one_of_each_shape)
  for marks in [model(glyph), hand.shaky(model(glyph), 1.0)] {
    plain = judged(glyph, marks).body.measures
    for stroke in 0..glyph.shape().strokes.size {
      path = tenths(marks[stroke])
      for back in [3, 5, 7, 8, 9, 10] {
        found =
          judged(glyph, replaced(marks, stroke, [slipped_and_lifted(path, path.size - 1, back)]))
        expect found.verdict() != :again
        for i, measure in found.body.measures { expect (measure.found - plain[i].found).abs() <= 1 }
      }
    }
  }
}

test "a letter passes with a slip of under a dot anywhere along any stroke" {
  set_time_limit(120s)
  glyph = each(hand.one_of_each_shape)
  (back, marks) = each((9, model(glyph)), (7, hand.shaky(model(glyph), 2.0)))
  for stroke in 0..glyph.shape().strokes.size {
    path = tenths(marks[stroke])
    for at in back..path.size by 4 {
      expect passes(glyph, replaced(marks, stroke, [slipped(path, at, back)]))
    }
  }
}

test "a slip passes in a stroke that has a lift, whether it's at the lift or not" {
  set_time_limit(120s)
  glyph = each(hand.one_of_each_shape)
  path = tenths(model(glyph)[0])
  (middle, last) = (path.size / 2, path.size - 1)
  lifted_in_it: List<Curve> = [slipped_and_lifted(path, middle, 9), path[middle - 9..]]
  put_back_behind: List<Curve> = [path[..=middle], slipped_and_lifted(path, last, 9)[middle - 5..]]
  expect passes(glyph, replaced(model(glyph), 0, each(lifted_in_it, put_back_behind)))
}

test "a pen that slips back as it's lifted may be put back at the end of the ink" {
  set_time_limit(120s)
  glyph = each(hand.one_of_each_shape)
  path = tenths(model(glyph)[0])
  for at in [path.size * 2 / 5, path.size * 3 / 5] {
    expect passes(glyph, replaced(model(glyph), 0, [slipped_and_lifted(path, at, 9), path[at..]]))
  }
}

test "a slip needn't be exactly on the line, but has to be on its ink" {
  stem = [(0.0, -5.0), (0.25, 0.0)]
  expect passes(alone(:alif), [through(stem + [(each(-0.1, 0.5), -0.8)])])
  expect not passes(alone(:alif), [through(stem + [(each(-0.3, 0.7), -0.8)])])
}

test "a second slip, or one of a dot and a quarter, is still a turn too many" {
  path = tenths(model(alone(:alif))[0])
  stroke = each(
    slipped(slipped(path, 40, 9), 20, 9),
    slipped(path, 30, 12),
    slipped_and_lifted(path, 50, 12),
  )
  expect judged(alone(:alif), [stroke]).body.faults is [:extra_turn("stem", _)]
}

test "a slip doesn't excuse another fault, and isn't told as one" {
  tall = through([(0.0, -6.0), (0.25, 0.0), (0.25, -0.9)])
  expect said(alone(:alif), [tall]) == ["The stem is 6 dots tall. Make it 5."]
}

test "a tooth too many is never taken for a slip, however thin it is" {
  set_time_limit(120s)
  glyph = each(forms.of(:sin))
  path = tenths(model(glyph)[0])
  cup = each(5.8, 4.15)
  at = List.filled_by(path.size, i => i).min_by(i => path[i].distance(Vector { x: cup }))
    else return
  for height in [0.8, 0.9, 1.0] {
    for half_width in [0, 1, 3] {
      tooth = Vector { x: path[at].x, y: -height }
      expect not passes(glyph, [path[..=at - half_width] + [tooth] + path[at + half_width..]])
    }
  }
}

test "a pen that stops partway down the last tooth hasn't slipped, and its join is missing" {
  glyph = each(Glyph { letter: :ba, form: :medial }, Glyph { letter: :sin, form: :initial })
  path = tenths(model(glyph)[0])
  stopped: Curve = path[..path.size - each(31, 33)]
  expect judged(glyph, [stopped]).body.faults.any(fault => fault is :missing_join(:left, _))
}

test "a ba whose dish is scrubbed back over for three dots is refused" {
  scrubbed = slipped(tenths(model(alone(:ba))[0]), 55, 30)
  expect judged(alone(:ba), replaced(model(alone(:ba)), 0, [scrubbed])).body.faults
    is [:wrong_way("dish", _)]
}

// Whether the model itself goes both ways here, as it does at a sharp turn or a crossing.
fn goes_both_ways(path: Curve, from: Int, to: Int) -> Bool {
  for i in from..=to {
    for j, point in path {
      is_opposed = curves.heading(path, i).along(curves.heading(path, j)) < 0.0
      if is_opposed and point.distance(path[i]) < 0.5 { return true }
    }
  }

  false
}

test "the pen can't go back over three dots, or a dot and a half where the model goes one way" {
  set_time_limit(120s)
  glyph = each(forms.all)
  back = each(15, 30)
  path = tenths(model(glyph)[0])
  for at in back..path.size by 5 {
    if back == 15 and goes_both_ways(path, at - back, at) { continue }
    expect not passes(glyph, replaced(model(glyph), 0, [slipped(path, at, back)]))
  }
}

test "a pen that slips back by half a dot isn't faulted for it" {
  set_time_limit(120s)
  glyph = each(forms.all)
  path = tenths(model(glyph)[0])
  for at in 5..path.size by 10 {
    found = judged(glyph, replaced(model(glyph), 0, [slipped(path, at, 5)]))
    expect not found.body.faults.any(fault => fault is :wrong_way(_, _))
  }
}
