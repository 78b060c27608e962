// Letters whose ink is in the right place, though the pen didn't always go the model's way.
import ./alphabet { Letter }
import ./curves { Curve }
import ./forms { Glyph, alone }
import ./hand { model, replaced, slipped, tenths }
import ./judging { judged, passes }
import ./vector { Vector }

// The pen goes the other way round the loop that the first stroke makes between two of its tenths.
fn looped_backward(marks: [Curve], from: Int, to: Int) -> List<Curve> {
  path = tenths(marks[0])
  replaced(marks, 0, [path[..from] + path[from..=to].reversed() + path[to..]])
}

test "a sad whose loop is written counterclockwise is refused" {
  expect judged(alone(:sad), looped_backward(model(alone(:sad)), 0, 79)).body.faults
    is [:wrong_way("loop", _)]
}

test "a ba whose dish is scrubbed back over for three dots is refused" {
  scrubbed = slipped(tenths(model(alone(:ba))[0]), 55, 30)
  expect judged(alone(:ba), replaced(model(alone(:ba)), 0, [scrubbed])).body.faults
    is [:wrong_way("dish", _)]
}

// The same letter from a hand that's true, small, large or unsteady.
fn in_each_hand(marks: [Curve]) -> List<List<Curve>> {
  [1.0, 0.92, 1.08].map(zoom => hand.zoomed(marks, zoom))
    + [0.0, 1.0, 2.0, 3.0].map(phase => hand.shaky(marks, phase))
}

// In square dots. A pen that comes back the way that it went encloses next to nothing.
fn area_inside(path: [Vector]) -> F64 {
  var twice = 0.0
  for i, point in path {
    next = path[(i + 1) % path.size]
    twice += point.x * next.y - next.x * point.y
  }

  twice.abs() / 2.0
}

// Each pair of places at which the first stroke's ink meets, round more than a hairpin turn.
fn loops(marks: [Curve]) -> List<(Int, Int)> {
  path = tenths(marks[0])
  var found = List<(Int, Int)>()
  for from in 0..path.size by 3 {
    for to in from..path.size by 3 {
      if path[from].distance(path[to]) > 0.55 { continue }
      box = curves.bounds(path[from..=to])
      if min(box.width(), box.height()) > 1.3 and area_inside(path[from..=to]) > 1.0 {
        found.push((from, to))
      }
    }
  }

  found
}

expect forms.joined.count(glyph => not loops(model(glyph)).is_empty()) == 29

expect forms.standing_alone.filter(glyph => not loops(model(glyph)).is_empty())
  == [Letter.sad, :dad, :tah, :zah, :fa, :qaf, :mim, :ha, :waw].map(alone)

test "no loop of any letter is accepted the wrong way round" {
  set_time_limit(120s)
  glyph = each(forms.all)
  for (from, to) in loops(model(glyph)) {
    for marks in in_each_hand(looped_backward(model(glyph), from, to)) {
      expect judged(glyph, marks).verdict() == :again
    }
  }
}

// Whether the model itself goes both ways here, as it does at a sharp turn or a crossing.
fn doubles_back(path: Curve, from: Int, to: Int) -> Bool {
  for i in from..=to {
    for j, point in path {
      is_opposed = curves.heading(path, i).along(curves.heading(path, j)) < 0.0
      if is_opposed and point.distance(path[i]) < 0.5 { return true }
    }
  }

  false
}

test "the pen can't go back over three dots, or a dot and a half where the model goes one way" {
  set_time_limit(120s)
  glyph = each(forms.all)
  back = each(15, 30)
  path = tenths(model(glyph)[0])
  for at in back..path.size by 5 {
    if back == 15 and doubles_back(path, at - back, at) { continue }
    expect not passes(glyph, replaced(model(glyph), 0, [slipped(path, at, back)]))
  }
}

test "a pen that slips back by half a dot isn't faulted for it" {
  set_time_limit(120s)
  glyph = each(forms.all)
  path = tenths(model(glyph)[0])
  for at in 5..path.size by 10 {
    found = judged(glyph, replaced(model(glyph), 0, [slipped(path, at, 5)]))
    expect not found.body.faults.any(fault => fault is :wrong_way(_, _))
  }
}
