// Loops whose ink is in the right place, though the pen went round them the wrong way.
import ./alphabet { Letter }
import ./curves { Curve }
import ./forms { Glyph, alone }
import ./hand { model, replaced, tenths }
import ./judging { judged }
import ./vector { Vector }

// The pen goes the other way round the loop that the first stroke makes between two of its tenths.
fn looped_backward(marks: [Curve], from: Int, to: Int) -> List<Curve> {
  path = tenths(marks[0])
  replaced(marks, 0, [path[..from] + path[from..=to].reversed() + path[to..]])
}

test "a sad whose loop is written counterclockwise is refused" {
  expect judged(alone(:sad), looped_backward(model(alone(:sad)), 0, 79)).body.faults
    is [:wrong_way("loop", _)]
}

// The same letter from a hand that's true, small, large or unsteady.
fn in_each_hand(marks: [Curve]) -> List<List<Curve>> {
  [1.0, 0.92, 1.08].map(zoom => hand.zoomed(marks, zoom))
    + [0.0, 1.0, 2.0, 3.0].map(phase => hand.shaky(marks, phase))
}

// In square dots. A pen that comes back the way that it went encloses next to nothing.
fn area_inside(path: [Vector]) -> F64 {
  var twice = 0.0
  for i, point in path {
    next = path[(i + 1) % path.size]
    twice += point.x * next.y - next.x * point.y
  }

  twice.abs() / 2.0
}

// Each pair of places at which the first stroke's ink meets, round more than a hairpin turn.
fn loops(marks: [Curve]) -> List<(Int, Int)> {
  path = tenths(marks[0])
  var found = List<(Int, Int)>()
  for from in 0..path.size by 3 {
    for to in from..path.size by 3 {
      if path[from].distance(path[to]) > 0.55 { continue }
      box = curves.bounds(path[from..=to])
      if min(box.width(), box.height()) > 1.3 and area_inside(path[from..=to]) > 1.0 {
        found.push((from, to))
      }
    }
  }

  found
}

expect forms.joined.count(glyph => not loops(model(glyph)).is_empty()) == 29

expect forms.standing_alone.filter(glyph => not loops(model(glyph)).is_empty())
  == [Letter.sad, :dad, :tah, :zah, :fa, :qaf, :mim, :ha, :waw].map(alone)

test "no loop of any letter is accepted the wrong way round" {
  set_time_limit(120s)
  glyph = each(forms.all)
  for (from, to) in loops(model(glyph)) {
    for marks in in_each_hand(looped_backward(model(glyph), from, to)) {
      expect judged(glyph, marks).verdict() == :again
    }
  }
}
