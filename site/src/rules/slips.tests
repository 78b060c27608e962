import ./hand { through }

fn down(levels: [F64]) -> Curve { through(levels.map(y => (0.0, y))) }

test "a slip is cut out of the line or the lines that it's in" {
  expect without_slip([down([-5.0, -2.0, -3.0, -2.0, 0.0])]) == [down([-5.0, -2.0, 0.0])]
  expect without_slip([down([-5.0, -2.0, -3.0])]) == [down([-5.0, -2.0])]
  expect without_slip([down([-5.0, -2.0, -3.0]), down([-3.0, -2.0, 0.0])])
    == [down([-5.0, -2.0]), down([0.0])]
}

test "a tooth isn't a slip, though the pen comes down it the way that it went up" {
  expect without_slip([through([(2.0, 0.0), (1.0, 0.0), (1.0, -0.9), (1.0, 0.0), (0.0, 0.0)])])
    is none
}

test "whatever is cut out, the start stays, and no place far from the rest is lost" (
  steps: List<(i8, i8)>,
) {
  var path: Curve = [Vector {}]
  for (x, y) in steps {
    path.push(path[path.size - 1] + Vector { x: F64(x), y: F64(y) } / 100.0)
  }

  kept = without_slip([path])?.first() else path
  expect kept[0] == path[0] and kept.all(point => path.has(point))
  expect path.all(point => kept.any(other => other.distance(point) <= 1.5))
}
