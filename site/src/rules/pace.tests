import ./forms { alone }
import ./teacher { TooQuick }

fn mark(points: [(Int, Int)]) -> Stroke { points.map(((x, y)) => Point { x, y }) }

// A dot and a quarter is 560 with the first nib, and 280 with the second.
test "a step may be a dot and a quarter in any direction, and no more" {
  (nib, unit) = each((320, 112), (160, 56))
  (across, down) = each((5, 0), (0, -5), (-3, 4), (4, 3))
  (x, y) = (across * unit, down * unit)
  expect hurried_lines([mark([(0, 0), (x, y), (2 * x, 2 * y)])], nib) == []
  further = (2 * x + across.clamp(-1, 1), 2 * y + down.clamp(-1, 1))
  expect hurried_lines([mark([(0, 0), (x, y), further])], nib).size == 1
  expect hurried_lines([mark([further, (x, y), (0, 0)])], nib).size == 1
}

test "a lift is no step, and a dot has none, even from corner to corner" {
  (left, right) = (mark([(0, 0), (0, 100), (0, 200)]), mark([(900, 0), (900, 100), (900, 200)]))
  expect hurried_lines([left, right, mark([(0, 0), (154, 154)])], 100) == []
}

test "the teacher hands back just the hurried lines, in dots" {
  (slow, tap) = (mark([(0, 0), (0, 140), (0, 280)]), mark([(700, 0)]))
  marks = [tap, mark([(0, 0), (280, 0)]), slow, mark([(0, 0), (0, -420)])]
  expect teacher.judge(alone(:alif), marks, 100) fails TooQuick(refusal)
    and refusal.lines == [mark([(0, 0), (200, 0)]), mark([(0, 0), (0, -300)])]
}
