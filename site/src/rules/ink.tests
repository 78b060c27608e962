fn drawn(samples: [(Int, Int)]) -> List<(Int, Int)> {
  var stroke: Stroke = [Point { x: samples[0].0, y: samples[0].1 }]
  for (x, y) in samples { stroke = extended(stroke, Point { x, y }) }
  stroke.map(point => (point.x, point.y))
}

test "a halting hand and a steady one leave the same stroke" {
  halting = drawn([(0, 0), (0, 0), (1, 2), (2, 4), (2, 4), (5, 10), (4, 10), (3, 10), (0, 10)])
  expect halting == [(0, 0), (1, 2), (2, 4), (5, 10), (4, 10), (3, 10), (0, 10)]
  expect drawn(halting) == halting
}

test "going back over a line keeps the place where the pen turned" {
  expect drawn([(0, 0), (0, 9), (0, 4)]) == [(0, 0), (0, 9), (0, 4)]
}
