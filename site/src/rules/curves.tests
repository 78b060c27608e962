import ./hand { through }

test "resampling takes even steps, round corners too" {
  corner = through([(0.0, 0.0), (0.0, 1.0), (0.0, 1.0), (0.0, 3.0), (4.0, 3.0), (5.0, 3.0)])
  expect length(corner) == 8.0
  expect resampled(corner, 5)
    == through([(0.0, 0.0), (0.0, 2.0), (1.0, 3.0), (3.0, 3.0), (5.0, 3.0)])
}

test "a curve of no length can be resampled" {
  expect resampled(through([(1.0, 2.0)]), 3) == through([(1.0, 2.0), (1.0, 2.0), (1.0, 2.0)])
}

test "a path is read as SVG would draw it" {
  arch = from_path("M0 0 C0 -4 2 -4 2 0 C2 0 3 1 3 1") else panic("unread")
  expect bounds(arch) == Bounds { left: 0.0, right: 3.0, top: -3.0, bottom: 1.0 }
}

expect from_path(each("", "0 0", "M0", "M0 0 C1 1 2 2", "M0 x")) is none
