import ../rules/hand { through }

// The diagonal is √2 nib widths, which is a hair more than the 1.4 that a dot counts for.
test "at 45 degrees, the nib's dot is one dot from corner to corner" {
  expect dot(Vector { x: 1.0, y: 2.0 }, 45) == "M1.00 1.49L1.51 2.00L1.00 2.51L0.49 2.00Z"
}

test "a steeper nib makes a thinner stem" {
  stem = through([(1.0, 1.0), (1.0, 3.0)])
  expect sweep(stem, 30) == "M1.31 0.82L1.31 2.82L0.69 3.18L0.69 1.18Z"
  expect sweep(stem, 60) == "M1.18 0.69L1.18 2.69L0.82 3.31L0.82 1.31Z"
}

test "a stroke is wound clockwise when it goes up, too" {
  expect sweep(through([(1.0, 3.0), (1.0, 1.0)]), 60) == "M0.82 3.31L0.82 1.31L1.18 0.69L1.18 2.69Z"
}
