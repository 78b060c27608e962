import ../rules/hand { through }
import ../rules/ink { Point }

test "a dot and a half is a diamond and a triangle" {
  ruler = Ruler { from: Vector { x: 1.0, y: 1.0 }, to: Vector { x: 9.0, y: 1.0 }, quarters: 6 }
  expect ruler.diamonds() == [
    "M1.00 1.00L1.50 0.60L2.00 1.00L2.00 1.00L1.50 1.40Z",
    "M2.00 1.00L2.50 0.60L2.50 0.60L2.50 1.40L2.50 1.40Z",
  ]
}

test "a ruler spans the part that it measures, and keeps clear of ink and other rulers" {
  stem = through([(0.0, -6.0), (0.0, 0.0)])
  measure = Measure { part: "stem", gauge: :height, wanted: 20, found: 24, curve: stem }
  var layout = Layout(Writing { dots: [Point { x: 80, y: -300 }] })
  expect layout.place(measure)
    == Ruler { from: Vector { x: -0.9 }, to: Vector { x: -0.9, y: -6.0 }, quarters: 20 }
  expect layout.place(measure).from.x == 1.8
}

test "a ruler stays on the sheet, though the letter is at its bottom edge" {
  dish = through([(6.0, 5.0), (0.0, 5.0)])
  var layout = Layout(Writing {})
  expect layout.place(Measure {
    part: "dish",
    gauge: :width,
    wanted: 24,
    found: 24,
    curve: dish,
  }).from.y == 4.1
}
