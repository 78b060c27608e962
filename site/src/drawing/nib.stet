// The marks that a broad nib leaves, as SVG paths that are measured in dots.
import ../rules/curves { Curve }
import ../rules/vector { Vector }

// How far the nib's edge is turned up from the baseline, in degrees.
pub type Angle = Int where 30 <= it <= 80

// A dot counts for 1.4 nib widths.
const nib_width = 1.0 / 1.4

// From the nib's middle to its upper corner.
fn half_edge(angle: Angle) -> Vector {
  radians = F64(angle).to_radians()
  Vector { x: radians.cos(), y: -radians.sin() } * (nib_width / 2.0)
}

// Each move of the nib sweeps a parallelogram. They're all wound the same way, since otherwise SVG
// would leave a hole where a stroke crosses itself.
pub fn sweep(curve: Curve, angle: Angle) -> Text {
  edge = half_edge(angle)
  var path = ""
  for i in 1..curve.size {
    (from, to) = (curve[i - 1], curve[i])
    side = if (to.x - from.x) * edge.y < (to.y - from.y) * edge.x { edge } else { -edge }
    path.add(polygon([from + side, to + side, to - side, from - side]))
  }

  path
}

// The diamond that's left by pulling the nib its own width, square to its edge.
pub fn dot(middle: Vector, angle: Angle) -> Text {
  edge = half_edge(angle)
  pull = Vector { x: -edge.y, y: edge.x }
  sweep([middle - pull, middle + pull], angle)
}

pub fn polyline(points: [Vector]) -> Text {
  "M" + points.map(point => "{point.x.to_fixed(2)} {point.y.to_fixed(2)}").join("L")
}

pub fn polygon(corners: [Vector]) -> Text { polyline(corners) + "Z" }
