// Sums on curves, each of which is a list of points joined by straight lines.
import ./ink { Stroke }
import ./vector { Vector }

pub type Curve = List<Vector> where it.size >= 1

// A stroke is compared with its model at even steps, however closely the pen was sampled. They're
// this many dots long in the model, and so in any ink that's as long as the model.
pub const even_step = 0.1

pub data Bounds { left: F64, right: F64, top: F64, bottom: F64 }

pub fn Bounds.width(self) -> F64 { @right - @left }
pub fn Bounds.height(self) -> F64 { @bottom - @top }
pub fn Bounds.center(self) -> Vector { Vector { x: @left + @right, y: @top + @bottom } / 2.0 }

pub fn bounds(points: [Vector]) -> Bounds {
  require points.size >= 1
  claim if is_ordinary(points) { is_box_round(points, result) }

  var left = points[0].x, right = left, top = points[0].y, bottom = top
  for point in points {
    (left, right) = (min(left, point.x), max(right, point.x))
    (top, bottom) = (min(top, point.y), max(bottom, point.y))
  }

  Bounds { left, right, top, bottom }
}

// This rules out NaN, and anything far beyond the sheet, which is under a hundred dots across.
pub spec fn is_ordinary(points: [Vector]) -> Bool {
  every point in points { point.x.abs() <= 1e3 and point.y.abs() <= 1e3 }
}

pub spec fn is_box_round(points: [Vector], box: Bounds) -> Bool {
  (every point in points {
    box.left <= point.x <= box.right and box.top <= point.y <= box.bottom
  })
    and (any point in points { point.x == box.left })
    and (any point in points { point.x == box.right })
    and (any point in points { point.y == box.top })
    and (any point in points { point.y == box.bottom })
}

// These convert from and to a line of a `Writing`.
pub fn from_line(line: Stroke) -> Curve { line.map(vector.from_point) }
pub fn to_line(curve: Curve) -> Stroke { curve.map(point => point.to_point()) }

pub fn moved(curve: Curve, shift: Vector) -> Curve { curve.map(point => point + shift) }

pub fn length(curve: [Vector]) -> F64 {
  var total = 0.0
  for i in 1..curve.size { total += curve[i - 1].distance(curve[i]) }
  total
}

// `count` points at even steps along the curve, from its start to its end.
pub fn resampled(curve: Curve, count: Int) -> Curve {
  require count >= 2

  step = length(curve) / F64(count - 1)
  var points: List<Vector> = [curve[0]], walked = 0.0
  for i in 1..curve.size {
    span = curve[i - 1].distance(curve[i])
    while points.size < count - 1 and step * F64(points.size) < walked + span {
      points.push(curve[i - 1].toward(curve[i], (step * F64(points.size) - walked) / span))
    }

    walked += span
  }

  while points.size < count { points.push(curve[curve.size - 1]) }
  points
}

// A slow pen climbs a staircase of pixels, which is longer than the line that was meant. Leaving
// out each point that's within a tenth of a dot of the last one takes the stairs away.
pub fn steadied(curve: Curve) -> Curve {
  var kept: Curve = [curve[0]]
  for point in curve {
    if point.distance(kept[kept.size - 1]) >= 0.1 { kept.push(point) }
  }

  kept.push(curve[curve.size - 1])
  kept
}

// Which way the curve is going at one of its points.
pub fn heading(curve: [Vector], at: Int) -> Vector {
  (curve[min(at + 2, curve.size - 1)] - curve[max(at - 2, 0)]).direction()
}

// Reads a run of cubic Bézier curves as SVG writes them, such as "M0 0 C1 0 2 1 2 2".
pub fn from_path(path: Str) -> Curve? {
  pieces = (try path.strip_prefix("M")).split('C').list()
  [start] = try read_points(pieces[0]) else return none
  var curve: Curve = [start]
  for piece in pieces[1..] {
    [b, c, d] = try read_points(piece) else return none
    a = curve[curve.size - 1]
    for step in 1..=16 { curve.push(bezier(a, b, c, d, F64(step) / 16.0)) }
  }

  curve
}

fn read_points(text: Str) -> List<Vector>? {
  var points = List<Vector>()
  for pair in text.words().list().chunks(2) {
    [x, y] = pair else return none
    points.push(Vector { x: try x.to_float(), y: try y.to_float() })
  }

  points
}

fn bezier(a: Vector, b: Vector, c: Vector, d: Vector, t: F64) -> Vector {
  s = 1.0 - t
  a * (s * s * s) + b * (3.0 * s * s * t) + c * (3.0 * s * t * t) + d * (t * t * t)
}
