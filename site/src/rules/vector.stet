import ./ink { Point }
import ./writing { one_dot }

// A place or a movement, in dots. As on the sheet, y grows downward and is 0 on the baseline.
pub data Vector { x: F64 = 0.0, y: F64 = 0.0 }
pub Vector is vector

// Takes a point of a `Writing`.
pub fn from_point(point: Point) -> Vector {
  Vector { x: F64(point.x), y: F64(point.y) } / F64(one_dot)
}

pub fn Vector.to_point(self) -> Point {
  scaled = self * F64(one_dot)
  Point { x: scaled.x.round().to_int_clamped(), y: scaled.y.round().to_int_clamped() }
}

pub fn Vector.length(self) -> F64 {
  claim if @x == 0.0 and @y.abs() <= 3e3 { (result - @y.abs()).abs() <= 1e-4 }

  (@x * @x + @y * @y).sqrt()
}

pub fn Vector.distance(self, other: Vector) -> F64 { (other - self).length() }
pub fn Vector.toward(self, other: Vector, share: F64) -> Vector { self + (other - self) * share }

// A vector of zero has no direction, and stays zero.
pub fn Vector.direction(self) -> Vector {
  if @length() == 0.0 { self } else { self / @length() }
}

// How far this goes in a direction, which has a length of 1.
pub fn Vector.along(self, direction: Vector) -> F64 { @x * direction.x + @y * direction.y }
