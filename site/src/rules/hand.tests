// A student's hand, for tests: it writes the model, with whatever mistakes a test asks for.
import ./alphabet { Letter }
import ./curves { Curve }
import ./dots
import ./ink { Point, Stroke }
import ./vector { Vector }
import ./writing { NibWidth }

pub fn through(points: [(F64, F64)]) -> Curve { points.map(((x, y)) => Vector { x, y }) }

pub fn taps(points: [(F64, F64)]) -> List<Curve> { points.map(point => through([point])) }

pub fn model_dots(letter: Letter) -> List<Curve> {
  dotting = dots.dotting(letter)
  dots.arranged(dotting.count, dotting.place).map(dot => [vector.from_point(dot)])
}

// The letter's strokes and then its dots, measured in dots.
pub fn model(letter: Letter) -> List<Curve> { letter.shape.curves() + model_dots(letter) }

pub fn bent(marks: [Curve], bend: fn(F64, F64) -> (F64, F64)) -> List<Curve> {
  marks.map(mark => through(mark.map(point => bend(point.x, point.y))))
}

pub fn on_sheet(marks: [Curve], nib: NibWidth) -> List<Stroke> {
  marks.map(mark => {
    var stroke: Stroke = [sheet_point(mark[0], nib)]
    for point in mark { stroke = ink.extended(stroke, sheet_point(point, nib)) }
    stroke
  })
}

fn sheet_point(point: Vector, nib: NibWidth) -> Point {
  scaled = point * (1.4 * F64(nib))
  Point { x: scaled.x.round().to_int_clamped(), y: scaled.y.round().to_int_clamped() }
}
