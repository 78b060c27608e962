// A student's hand, for tests: it writes the model, with whatever mistakes a test asks for.
import ./curves { Curve }
import ./dots
import ./forms { Glyph }
import ./ink { Point, Stroke }
import ./shapes { Join }
import ./vector { Vector }
import ./writing { NibWidth }

// The first of each set of forms that differ only in their dots.
pub const one_of_each_shape: List<Glyph> = forms.all.filter(glyph => {
  forms.all.first_where(other => other.shape() == glyph.shape()) == glyph
})

pub fn through(points: [(F64, F64)]) -> Curve { points.map(((x, y)) => Vector { x, y }) }

pub fn taps(points: [(F64, F64)]) -> List<Curve> { points.map(point => through([point])) }

pub fn model_dots(glyph: Glyph) -> List<Curve> {
  dotting = dots.dotting(glyph)
  dots.arranged(dotting.count, dotting.place).map(dot => [vector.from_point(dot)])
}

// The letter's strokes and then its dots, measured in dots.
pub fn model(glyph: Glyph) -> List<Curve> { glyph.shape().curves() + model_dots(glyph) }

// The model with another join on one side, which goes from the letter through each of `places`.
// Those say how far out from the letter the pen is, and how far below the baseline.
pub fn with_join(glyph: Glyph, side: Join, places: [(F64, F64)]) -> List<Curve> {
  rest = shapes.whole_curve(glyph.shape().strokes[0].filter(part => part.join != side))
  stroke: Curve = match side {
    :right => through(places.reversed().map(((out, y)) => (rest[0].x + out, y))) + rest
    :left => rest + through(places.map(((out, y)) => (rest[rest.size - 1].x - out, y)))
  }

  [in_steps(stroke, 0.2)] + model(glyph)[1..]
}

pub fn bent(marks: [Curve], bend: fn(F64, F64) -> (F64, F64)) -> List<Curve> {
  marks.map(mark => through(mark.map(point => bend(point.x, point.y))))
}

pub fn zoomed(marks: [Curve], zoom: F64) -> List<Curve> {
  bent(marks, (x, y) => (x * zoom, y * zoom))
}

// Each `phase` gives another wobble, at another place along the line.
pub fn shaky(marks: [Curve], phase: F64) -> List<Curve> {
  bent(marks, (x, y) => {
    (x - 3.0 * phase + 0.22 * (1.7 * y + phase).sin(), y + 0.22 * (1.9 * x + 2.0 * phase).cos())
  })
}

// The stroke's ends, and points between them at even steps of as near `step` dots as will fit.
pub fn evenly(stroke: Curve, step: F64) -> Curve {
  curves.resampled(stroke, (curves.length(stroke) / step).round().to_int_clamped(1) + 1)
}

// Counting these points measures along the stroke, in tenths of a dot.
pub fn tenths(stroke: Curve) -> Curve { evenly(stroke, 0.1) }

// The pen goes as far as point `at`, slips back by some points, and is lifted there.
pub fn slipped_and_lifted(path: Curve, at: Int, back: Int) -> Curve {
  path[..=at] + path[at - back..at].reversed()
}

// After the same slip, the pen comes forward again and finishes the path.
pub fn slipped(path: Curve, at: Int, back: Int) -> Curve {
  slipped_and_lifted(path, at, back) + path[at - back..]
}

pub fn replaced(marks: [Curve], which: Int, pieces: [Curve]) -> List<Curve> {
  marks[..which] + pieces + marks[which + 1..]
}

// The pen is lifted when it has made `share` of one of the marks, and put back on the same spot.
pub fn lifted(marks: [Curve], which: Int, share: F64) -> List<Curve> {
  path = curves.resampled(marks[which], 201)
  at = (share * 200.0).round().to_int_clamped()
  replaced(marks, which, [path[..=at], path[at..]])
}

// The same path, with the pen also seen at even steps along each stretch longer than `longest`.
pub fn in_steps(path: Curve, longest: F64) -> Curve {
  var seen: Curve = [path[0]]
  for i in 1..path.size {
    count = (path[i - 1].distance(path[i]) / longest).ceil().to_int_clamped()
    for step in 1..count {
      seen.push(path[i - 1].toward(path[i], F64(step) / F64(count)))
    }

    seen.push(path[i])
  }

  seen
}

pub fn on_sheet(marks: [Curve], nib: NibWidth) -> List<Stroke> {
  marks.map(mark => {
    var stroke: Stroke = [sheet_point(mark[0], nib)]
    for point in mark { stroke = ink.extended(stroke, sheet_point(point, nib)) }
    stroke
  })
}

fn sheet_point(point: Vector, nib: NibWidth) -> Point {
  scaled = point * (1.4 * F64(nib))
  Point { x: scaled.x.round().to_int_clamped(), y: scaled.y.round().to_int_clamped() }
}
