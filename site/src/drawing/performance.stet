// The teacher's pen writing a model letter, a moment at a time.
import ../rules/curves { Curve }
import ../rules/forms { Glyph }
import ../rules/model
import ../rules/vector { Vector }
import ../rules/writing { Writing }

const dots_a_second = 4.0

// How long the pen takes to move to its next mark, and how long it rests at the end.
const lift_seconds = 0.5
const rest_seconds = 0.8

pub data Frame { written: Writing, pen: Vector }

// Returns none once the performance is over.
pub fn frame(glyph: Glyph, seconds: F64) -> Frame? {
  whole = model.written(glyph)
  marks = whole.lines.map(curves.from_line) + whole.dots.map(dot => curves.from_line([dot]))
  var written = Writing {}, pen = marks[0][0] + Vector { x: 1.0, y: 1.0 }, left = seconds
  for i, mark in marks {
    if left < lift_seconds {
      return Frame { written, pen: pen.toward(mark[0], left / lift_seconds) }
    }

    left -= lift_seconds
    so_far = beginning(mark, left * dots_a_second)
    pen = so_far[so_far.size - 1]
    if i < whole.lines.size {
      written.lines.push(curves.to_line(so_far))
    } else {
      written.dots.push(pen.to_point())
    }

    left -= curves.length(mark) / dots_a_second
    if left < 0.0 { break }
  }

  if left < rest_seconds { Frame { written, pen } } else { none }
}

// The first `length` dots of a curve.
fn beginning(curve: Curve, length: F64) -> Curve {
  var left = length
  for i in 1..curve.size {
    span = curve[i - 1].distance(curve[i])
    if left < span {
      return curve[..i] + [curve[i - 1].toward(curve[i], left / span)]
    }

    left -= span
  }

  curve
}
