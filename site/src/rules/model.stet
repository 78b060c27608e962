// The model of a letter, as the teacher's own pen would write it.
import ./alphabet { Letter }
import ./curves
import ./dots
import ./writing { Writing }

pub fn written(letter: Letter) -> Writing {
  dotting = dots.dotting(letter)
  Writing {
    lines: letter.shape.curves().map(curves.to_line),
    dots: dots.arranged(dotting.count, dotting.place),
  }
}

// How far to move the model sideways to put its middle at x = 0.
pub fn centering(letter: Letter) -> F64 { -letter.shape.bounds().center().x }
