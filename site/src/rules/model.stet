// The model of a letter, as the teacher's own pen would write it.
import ./curves
import ./dots
import ./forms { Glyph }
import ./writing { Writing }

pub fn written(glyph: Glyph) -> Writing {
  dotting = dots.dotting(glyph)
  Writing {
    lines: glyph.shape().curves().map(curves.to_line),
    dots: dots.arranged(dotting.count, dotting.place),
  }
}

// How far to move the model sideways to put its middle at x = 0.
pub fn centering(glyph: Glyph) -> F64 { -glyph.shape().bounds().center().x }
