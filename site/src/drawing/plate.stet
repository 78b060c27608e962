// A model letter laid out as in a copybook, with its measures beside it.
import ../rules/curves
import ../rules/forms { Glyph }
import ../rules/measures
import ../rules/model
import ../rules/vector { Vector }
import ./rulers { Layout, Ruler }

// It all fits round `center`, in a frame that's `size` dots high and a quarter as wide again.
pub data Plate { rulers: List<Ruler>, center: Vector, size: F64 }

pub fn lay_out(glyph: Glyph) -> Plate {
  var layout = Layout(model.written(glyph)), placed = List<Ruler>()
  for part in glyph.shape().parts() {
    for measure in measures.measure(part, part.curve) {
      if measure.gauge != :lean { placed.push(layout.place(measure)) }
    }
  }

  bounds = curves.bounds(layout.taken)
  Plate {
    rulers: placed,
    center: bounds.center(),
    size: max(7.0, max(bounds.height(), bounds.width() * 0.8)) + 1.6,
  }
}
