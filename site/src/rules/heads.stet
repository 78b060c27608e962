// Tells medial ghayn from medial fāʾ. Each is a closed head with one dot above, and their sizes are
// too close to go by. So the head is stretched to fill a square, and compared with each model's.
import ./alphabet { Letter }
import ./curves { Curve }
import ./forms { Glyph }
import ./ink { Stroke }
import ./pen_path
import ./vector { Vector }
import ./warping

// The square's side, in dots. Both models are this tall.
const side = 2.25

const triangle = model_head(:ghayn)
const round_loop = model_head(:fa)

// A head that's further from both models than they are from each other is like neither.
const greatest_cost = warping.warp(triangle, round_loop).cost

// `letter` is the one whose head is nearer in shape, and `is_plain` is false if neither is near.
pub data Head { letter: Letter, is_plain: Bool, middle: Vector }

// The head, if the glyph is one of those two and the lines read as the other.
pub fn mistaken(glyph: Glyph, lines: [Stroke]) -> Head? {
  if glyph.form != :medial or glyph.letter is not :ghayn | :fa { return none }
  head = try read(lines)
  if head.letter == glyph.letter { none } else { head }
}

// This isn't told which letter was asked for, so it can't favor that one. Nor has it a model to say
// whether a slip was meant, as matching has, so it always takes the path without one.
pub fn read(lines: [Stroke]) -> Head? {
  claim (result is none) == lines.is_empty()

  if lines.is_empty() { return none }
  written = lines.map(curves.from_line)
  path = pen_path.without_slip(written) else pen_path.as_written(written)
  head = head_in(path.whole())
  as_ghayn = warping.warp(triangle, squared(head)).cost
  as_fa = warping.warp(round_loop, squared(head)).cost
  Head {
    letter: if as_ghayn < as_fa { :ghayn } else { :fa },
    is_plain: min(as_ghayn, as_fa) <= greatest_cost,
    middle: curves.bounds(head).center(),
  }
}

fn model_head(letter: Letter) -> Curve {
  squared(head_in(Glyph { letter, form: :medial }.shape().curves()[0]))
}

// The pen's longest way to the right is over the top of the head, from one side to the other. The
// head is all the ink between those sides, which leaves out the joins.
fn head_in(stroke: Curve) -> Curve {
  path = curves.resampled(stroke, 400)
  var leftmost = 0, left = 0, right = 0
  for i, point in path {
    if point.x < path[leftmost].x { leftmost = i }
    if point.x - path[leftmost].x > path[right].x - path[left].x { (left, right) = (leftmost, i) }
  }

  first = path[..left].find_last_where(point => point.x >= path[right].x) else 0
  last = path[right..].find_where(point => point.x <= path[left].x) else path.size - 1 - right
  path[first..=right + last]
}

// Ink that's no head at all may have no width or height, and isn't stretched without end.
fn squared(head: Curve) -> Curve {
  box = curves.bounds(head)
  (across, down) = (side / max(box.width(), 0.1), side / max(box.height(), 0.1))
  stretched = head.map(point => {
    Vector { x: (point.x - box.left) * across, y: (point.y - box.top) * down }
  })

  curves.resampled(stretched, 80)
}
