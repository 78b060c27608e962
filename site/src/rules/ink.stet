// What the pen leaves on the sheet. A stroke records where the nib went and never when, so speed
// could show only in how closely the browser's samples lie. `extended` drops the samples that add
// nothing to the path, so that pauses and slow straight runs leave no trace.
import json { Json }

// y grows downward, and is 0 on the baseline. On the sheet, the unit is a hundredth of a
// millimeter.
pub data Point { x: Int, y: Int }
pub Point is Json

// The path of the nib's middle, from where it touched the sheet to where it was lifted.
pub type Stroke = List<Point> where it.size >= 1

// The stroke after the nib has moved on to `next`.
pub fn extended(take stroke: Stroke, next: Point) -> Stroke {
  claim result[0] == old stroke[0] and result.last() == next
  claim result == if old stroke.last() == next { old stroke } else { old stroke + [next] }

  last = stroke.size - 1
  if stroke[last] == next { return stroke }
  if last > 0 and is_on_the_way(stroke[last - 1], stroke[last], next) {
    stroke[last] = next
  } else {
    stroke.push(next)
  }

  stroke
}

// Whether `middle` lies on the straight line from `from` to `to`.
fn is_on_the_way(from: Point, middle: Point, to: Point) -> Bool {
  is_between(from.x, middle.x, to.x)
    and is_between(from.y, middle.y, to.y)
    and (middle.x - from.x) * (to.y - middle.y) == (middle.y - from.y) * (to.x - middle.x)
}

fn is_between(from: Int, middle: Int, to: Int) -> Bool {
  from <= middle <= to or to <= middle <= from
}

pub proof fn a_pause_leaves_no_trace(stroke: Stroke, at: Point) {
  claim extended(extended(stroke, at), at) == extended(stroke, at)
}

// A slower pen is sampled at more places along the same line.
pub proof fn slowing_down_leaves_no_trace(stroke: Stroke, middle: Point, to: Point) {
  require is_on_the_way(stroke[stroke.size - 1], middle, to)
  claim extended(extended(stroke, middle), to) == extended(stroke, to)

  last = stroke[stroke.size - 1]
  if stroke.size > 1 and middle != last { runs_join(stroke[stroke.size - 2], last, middle, to) }
}

// Two straight runs that share the stretch from b to c are one straight run.
proof fn runs_join(a: Point, b: Point, c: Point, d: Point) {
  require b != c and is_on_the_way(b, c, d)
  claim is_on_the_way(a, b, c) == is_on_the_way(a, b, d)
  claim if is_on_the_way(a, b, c) { is_on_the_way(a, c, d) }
}
