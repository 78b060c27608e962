// Finds the lines that are too quick to read. Nobody knows where the pen went between two distant
// places, and a grade for a guess could find a fault that isn't there, or miss one that is.
import ./ink { Point, Stroke }
import ./writing { NibWidth }

// In the order of writing, and measured in dots.
pub fn hurried_lines(marks: [Stroke], nib: NibWidth) -> List<Stroke> {
  claim result.is_empty() == not has_long_step(marks, nib)
  claim result == writing.all_in_dots(marks.filter(mark => is_line_with_long_step(mark, nib)), nib)

  writing.all_in_dots(marks.filter(mark => is_hurried(mark, nib)), nib)
}

fn is_hurried(mark: Stroke, nib: NibWidth) -> Bool {
  claim result == is_line_with_long_step(mark, nib)

  if writing.is_dot(writing.in_dots(mark, nib)) { return false }
  for i in 1..mark.size {
    if is_long_step(mark[i - 1], mark[i], nib) { return true }
  }

  false
}

// A dot and a quarter is 7/4 of the nib's width. A step is measured in the sheet's units, since
// rounding its ends to hundredths of a dot would move the limit.
fn is_long_step(from: Point, to: Point, nib: NibWidth) -> Bool {
  claim result == are_far_apart(from, to, nib)

  (across, down) = (to.x - from.x, to.y - from.y)
  16 * (across * across + down * down) > 49 * nib * nib
}

pub spec fn has_long_step(marks: [Stroke], nib: NibWidth) -> Bool {
  any mark in marks { is_line_with_long_step(mark, nib) }
}

spec fn is_line_with_long_step(mark: Stroke, nib: NibWidth) -> Bool {
  not writing.is_small(writing.in_dots(mark, nib))
    and any i in 1..mark.size { are_far_apart(mark[i - 1], mark[i], nib) }
}

// By more than 1.25 dots, each of which is 1.4 nib widths.
spec fn are_far_apart(a: Point, b: Point, nib: NibWidth) -> Bool {
  (across, down, limit) = (1000 * (a.x - b.x), 1000 * (a.y - b.y), 125 * 14 * nib)
  across * across + down * down > limit * limit
}
