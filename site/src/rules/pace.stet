// Finds the lines that are too quick to read. Nobody knows where the pen went between two distant
// places, and a grade for a guess could find a fault that isn't there, or miss one that is.
import ./ink { Point, Stroke }
import ./writing { NibWidth }

pub spec fn has_long_step(marks: [Stroke], nib: NibWidth) -> Bool {
  any mark in marks { is_line_with_long_step(mark, nib) }
}

spec fn is_line_with_long_step(mark: Stroke, nib: NibWidth) -> Bool {
  not writing.is_small(writing.in_dots(mark, nib))
    and any i in 1..mark.size { are_far_apart(mark[i - 1], mark[i], nib) }
}

// By more than 1.25 dots, each of which is 1.4 nib widths.
spec fn are_far_apart(a: Point, b: Point, nib: NibWidth) -> Bool {
  (across, down, limit) = (1000 * (a.x - b.x), 1000 * (a.y - b.y), 125 * 14 * nib)
  across * across + down * down > limit * limit
}
