// Finds the lines that are too quick to read. Nobody knows where the pen went between two distant
// places, and a grade for a guess could find a fault that isn't there, or miss one that is.
import ./ink { Point, Stroke }
import ./writing { NibWidth }

// In the order of writing, and measured in dots.
pub fn hurried_lines(marks: [Stroke], nib: NibWidth) -> List<Stroke> {
  claim result.is_empty() == not has_long_step(marks, nib)
  claim result == writing.all_in_dots(marks.filter(mark => is_line_with_long_step(mark, nib)), nib)

  writing.all_in_dots(marks.filter(mark => is_hurried(mark, nib)), nib)
}

fn is_hurried(mark: Stroke, nib: NibWidth) -> Bool {
  claim result == is_line_with_long_step(mark, nib)

  if writing.is_dot(writing.in_dots(mark, nib)) { return false }
  for i in 1..mark.size {
    if is_long_step(mark[i - 1], mark[i], nib) { return true }
  }

  false
}

// A dot and a quarter is 7/4 of the nib's width. A step is measured in the sheet's units, since
// rounding its ends to hundredths of a dot would move the limit.
fn is_long_step(from: Point, to: Point, nib: NibWidth) -> Bool {
  claim result == are_far_apart(from, to, nib)

  (across, down) = (to.x - from.x, to.y - from.y)
  16 * (across * across + down * down) > 49 * nib * nib
}

pub spec fn has_long_step(marks: [Stroke], nib: NibWidth) -> Bool {
  any mark in marks { is_line_with_long_step(mark, nib) }
}

spec fn is_line_with_long_step(mark: Stroke, nib: NibWidth) -> Bool {
  not is_dot_sized(mark, nib) and any i in 1..mark.size { are_far_apart(mark[i - 1], mark[i], nib) }
}

// Just as `writing.read` finds it, which `is_hurried` is proved to agree with.
spec fn is_dot_sized(mark: Stroke, nib: NibWidth) -> Bool {
  every a in mark {
    every b in mark {
      hundredths(a.x, nib) - hundredths(b.x, nib) <= 110
        and hundredths(a.y, nib) - hundredths(b.y, nib) <= 110
    }
  }
}

spec fn hundredths(length: Int, nib: NibWidth) -> Int { length * 1000 / (nib * 14) }

// By more than 1.25 dots, each of which is 1.4 nib widths.
spec fn are_far_apart(a: Point, b: Point, nib: NibWidth) -> Bool {
  (across, down, limit) = (1000 * (a.x - b.x), 1000 * (a.y - b.y), 125 * 14 * nib)
  across * across + down * down > limit * limit
}

pub proof fn size_is_forgotten(
  large: [Stroke],
  small: [Stroke],
  wide: NibWidth,
  narrow: NibWidth,
  times: Int,
) {
  require writing.is_enlargement(large, small, times) and wide == narrow * times
  claim has_long_step(large, wide) == has_long_step(small, narrow)

  prove every i in 0..small.size {
    is_line_with_long_step(large[i], wide) == is_line_with_long_step(small[i], narrow)
  } by {
    line_size_is_forgotten(large[i], small[i], wide, narrow, times)
  }
}

proof fn line_size_is_forgotten(
  large: Stroke,
  small: Stroke,
  wide: NibWidth,
  narrow: NibWidth,
  times: Int,
) {
  require writing.is_enlarged(large, small, times) and wide == narrow * times
  claim is_line_with_long_step(large, wide) == is_line_with_long_step(small, narrow)

  prove every i in 0..small.size {
    hundredths(large[i].x, wide) == hundredths(small[i].x, narrow)
      and hundredths(large[i].y, wide) == hundredths(small[i].y, narrow)
  } by {
    length_scale_cancels(large[i].x, small[i].x, wide, narrow, times)
    length_scale_cancels(large[i].y, small[i].y, wide, narrow, times)
  }

  prove every i in 1..small.size {
    are_far_apart(large[i - 1], large[i], wide) == are_far_apart(small[i - 1], small[i], narrow)
  } by {
    scale_cancels(large[i - 1], large[i], small[i - 1], small[i], wide, narrow, times)
  }
}

proof fn scale_cancels(
  a: Point,
  b: Point,
  c: Point,
  d: Point,
  wide: NibWidth,
  narrow: NibWidth,
  times: Int,
) {
  require a.x == c.x * times and a.y == c.y * times and b.x == d.x * times and b.y == d.y * times
  require wide == narrow * times
  claim are_far_apart(a, b, wide) == are_far_apart(c, d, narrow)
}

proof fn length_scale_cancels(long: Int, short: Int, wide: NibWidth, narrow: NibWidth, times: Int) {
  require long == short * times and wide == narrow * times
  claim hundredths(long, wide) == hundredths(short, narrow)
}
