// Turns ink into writing that's measured in pen dots. The teacher sees nothing else, which is why
// large and small writing are treated alike.
import json { Json }
import ./ink { Point, Stroke }

// Writing is measured in hundredths of a dot.
pub const one_dot = 100

// A dot is made by pulling the nib its own width, which is 0.7 of a dot. This leaves some slack.
const largest_dot = 110

// A pen that's put down again within this much of where it was lifted carries on its stroke.
pub const widest_lift = 60

// In the sheet's units.
pub type NibWidth = Int where it > 0

// Each mark on the sheet is either a line or an identifying dot, which is known by its middle.
pub data Writing { lines: List<Stroke> = [], dots: List<Point> = [] }
pub Writing is Json

pub fn read(marks: [Stroke], nib: NibWidth) -> Writing {
  claim result.lines.size + result.dots.size == marks.size
  claim is_sorted_out(result, all_in_dots(marks, nib))

  sorted_out(all_in_dots(marks, nib))
}

pub fn all_in_dots(marks: [Stroke], nib: NibWidth) -> List<Stroke> {
  marks.map(mark => in_dots(mark, nib))
}

fn sorted_out(measured: [Stroke]) -> Writing {
  claim result.lines.size + result.dots.size == measured.size
  claim is_sorted_out(result, measured)

  Writing {
    lines: measured.filter(mark => not is_dot(mark)),
    dots: measured.filter(mark => is_dot(mark)).map(mark => middle(mark)),
  }
}

pub fn in_dots(mark: Stroke, nib: NibWidth) -> Stroke {
  mark.map(point => Point { x: length_in_dots(point.x, nib), y: length_in_dots(point.y, nib) })
}

// The nib's dot is a square with sides as long as the nib is wide. Teachers lay dots corner to
// corner, so each one counts for 1.4 nib widths.
fn length_in_dots(length: Int, nib: NibWidth) -> Int {
  claim (result * 14 * nib - length * 1000).abs() < 14 * nib

  (length * one_dot * 10) / (nib * 14)
}

// The same measure the other way round, for drawing on the sheet.
pub fn dot_on_sheet(nib: NibWidth) -> F64 { F64(nib) * 1.4 }

pub fn is_dot(mark: Stroke) -> Bool {
  claim result == is_small(mark)

  (low, high) = corners(mark)
  high.x - low.x <= largest_dot and high.y - low.y <= largest_dot
}

fn middle(mark: Stroke) -> Point {
  claim is_middle(result, mark)

  (low, high) = corners(mark)
  Point { x: (low.x + high.x) / 2, y: (low.y + high.y) / 2 }
}

pub fn corners(mark: Stroke) -> (Point, Point) {
  claim is_box_round(mark, result.0, result.1)

  var low = mark[0], high = mark[0]
  for point in mark {
    low = Point { x: min(low.x, point.x), y: min(low.y, point.y) }
    high = Point { x: max(high.x, point.x), y: max(high.y, point.y) }
  }

  (low, high)
}

// The dots are the middles of the small marks, and the lines are all the others, in their order.
spec fn is_sorted_out(written: Writing, marks: [Stroke]) -> Bool {
  small = marks.filter(mark => is_small(mark))
  written.lines == marks.filter(mark => not is_small(mark))
    and written.dots.size == small.size
    and every i in 0..small.size { is_middle(written.dots[i], small[i]) }
}

// No two of the mark's points are more than 1.1 dots apart, across or down.
pub spec fn is_small(mark: Stroke) -> Bool {
  every a in mark {
    every b in mark { a.x - b.x <= 110 and a.y - b.y <= 110 }
  }
}

// Give or take a hundredth of a dot, the mark reaches as far to each side of `dot` as to the other.
spec fn is_middle(dot: Point, mark: Stroke) -> Bool {
  (any right in mark {
    every point in mark { dot.x - point.x <= right.x - dot.x + 1 }
  })
    and (any left in mark {
      every point in mark { point.x - dot.x <= dot.x - left.x + 1 }
    })
    and (any bottom in mark {
      every point in mark { dot.y - point.y <= bottom.y - dot.y + 1 }
    })
    and (any top in mark {
      every point in mark { point.y - dot.y <= dot.y - top.y + 1 }
    })
}

spec fn is_box_round(mark: [Point], low: Point, high: Point) -> Bool {
  (every point in mark { low.x <= point.x <= high.x and low.y <= point.y <= high.y })
    and (any point in mark { point.x == low.x })
    and (any point in mark { point.x == high.x })
    and (any point in mark { point.y == low.y })
    and (any point in mark { point.y == high.y })
}

// An extra dot can't hide among the lines. This is in the sheet's units, as the student made it.
pub proof fn a_tap_or_a_short_pull_is_a_dot(mark: Stroke, nib: NibWidth) {
  require every a in mark {
    every b in mark { (a.x - b.x) * 2 <= nib * 3 and (a.y - b.y) * 2 <= nib * 3 }
  }

  claim is_small(in_dots(mark, nib))
}

// Nor can a line stand in for a dot, once it reaches 1.6 nib widths.
pub proof fn a_dash_is_not_a_dot(mark: Stroke, nib: NibWidth, i: Size, j: Size) {
  require i < mark.size and j < mark.size
  require max(mark[i].x - mark[j].x, mark[i].y - mark[j].y) * 10 >= nib * 16
  claim not is_small(in_dots(mark, nib))

  // The dash may run across or down.
  far_apart_in_dots(mark[i].x, mark[j].x, nib)
  far_apart_in_dots(mark[i].y, mark[j].y, nib)
}

proof fn far_apart_in_dots(high: Int, low: Int, nib: NibWidth) {
  claim if (high - low) * 10 >= nib * 16 {
    length_in_dots(high, nib) - length_in_dots(low, nib) > 110
  }
}

// Whether `large` is `small` written `times` as large, on the same baseline.
pub spec fn is_enlargement(large: [Stroke], small: [Stroke], times: Int) -> Bool {
  large.size == small.size and every i in 0..small.size { is_enlarged(large[i], small[i], times) }
}

pub spec fn is_enlarged(large: Stroke, small: Stroke, times: Int) -> Bool {
  large.size == small.size and every i in 0..small.size {
    large[i].x == small[i].x * times and large[i].y == small[i].y * times
  }
}

pub proof fn size_is_forgotten(
  large: [Stroke],
  small: [Stroke],
  wide: NibWidth,
  narrow: NibWidth,
  times: Int,
) {
  require is_enlargement(large, small, times) and wide == narrow * times
  claim read(large, wide) == read(small, narrow)

  prove every i in 0..small.size { in_dots(large[i], wide) == in_dots(small[i], narrow) } by {
    stroke_size_is_forgotten(large[i], small[i], wide, narrow, times)
  }
}

proof fn stroke_size_is_forgotten(
  large: Stroke,
  small: Stroke,
  wide: NibWidth,
  narrow: NibWidth,
  times: Int,
) {
  require is_enlarged(large, small, times) and wide == narrow * times
  claim in_dots(large, wide) == in_dots(small, narrow)

  prove every i in 0..small.size { in_dots(large, wide)[i] == in_dots(small, narrow)[i] } by {
    scale_cancels(large[i].x, small[i].x, wide, narrow, times)
    scale_cancels(large[i].y, small[i].y, wide, narrow, times)
  }
}

proof fn scale_cancels(long: Int, short: Int, wide: NibWidth, narrow: NibWidth, times: Int) {
  require long == short * times and wide == narrow * times
  claim length_in_dots(long, wide) == length_in_dots(short, narrow)
}
