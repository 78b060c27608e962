// Turns ink into writing that's measured in pen dots. The teacher sees nothing else, which is why
// large and small writing are treated alike.
import json { Json }
import ./ink { Point, Stroke }

// Writing is measured in hundredths of a dot.
pub const one_dot = 100

// A dot is made by pulling the nib its own width, which is 0.7 of a dot. This leaves some slack.
const largest_dot = 110

// In the sheet's units.
pub type NibWidth = Int where it > 0

// Each mark on the sheet is either a line or an identifying dot, which is known by its middle.
pub data Writing { lines: List<Stroke> = [], dots: List<Point> = [] }
pub Writing is Json

pub fn read(marks: [Stroke], nib: NibWidth) -> Writing {
  claim result.lines.size + result.dots.size == marks.size

  measured = marks.map(mark => in_dots(mark, nib))
  Writing {
    lines: measured.filter(mark => not is_dot(mark)),
    dots: measured.filter(mark => is_dot(mark)).map(mark => middle(mark)),
  }
}

pub fn in_dots(mark: Stroke, nib: NibWidth) -> Stroke {
  mark.map(point => Point { x: length_in_dots(point.x, nib), y: length_in_dots(point.y, nib) })
}

// The nib's dot is a square with sides as long as the nib is wide. Teachers lay dots corner to
// corner, so each one counts for 1.4 nib widths.
fn length_in_dots(length: Int, nib: NibWidth) -> Int { (length * one_dot * 10) / (nib * 14) }

// The same measure the other way round, for drawing on the sheet.
pub fn dot_on_sheet(nib: NibWidth) -> F64 { F64(nib) * 1.4 }

fn is_dot(mark: Stroke) -> Bool {
  (low, high) = corners(mark)
  high.x - low.x <= largest_dot and high.y - low.y <= largest_dot
}

fn middle(mark: Stroke) -> Point {
  (low, high) = corners(mark)
  Point { x: (low.x + high.x) / 2, y: (low.y + high.y) / 2 }
}

fn corners(mark: Stroke) -> (Point, Point) {
  var low = mark[0], high = mark[0]
  for point in mark {
    low = Point { x: min(low.x, point.x), y: min(low.y, point.y) }
    high = Point { x: max(high.x, point.x), y: max(high.y, point.y) }
  }

  (low, high)
}

// Whether `large` is `small` written `times` as large, on the same baseline.
pub spec fn is_enlargement(large: [Stroke], small: [Stroke], times: Int) -> Bool {
  large.size == small.size and every i in 0..small.size { is_enlarged(large[i], small[i], times) }
}

spec fn is_enlarged(large: Stroke, small: Stroke, times: Int) -> Bool {
  large.size == small.size and every i in 0..small.size {
    large[i].x == small[i].x * times and large[i].y == small[i].y * times
  }
}

pub proof fn size_is_forgotten(
  large: [Stroke],
  small: [Stroke],
  wide: NibWidth,
  narrow: NibWidth,
  times: Int,
) {
  require is_enlargement(large, small, times) and wide == narrow * times
  claim read(large, wide) == read(small, narrow)

  prove every i in 0..small.size { in_dots(large[i], wide) == in_dots(small[i], narrow) } by {
    stroke_size_is_forgotten(large[i], small[i], wide, narrow, times)
  }
}

proof fn stroke_size_is_forgotten(
  large: Stroke,
  small: Stroke,
  wide: NibWidth,
  narrow: NibWidth,
  times: Int,
) {
  require is_enlarged(large, small, times) and wide == narrow * times
  claim in_dots(large, wide) == in_dots(small, narrow)

  prove every i in 0..small.size { in_dots(large, wide)[i] == in_dots(small, narrow)[i] } by {
    scale_cancels(large[i].x, small[i].x, wide, narrow, times)
    scale_cancels(large[i].y, small[i].y, wide, narrow, times)
  }
}

proof fn scale_cancels(long: Int, short: Int, wide: NibWidth, narrow: NibWidth, times: Int) {
  require long == short * times and wide == narrow * times
  claim length_in_dots(long, wide) == length_in_dots(short, narrow)
}
