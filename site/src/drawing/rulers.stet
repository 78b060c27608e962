// Rows of dots, laid corner to corner, as a teacher lays them beside a letter to measure it.
import ../rules/curves { Bounds }
import ../rules/measures { Gap, Measure, Quarters }
import ../rules/vector { Vector }
import ../rules/writing { Writing }
import ./nib { polygon, polyline }

// Even with the widest nib, the sheet has room for a dot between these levels.
const highest = -6.4
const lowest = 5.3

// `quarters` is how long the row of dots is. It starts at `from` and heads for `to`, so if the ink
// that runs between those is the wrong size, the dots stop short or run over.
pub data Ruler { from: Vector, to: Vector, quarters: Quarters }

pub fn Ruler.middle(self) -> Vector { @from.toward(@to, 0.5) }

fn Ruler.along(self) -> Vector {
  if @from == @to { Vector { y: -1.0 } } else { (@to - @from).direction() }
}

fn Ruler.across(self) -> Vector { Vector { x: @along().y, y: -@along().x } }

// A path for each dot. The last is cut short if the length isn't whole.
pub fn Ruler.diamonds(self) -> List<Text> {
  List.filled_by(@quarters.ceil_div(4), i => @diamond(F64(i), F64(min(@quarters - i * 4, 4)) / 4.0))
}

fn Ruler.diamond(self, start: F64, share: F64) -> Text {
  waist = min(share, 0.5)
  end = min(share, 1.0 - share)
  outline = [(0.0, 0.0), (waist, waist), (share, end), (share, -end), (waist, -waist)]

  // The dots are drawn a little slim, so that they crowd the letter less.
  polygon(
    outline.map(((ahead, aside)) => @from + @along() * (start + ahead) + @across() * (aside * 0.8))
  )
}

// A line from `from` to `to`, with a tick at each end.
pub fn Ruler.bracket(self) -> Text {
  tick = @across() * 0.5
  polyline([@from, @to])
    + polyline([@from - tick, @from + tick])
    + polyline([@to - tick, @to + tick])
}

pub fn spanning(gap: Gap) -> Ruler { Ruler { from: gap.from, to: gap.to, quarters: gap.error() } }

// Keeps track of where there's ink, so that each new ruler can go where the sheet is clear.
pub type Layout { pub readonly taken: List<Vector> }

pub fn Layout.new(written: Writing) -> Layout {
  lines = written.lines.flat_map(line => curves.resampled(curves.from_line(line), 60))
  Layout { taken: lines + written.dots.map(vector.from_point) }
}

pub fn Layout.place(edit self, measure: Measure) -> Ruler {
  // It's better to graze the ink than to be so far off that it's unclear what's being measured.
  center = curves.bounds(measure.curve).center()
  best = candidates(measure).min_by(ruler => {
    F64(@crowding(footprint(ruler))) + 2.5 * ruler.middle().distance(center)
  }) else panic("there are no candidates")

  @reserve(footprint(best))
  best
}

// Finds room for something the size of a dot, in rings round `anchor`.
pub fn Layout.place_near(edit self, anchor: Vector) -> Vector {
  spots = [1.0, 1.4, 1.9].flat_map(radius => List.filled_by(8, eighth => {
    angle = F64(eighth * -45).to_radians()
    anchor + Vector { x: angle.cos(), y: angle.sin() } * radius
  }))

  best = spots.min_by(spot => @crowding([spot])) else panic("there are no spots")
  @reserve([best])
  best
}

pub fn Layout.reserve(edit self, spots: [Vector]) { @taken.extend(spots) }

fn Layout.crowding(self, spots: [Vector]) -> Int {
  spots.count(
    spot => not (highest <= spot.y <= lowest) or @taken.any(point => point.distance(spot) < 0.85)
  )
}

pub fn footprint(ruler: Ruler) -> List<Vector> {
  length = max(ruler.from.distance(ruler.to), F64(ruler.quarters) / 4.0)
  curves.resampled([0.3, length - 0.3].map(ahead => ruler.from + ruler.along() * ahead), 14)
}

// Places on either side of the measured part, with the nearest first.
fn candidates(measure: Measure) -> List<Ruler> {
  Bounds { left, right, top, bottom } = curves.bounds(measure.curve)
  quarters = measure.wanted
  [0.9, 1.3, 1.8, 2.3, 2.8, 3.3].flat_map(gap => {
    if measure.gauge is :width | :length {
      [bottom + gap, top - gap].map(y => Ruler {
        from: Vector { x: right, y },
        to: Vector { x: left, y },
        quarters,
      })
    } else {
      [right + gap, left - gap].map(x => Ruler {
        from: Vector { x, y: bottom },
        to: Vector { x, y: top },
        quarters,
      })
    }
  })
}
