// Measures a matched letter against its model, to the nearest quarter of a dot.
import ./curves { Curve }
import ./matching { MatchedPart, MatchedStroke }
import ./shapes { Gauge, Join, Part }
import ./slips
import ./vector { Vector }

// A length in quarters of a dot. Letters are judged by these rounded figures, so that the verdict
// always agrees with the figures that the student is shown.
pub type Quarters = Int

pub fn quarters(dots: F64) -> Quarters {
  claim if dots.abs() <= 1e4 { (F64(result) / 4.0 - dots).abs() <= 0.1251 }

  (dots * 4.0).round().to_int_clamped()
}

// `curve` is the part that was measured.
pub data Measure { part: Text, gauge: Gauge, wanted: Quarters, found: Quarters, curve: Curve }

pub fn Measure.error(self) -> Quarters { (@found - @wanted).abs() }

// Something is at `from` that belongs at `to`.
pub data Gap { from: Vector, to: Vector }

pub fn Gap.error(self) -> Quarters {
  claim if @from.x == @to.x
      and @from.x.abs() <= 1e3
      and @from.y.abs() <= 1e3
      and @to.y.abs() <= 1e3 {
    (F64(result) / 4.0 - (@to.y - @from.y).abs()).abs() <= 0.126
  }

  quarters(@from.distance(@to))
}

pub fn measure(model: Part, written: Curve) -> List<Measure> {
  model.gauges.map(gauge => Measure {
    part: model.name,
    gauge,
    wanted: quarters(gauge.read(model.curve)),
    found: quarters(gauge.read(written)),
    curve: written,
  })
}

// From the part's lowest point, straight up or down to the level of the model's.
pub fn baseline_gap(part: MatchedPart) -> Gap {
  claim if curves.is_ordinary(part.written) and curves.is_ordinary(part.model.curve) {
    is_lowest(result.from.y, part.written)
      and is_lowest(result.to.y, part.model.curve)
      and result.from.x == result.to.x
  }

  lowest = part.written.max_by(point => point.y) else panic("a curve is empty")
  Gap { from: lowest, to: Vector { x: lowest.x, y: curves.bounds(part.model.curve).bottom } }
}

spec fn is_lowest(level: F64, curve: Curve) -> Bool {
  (every point in curve { point.y <= level }) and any point in curve { point.y == level }
}

// From a join's free end, straight up or down to the baseline itself, wherever the letter sits.
pub fn join_gap(written: Curve, side: Join) -> Gap {
  end = match side {
    :right => written[0]
    :left => written[written.size - 1]
  }

  Gap { from: end, to: Vector { x: end.x } }
}

// From the letter to where the free end of a join that's missing would be.
pub fn join_place(part: MatchedPart, side: Join) -> Gap {
  (from, length) = (join_gap(part.written, side).from, Gauge.length.read(part.model.curve))
  Gap { from, to: Vector { x: if side == :right { from.x + length } else { from.x - length } } }
}

// From a stroke to where it belongs, given where the student put the first.
pub fn drift(stroke: MatchedStroke, first: MatchedStroke) -> Gap {
  from = curves.bounds(stroke.written()).center()
  Gap { from, to: from - stroke.shift() + first.shift() }
}

// Lays the model's part over the student's, and finds where they're furthest apart. It looks from
// both curves, to notice a piece that's left out as well as one that's added.
pub fn widest_gap(part: MatchedPart) -> Gap {
  model = curves.moved(curves.resampled(part.model.curve, 100), part.shift())
  written = curves.resampled(part.written, 100)
  gaps = written.map(from => Gap { from, to: nearest(model, from) })
    + model.map(to => Gap { from: nearest(written, to), to })
  gaps.max_by(gap => gap.from.distance(gap.to)) else panic("a curve is empty")
}

fn nearest(curve: Curve, place: Vector) -> Vector {
  curve.min_by(point => point.distance(place)) else panic("a curve is empty")
}

// A loop leaves the same ink whichever way round it's written, and so does going back over a line.
// Returns the first stretch of the part in which the pen went against the model.
pub fn wrong_way(part: MatchedPart) -> Curve? {
  model = curves.moved(curves.resampled(part.model.curve, 100), part.shift())
  var stretch = List<Vector>()
  for i, point in part.written {
    if goes_against(model, point, curves.heading(part.written, i)) {
      stretch.push(point)
    } else if curves.length(stretch) > slips.longest_against_model {
      break
    } else {
      stretch.clear()
    }
  }

  if curves.length(stretch) > slips.longest_against_model { stretch } else { none }
}

// The model goes up and down a tooth on nearly the same line, so its nearest point isn't enough.
fn goes_against(model: Curve, place: Vector, heading: Vector) -> Bool {
  reach = nearest(model, place).distance(place) + 0.2
  for i, point in model {
    if point.distance(place) <= reach and curves.heading(model, i).along(heading) >= 0.0 {
      return false
    }
  }

  true
}

// A fourth tooth on a sīn is never far from the model's ink, so it has to be counted. Only large
// swings count against the student, while even small ones count for the model. A level part such
// as a join may slope one way, since that's no turn.
pub fn has_extra_turn(part: MatchedPart) -> Bool {
  swings(part.written.map(point => point.y), 0.7)
    > max(swings(part.model.curve.map(point => point.y), 0.1), 1)
}

// Nor is a straight line through the middle of the teeth, or of a kaf's zigzag. This time only the
// model's large swings count, and even small ones count for the student, since a quick pen's
// samples may miss most of a tooth.
pub fn lacks_a_turn(part: MatchedPart) -> Bool {
  [Vector { x: 1.0 }, Vector { y: 1.0 }].any(axis => {
    swings(part.written.map(point => point.along(axis)), 0.2)
      < swings(part.model.curve.map(point => point.along(axis)), 0.9)
  })
}

// How many times the levels rise or fall by at least `least`.
fn swings(levels: [F64], least: F64) -> Int {
  var count = 0, low = levels[0], high = levels[0], last_swing = 0
  for level in levels {
    (low, high) = (min(low, level), max(high, level))
    swing = if last_swing != 1 and level - low >= least {
      1
    } else if last_swing != -1 and high - level >= least {
      -1
    } else {
      continue
    }

    (count, last_swing, low, high) = (count + 1, swing, level, level)
  }

  count
}
