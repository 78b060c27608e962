// Takes a slip of the pen out of a stroke. In a slip the pen turns, goes back over its own ink, and
// then is lifted or comes forward over that ink again. A tooth goes back too, but then carries on
// another way.
import ./curves { Curve }
import ./vector { Vector }

// There are three limits on how far back the pen may go, in dots. Each is about a dot, but they
// answer different questions, and none of them follows from another.

// One slip in a stroke is cut out, if it's a dot long to the nearest quarter.
const longest_cut_out = 1.125

// Ink that's left after that may go back this far along a join, and still be part of the join.
pub const longest_in_a_join = 1.0

// It may also go this far against the model, and not be a fault of direction.
pub const longest_against_model = 1.0

// A long slip round a sharp turn has shorter ones within it, so slips are looked for up to here.
const longest_sought = 4.0

// The pen is over its own ink within this many dots of where it went, which is half a nib's width.
const ink_reach = 0.35

// Going back by less than this many dots is only a tremble.
const least_turn = 0.15

// `gone` is how far the pen had gone at each of the points, and `turns` are some of their numbers.
data Trail { points: Curve, turns: List<Int>, gone: List<F64> }

// When it had gone `start` dots, the pen went `back` dots, and came `forward` dots of that again.
data Slip { start: F64, back: F64, forward: F64 }

// Takes the lines of one stroke, and cuts out their longest slip. Returns none if they have no
// slip, or one that's too long.
pub fn without_slip(lines: [Curve]) -> List<Curve>? {
  trail = Trail(lines.flat_map(line => line))
  slips = try trail.short_slips()

  // At the very end of a stroke, the way forward looks like a slip too, so the whole is preferred.
  slip = try slips.max_by(found => found.back + found.forward / 5.0)
  end = slip.start + slip.back + slip.forward
  without_points(lines, trail.first_beyond(slip.start), trail.first_beyond(end))
}

// Where the pen may have got to before it was lifted: the line's end, or where it slipped back.
pub fn reached(line: Curve) -> List<Vector> {
  trail = Trail(line)
  trail.turns.filter_map(turn => {
    back = trail.gone_after(turn)
    if back <= longest_cut_out and trail.doubles_back(turn, back) { line[turn] } else { none }
  })
}

fn Trail.new(take points: Curve) -> Trail {
  turns = turns_in(points)
  Trail { gone: distances(points, turns), turns, points }
}

// The points at which the pen turned by more than a right angle, and then the last of all. Its
// heading is taken from a little way behind, so that a turn may be slightly rounded.
fn turns_in(points: Curve) -> List<Int> {
  var turns = List<Int>(), behind = 0, furthest = 0
  for i, point in points {
    if (point - points[furthest]).along((points[furthest] - points[behind]).direction()) < 0.0 {
      if point.distance(points[furthest]) < least_turn { continue }
      turns.push(furthest)
      behind = furthest
    }

    furthest = i
    while behind < i and points[behind + 1].distance(point) > ink_reach { behind += 1 }
  }

  turns + [points.size - 1]
}

// This leaves out the stairs of a slow pen, as `curves.steadied` does, but never cuts a turn.
fn distances(points: Curve, turns: [Int]) -> List<F64> {
  var gone: List<F64> = [0.0], counted = 0
  for turn in turns {
    for i in gone.size..=turn {
      step = points[counted].distance(points[i])
      gone.push(max(gone[i - 1], gone[counted] + step))
      if step >= 0.1 or i == turn { counted = i }
    }
  }

  gone
}

// Returns none if it comes to a long one.
fn Trail.short_slips(self) -> List<Slip>? {
  var found = List<Slip>()
  for i, turn in @turns {
    for end in @turns[i + 1..] {
      back = @gone[end] - @gone[turn]
      if back > longest_sought { break }
      forward = min(back, @gone_after(end))
      if not @doubles_back(turn, back) or not @doubles_back(end, forward) { continue }
      if back > longest_cut_out { return none }
      found.push(Slip { start: @gone[turn], back, forward })
    }
  }

  found
}

// Whether the pen leaves a point the way that it came, for `length` dots.
fn Trail.doubles_back(self, turn: Int, length: F64) -> Bool {
  [0.25, 0.5, 0.75, 1.0].all(share => {
    @place(@gone[turn] - length * share).distance(@place(@gone[turn] + length * share)) <= ink_reach
  })
}

fn Trail.gone_after(self, point: Int) -> F64 { @gone[@gone.size - 1] - @gone[point] }

fn Trail.first_beyond(self, distance: F64) -> Int {
  @gone.partition_point(gone => gone <= distance)
}

// Where the pen was when it had gone so far, or else the nearer end of the trail.
fn Trail.place(self, distance: F64) -> Vector {
  i = @first_beyond(distance)
  if i == 0 or i == @gone.size { return @points[max(i - 1, 0)] }
  @points[i - 1].toward(@points[i], (distance - @gone[i - 1]) / (@gone[i] - @gone[i - 1]))
}

// The points are counted along all of the lines, and the one at `to` stays.
fn without_points(lines: [Curve], from: Int, to: Int) -> List<Curve> {
  var kept = List<Curve>(), first = 0
  for line in lines {
    rest = line[..(from - first).clamp(0, line.size)] + line[(to - first).clamp(0, line.size)..]
    if not rest.is_empty() { kept.push(rest) }
    first += line.size
  }

  kept
}
