// Finds where a stroke's joins meet the letter. Nothing marks that place on a straight line, so
// laying the model over the ink would pass a join's error on to the letter, and would find a join
// where there's none. A join is taken to be what runs along the line beyond the letter's edge.
import ./curves { Curve }
import ./shapes { Join, Part }
import ./slips
import ./vector { Vector }

// Ink that climbs or falls at more than about 45° has left the line. This is that angle's sine.
const steepest_run = 0.7

// A lift of the pen, or a hand that corrects itself, may leave a jog in the line, which is steep
// but is soon over. It's up to this many points long, and those are a tenth of a dot apart.
const longest_jog = 6

// A run that's shorter than this may be only the end of a join that curls up or down.
const shortest_sure_run = 1.5

// The model's edge is looked for within this many dots above or below its run, which leaves out the
// tail of a bowl. The student's may be a little further off than the model's turns out to be.
const edge_reach = 3.0
const edge_slack = 0.75

// The first and last points of the letter itself, in ink that's sampled at even steps. Where that's
// in doubt, there's a pair for each way to read it. A join that's missing is left with no length.
pub fn letter_spans(parts: [Part], written: Curve) -> List<(Int, Int)> {
  last = written.size - 1
  ends = roots(parts, written, :left).map(root => last - root)
  roots(parts, written, :right).flat_map(start => ends.map(end => (start, max(start, end))))
}

// Where the join on one side may meet the letter, counting points from its free end.
fn roots(parts: [Part], written: Curve, side: Join) -> List<Int> {
  join = parts.first_where(part => part.join == side) else return [0]
  model = inward(curves.resampled(shapes.whole_curve(parts), written.size), side)
  model_root = curves.bounds(inward(join.curve, side)).right
  ink = inward(written, side)
  if not run_ends(ink, 0).any(end => levels_out(ink, end)) {
    return roots_past(0, edge_slack, model, model_root, ink)
  }

  // The letter may start at what looks like a jog, or beyond it. Either way, its edge may be
  // further from the run by as much as the jog is high.
  slack = edge_slack + F64(longest_jog) / 10.0
  at_jog = roots_past(0, slack, model, model_root, ink)
  at_jog
    + roots_past(longest_jog, slack, model, model_root, ink).filter(root => not at_jog.has(root))
}

// The roots that are found by overlooking a jog of so many points.
fn roots_past(jog: Int, slack: F64, model: Curve, model_root: F64, ink: Curve) -> List<Int> {
  beyond_run = model[run_end(model, 0, jog)..]
  model_edge = edge(beyond_run, edge_reach)
  margin = model_edge.x - model_root
  reach = (model_edge.y - beyond_run[0].y).abs() + slack
  run_ends(ink, jog).map(end => {
    root_x = edge(ink[end..], reach).x - margin
    nearest = List.filled_by(end + 1, i => i).min_by(i => (ink[i].x - root_x).abs())
    nearest else panic("a run is empty")
  })
}

// Whether the ink soon goes on along the line again, after it turns steep at the end of a run.
fn levels_out(ink: Curve, end: Int) -> Bool {
  var has_turned = false
  for i in end + 1..min(end + 2 * longest_jog, ink.size) {
    heading = (ink[i] - ink[i - 1]).direction()
    if has_turned and heading.x > steepest_run { return true }
    has_turned = has_turned or heading.y.abs() > steepest_run
  }

  false
}

// Turns a stroke so that it starts at the join's free end, and x grows toward the letter.
fn inward(stroke: Curve, side: Join) -> Curve {
  match side {
    :right => stroke.map(point => Vector { x: -point.x, y: point.y })
    :left => stroke.reversed()
  }
}

fn run_ends(ink: Curve, jog: Int) -> List<Int> {
  first = run_end(ink, 0, jog)
  if ink[first].x - ink[0].x >= shortest_sure_run { return [first] }
  for i in first + 1..ink.size {
    if not is_steep(ink, i, jog) and curves.heading(ink, i).x > 0.0 {
      return [first, run_end(ink, i, jog)]
    }
  }

  [first]
}

// The furthest point that the ink reaches before it leaves the line, or goes back along it.
fn run_end(ink: Curve, from: Int, jog: Int) -> Int {
  var furthest = from
  for i in from..ink.size {
    if ink[i].x > ink[furthest].x { furthest = i }
    if is_steep(ink, i, jog) or ink[furthest].x - ink[i].x > slips.longest_in_a_join { break }
  }

  furthest
}

// A jog is overlooked by taking in as much again of the run behind it.
fn is_steep(ink: Curve, at: Int, jog: Int) -> Bool {
  stretch = ink[max(at - 3 - jog, 0)..=min(at + 3, ink.size - 1)]
  (stretch[stretch.size - 1].y - stretch[0].y).abs() > steepest_run * curves.length(stretch)
}

// Where the letter comes nearest to the free end, since a loop or a brow reaches back over the run.
fn edge(beyond_run: [Vector], reach: F64) -> Vector {
  level = beyond_run.filter(point => (point.y - beyond_run[0].y).abs() <= reach)
  level.min_by(point => point.x) else panic("a run has no end")
}
