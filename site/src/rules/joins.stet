// Finds where a stroke's joins meet the letter. Nothing marks that place on a straight line, so
// laying the model over the ink would pass a join's error on to the letter, and would find a join
// where there's none. So the ink is followed inward from the join's free end, to find these:
//
// - The run is the ink that goes along the line, from the free end until it leaves the line.
// - The edge is where the rest of the ink comes nearest to the free end. That's at the end of the
//   run, unless a loop or a brow reaches back over it.
// - The root is where the join meets the letter. It's as far from the edge as it is in the model.
//
// Every length here is in dots, and `steps_in` turns one into a number of points.
import ./curves { Curve }
import ./shapes { Join, Part }
import ./slips
import ./vector { Vector }

// Ink that climbs or falls at more than about 45° has left the line. This is that angle's sine.
const steepest_run = 0.7

// The slope at a point is taken over this much of the ink on each side of it.
const slope_span = 0.3

// A run that's shorter than this may be only the end of a join that curls up or down.
const shortest_sure_run = 1.5

// The model's edge is looked for this far above or below its run, which leaves out the tail of a
// bowl. The student's may be a little further off than the model's turns out to be.
const highest_edge = 3.0
const edge_slack = 0.75

// A lift of the pen, or a hand that corrects itself, may leave a jog in the line, which is steep
// but is soon over.
const longest_jog = 0.6

// If a run ends in what looks like a jog, the letter may start there or beyond it. Either way, its
// edge may be further from the run by as much as the jog is high. A jog is passed over by taking
// the slope over as much again of the run behind it.
table RunRule | span_behind: F64         | slack: F64 {
  plain       | slope_span               | edge_slack
  stop_at_jog | slope_span               | edge_slack + longest_jog
  pass_jog    | slope_span + longest_jog | edge_slack + longest_jog
}

// A stroke that's been turned to start at the join's free end, with x growing toward the letter,
// and the rule for where its run ends.
data Approach { points: [Vector], rule: RunRule }

// What the model says of its edge: how far it is `inward` of the root, and how far `off_run`, above
// or below the run's end.
data EdgePlace { inward: F64, off_run: F64 }

// The first and last points of the letter itself, in ink that's sampled at even steps. Where that's
// in doubt, there's a pair for each way to read it. A join that's missing is left with no length.
pub fn letter_spans(parts: [Part], written: Curve) -> List<(Int, Int)> {
  last = written.size - 1
  ends = roots(parts, written, :left).map(root => last - root)
  roots(parts, written, :right).flat_map(start => ends.map(end => (start, max(start, end))))
}

// Each point that may be the root of the join on one side, counting from its free end.
fn roots(parts: [Part], written: Curve, side: Join) -> List<Int> {
  join = parts.first_where(part => part.join == side) else return [0]
  model = inward(curves.resampled(shapes.whole_curve(parts), written.size), side)
  model_root = curves.bounds(inward(join.curve, side)).right
  ink = inward(written, side)

  var found = List<Int>()
  for rule in rules_for(ink) {
    place = Approach { points: model, rule }.edge_place(model_root)
    for root in Approach { points: ink, rule }.roots(place) {
      if not found.has(root) { found.push(root) }
    }
  }

  found
}

fn inward(stroke: Curve, side: Join) -> Curve {
  match side {
    :right => stroke.map(point => Vector { x: -point.x, y: point.y })
    :left => stroke.reversed()
  }
}

fn rules_for(ink: Curve) -> List<RunRule> {
  may_jog = Approach { points: ink, rule: :plain }.run_ends().any(end => levels_out(ink, end))
  if may_jog { [:stop_at_jog, :pass_jog] } else { [:plain] }
}

// Whether the ink soon goes on along the line again, after it turns steep at the end of a run.
fn levels_out(ink: Curve, end: Int) -> Bool {
  var has_turned = false
  for i in end + 1..min(end + steps_in(2.0 * longest_jog), ink.size) {
    heading = (ink[i] - ink[i - 1]).direction()
    if has_turned and heading.x > steepest_run { return true }
    has_turned = has_turned or heading.y.abs() > steepest_run
  }

  false
}

// This is asked of the model, whose root is known.
fn Approach.edge_place(self, root_x: F64) -> EdgePlace {
  end = @run_end(0)
  edge = @edge(end, highest_edge)
  EdgePlace { inward: edge.x - root_x, off_run: (edge.y - @points[end].y).abs() }
}

// This is asked of the student's ink. There's a root for each place where its run may end.
fn Approach.roots(self, in_model: EdgePlace) -> List<Int> {
  @run_ends().map(end => {
    root_x = @edge(end, in_model.off_run + @rule.slack).x - in_model.inward
    nearest = List.filled_by(end + 1, i => i).min_by(i => (@points[i].x - root_x).abs())
    nearest else panic("a run is empty")
  })
}

// After a short run, the next stretch along the line may be the real one.
fn Approach.run_ends(self) -> List<Int> {
  first = @run_end(0)
  if @points[first].x - @points[0].x >= shortest_sure_run { return [first] }
  for i in first + 1..@points.size {
    if not @is_steep(i) and curves.heading(@points, i).x > 0.0 { return [first, @run_end(i)] }
  }

  [first]
}

// The furthest point that the ink gets to before it leaves the line, or goes back along it.
fn Approach.run_end(self, from: Int) -> Int {
  var furthest = from
  for i in from..@points.size {
    if @points[i].x > @points[furthest].x { furthest = i }
    if @is_steep(i) or @points[furthest].x - @points[i].x > slips.longest_in_a_join { break }
  }

  furthest
}

fn Approach.is_steep(self, at: Int) -> Bool {
  first = max(at - steps_in(@rule.span_behind), 0)
  last = min(at + steps_in(slope_span), @points.size - 1)
  (@points[last].y - @points[first].y).abs() > steepest_run * curves.length(@points[first..=last])
}

// Only ink that's within `band` above or below the run's end can be the edge.
fn Approach.edge(self, run_end: Int, band: F64) -> Vector {
  level = @points[run_end..].filter(point => (point.y - @points[run_end].y).abs() <= band)
  level.min_by(point => point.x) else panic("a run has no end")
}

fn steps_in(length: F64) -> Int { (length / curves.even_step).round().to_int_clamped() }
