// Works out where the pen went between its samples. Joining a quick pen's samples by straight lines
// cuts its corners and flattens its bowls, so its letter would measure smaller than a slow one's.
// A stride is the way from one sample to the next, and is numbered by the sample that it ends at.
import ./curves { Curve }
import ./vector { Vector }

// A shorter stride than this hides nothing.
const shortest_stride = 0.25

// A longer stride is taken to be a straight run. The teacher has already refused any step of the
// pen's of over 1¼ dots, in pace.stet. So a stride comes near this only where a slip was cut out of
// it, or where a test gives a line by its corners alone.
const longest_stride = 1.6

// A corner is a turn of more than about 75°. This is the cosine of that angle.
const gentlest_corner = 0.25

// A stride whose arc would turn through more radians than this has a corner at each end.
const tightest_arc = 2.0

// A hand rounds a corner a little, and so goes only this share of the way to its tip.
const sharpness = 0.8

pub fn retraced(samples: Curve) -> Curve {
  cornered = curves.steadied(filled_in(samples, i => corner(samples, i)))
  filled_in(cornered, i => bulge(cornered, i))
}

fn filled_in(samples: Curve, point_in_stride: fn(Int) -> Vector?) -> Curve {
  var path: Curve = [samples[0]]
  for i in 1..samples.size {
    if point_in_stride(i) is some(point) { path.push(point) }
    path.push(samples[i])
  }

  path
}

// If the pen turns sharply in a stride that falls short of its pace, it spent the rest going out to
// a corner and back.
fn corner(samples: Curve, i: Int) -> Vector? {
  length = try stride(samples, i)
  pace = try [-1, 1].filter_map(side => pace_beside(samples, i, side)).min()
  if not (length + 0.1 < pace <= longest_stride) { return none }

  (from, to) = (samples[i - 1], samples[i])
  (arriving, leaving) = ((from - samples[i - 2]).direction(), (samples[i + 1] - to).direction())
  if arriving.along(leaving) > gentlest_corner { return none }
  sharp = tip(from, arriving, to, pace).toward(tip(to, -leaving, from, pace), 0.5)
  from.toward(to, 0.5).toward(sharp, sharpness)
}

// The first and last strides say nothing of the pace, since the pen was down for only part of them.
fn stride(samples: Curve, i: Int) -> F64? {
  if 2 <= i <= samples.size - 2 { samples[i - 1].distance(samples[i]) } else { none }
}

// How long the strides on one side suggest that this one was. A pen that was slowing down as it
// neared the turn is taken to have gone on slowing.
fn pace_beside(samples: Curve, i: Int, side: Int) -> F64? {
  near = try stride(samples, i + side)
  far = stride(samples, i + 2 * side) else near
  if far > near { near * near / far } else { near }
}

// Where a pen has to turn, if it sets off in a direction and reaches `to` after going `distance`.
fn tip(from: Vector, direction: Vector, to: Vector, distance: F64) -> Vector {
  gap = to - from
  reach = (distance * distance - gap.length() * gap.length()) / (distance - gap.along(direction))
  from + direction * (reach / 2.0)
}

// The middle of an arc that bends as the path does at the gentler of the stride's two ends, since
// the other may be a corner.
fn bulge(path: Curve, i: Int) -> Vector? {
  chord = path[i] - path[i - 1]
  beside = try [i - 1, i + 1].filter_map(other => stride(path, other)).max()
  if max(chord.length(), beside) > longest_stride { return none }

  // A long stride between short ones is a jump, and its ends say nothing of how it bent.
  if not (shortest_stride < chord.length() <= 2.0 * beside) { return none }
  bend = try [try curvature(path, i - 1), try curvature(path, i)].min_by(each_end => each_end.abs())
  arc = bend * chord.length()
  if arc.abs() > tightest_arc { return none }
  path[i - 1] + chord / 2.0 + Vector { x: chord.y, y: -chord.x } * (arc / 8.0)
}

// How many radians the path turns for each dot that it goes, at one of its inner points.
fn curvature(path: Curve, i: Int) -> F64? {
  if i == 0 or i == path.size - 1 { return none }
  (before, after) = (path[i] - path[i - 1], path[i + 1] - path[i])
  if before.length() == 0.0 or after.length() == 0.0 { return none }
  turn = (before.x * after.y - before.y * after.x).atan2(before.x * after.x + before.y * after.y)
  2.0 * turn / (before.length() + after.length())
}
