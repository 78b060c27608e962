// The same letter is written at different speeds, and sampled as a browser would sample it.
import ./curves { Curve }
import ./forms { Glyph, alone }
import ./hand
import ./judging { judged_as_seen }
import ./measures { Quarters }
import ./teacher { Review }

// These are a hair further apart than `hand.evenly` would put them. A quick pen's verdict can turn
// on just where a sample falls, and the tests here are about these very samples.
fn hundredths(curve: Curve) -> Curve {
  curves.resampled(curve, (curves.length(curve) * 100.0).to_int_clamped(2))
}

// `pace` gives how many hundredths of a dot the pen travels before each sample. The samples fall on
// whole pixels, of which a dot has 25.
fn sampled(curve: Curve, pace: fn(Int) -> Int) -> Curve {
  path = hundredths(curve)
  var samples: Curve = [path[0]], at = 0
  while at < path.size - 1 {
    at = min(at + pace(samples.size), path.size - 1)
    samples.push(path[at])
  }

  on_pixels(samples)
}

fn on_pixels(samples: Curve) -> Curve {
  hand.bent([samples], (x, y) => ((x * 25.0).round() / 25.0, (y * 25.0).round() / 25.0))[0]
}

fn judged_at_pace(glyph: Glyph, marks: [Curve], pace: fn(Int) -> Int) -> Review {
  judged_as_seen(glyph, marks.map(mark => sampled(mark, pace)))
}

fn expect_alike(review: Review, steady: Review) {
  expect review.verdict() == steady.verdict()
  expect review.body.measures.size == steady.body.measures.size
  for i, measure in review.body.measures {
    expect (measure.found - steady.body.measures[i].found).abs() <= 1
  }
}

test "crawling, rushing and halting give the same verdict, on a good letter and a bad one" {
  set_time_limit(120s)
  glyph = each(forms.all)
  zoom = each(1.0, 1.4)
  marks = hand.zoomed(hand.model(glyph), zoom)
  steady = judged_at_pace(glyph, marks, _ => 8)
  expect steady.verdict() == if zoom == 1.0 { :excellent } else { :again }
  expect_alike(judged_at_pace(glyph, marks, _ => 1), steady)
  expect_alike(judged_at_pace(glyph, marks, _ => 35), steady)
  expect_alike(
    judged_at_pace(glyph, marks, sample => if sample % 20 < 12 { 0 } else { sample % 30 }),
    steady,
  )
}

// A pen that never slows, even for a corner. Where its samples fall depends on when the first one
// came, so there are eight tries.
fn rushed(glyph: Glyph, marks: [Curve], pace: Int) -> List<Review> {
  List.filled_by(8, phase => {
    judged_at_pace(glyph, marks, sample => if sample == 1 { pace * (phase + 1) / 8 } else { pace })
  })
}

// A hand that reaches a dot for each sample where the line is straight, and brakes for each bend.
fn sampled_with_braking(curve: Curve, phase: F64) -> Curve {
  path = hundredths(curve)
  last = path.size - 1
  var speeds = List.filled_by(path.size, i => {
    turn = curves.heading(path, max(i - 3, 0)).distance(curves.heading(path, min(i + 3, last)))
    if i == 0 or i == last { 0.1 } else { min(1.0, 0.8 / (turn / 0.06 + 0.001).pow(0.4)) }
  })

  for i in 1..=last { speeds[i] = min(speeds[i], speeds[i - 1].hypot(0.1)) }
  for i in reverse 0..last { speeds[i] = min(speeds[i], speeds[i + 1].hypot(0.1)) }
  var samples: Curve = [path[0]], time = phase
  for i in 1..=last {
    time += 0.01 / speeds[i]
    if time >= F64(samples.size) or i == last { samples.push(path[i]) }
  }

  on_pixels(samples)
}

fn braked(glyph: Glyph, marks: [Curve]) -> List<Review> {
  List.filled_by(8, phase => {
    judged_as_seen(glyph, marks.map(mark => sampled_with_braking(mark, F64(phase) / 8.0)))
  })
}

test "each model is excellent in eight tries at each of five paces, up to a dot a sample" {
  set_time_limit(120s)
  glyph = each(forms.all)
  marks = hand.model(glyph)
  slow = judged_at_pace(glyph, marks, _ => 8)
  expect slow.verdict() == :excellent
  tries = [50, 70, 85, 100].flat_map(pace => rushed(glyph, marks, pace)) + braked(glyph, marks)
  for quick in tries { expect_alike(quick, slow) }
}

// A pause leaves no trace, so nothing shows that the pen went out to the tooth's tip and back.
test "a sin loses one grade if the samples on both sides of a corner fall on the same pixel" {
  marks = hand.model(alone(:sin))
  samples = sampled(marks[0], sample => if sample == 1 { 70 } else { 80 })
  expect List.filled_by(samples.size - 1, i => samples[i] == samples[i + 1]).has(true)
  expect judged_as_seen(alone(:sin), [samples]).verdict() == :accepted
}

test "a jim whose brow is a little short is accepted, though its corner falls between samples" {
  marks = hand.zoomed(hand.model(alone(:jim)), 0.96)
  slow = judged_at_pace(alone(:jim), marks, _ => 8)
  expect slow.verdict() == :excellent and slow.body.measures[0].found == 15
  for quick in rushed(alone(:jim), marks, 100) {
    expect quick.verdict() != :again and quick.body.measures[0].found >= 14
  }
}

// Any difference at all can tip a letter that's on the edge of a grade, so these limit its size.
fn expect_close(tries: [Review], slow: Review, allowed: Quarters) {
  for quick in tries {
    expect (Int(quick.verdict()) - Int(slow.verdict())).abs() <= 1
    expect quick.body.measures.size == slow.body.measures.size
    for i, measure in quick.body.measures {
      expect (measure.found - slow.body.measures[i].found).abs() <= allowed
    }
  }
}

test "at 0.7 or 1 dot a sample, these resized and unsteady models move by one grade at most" {
  set_time_limit(120s)
  glyph = each(forms.all)
  resized = [0.86, 0.9, 0.93, 0.96, 1.04, 1.07, 1.1, 1.14].map(zoom => {
    hand.zoomed(hand.model(glyph), zoom)
  })

  for marks in resized + [0.0, 1.0].map(phase => hand.shaky(hand.model(glyph), phase)) {
    slow = judged_at_pace(glyph, marks, _ => 8)
    expect_close(rushed(glyph, marks, 70), slow, 1)
    expect_close(rushed(glyph, marks, 100) + braked(glyph, marks), slow, 2)
  }
}

fn total_size(review: Review) -> Quarters {
  review.body.measures.filter(measure => measure.gauge != :lean).sum(measure => measure.found)
}

test "a quick alphabet measures the same as a slow one, to one part in fifty" {
  set_time_limit(120s)
  var slow = 0, steady = 0, braking = 0
  for glyph in each(forms.standing_alone, forms.joined) {
    marks = hand.shaky(hand.model(glyph), 2.0)
    slow += rushed(glyph, marks, 8).sum(total_size)
    steady += rushed(glyph, marks, 100).sum(total_size)
    braking += braked(glyph, marks).sum(total_size)
  }

  expect (steady - slow).abs() * 50 <= slow and (braking - slow).abs() * 50 <= slow
}

test "a hha whose brow runs level into its corner is no wider than its ink, however slow" {
  brow = hand.through([(0.2, -1.4), (0.9, -1.9), (2.9, -1.56), (4.4, -1.56)])
  turn = hand.through([(4.4, -1.52), (3.0, -1.52), (1.5, -0.5), (0.3, 0.6)])
  bowl = hand.through([(0.0, 1.7), (0.7, 3.1), (2.5, 3.5), (4.0, 3.3), (5.0, 2.9)])
  stroke: Curve = brow + turn + bowl
  pace = each(1, 4, 8, 30, 60)
  found = judged_at_pace(alone(:hha), [stroke], _ => pace)

  // The ink is 4.2 dots wide, and measuring in steps of a tenth takes a little off its corner.
  expect 4.0 <= curves.bounds(found.body.measures[0].curve).width() <= 4.2
  expect found.verdict() == :excellent
}

test "each model passes eight tries at 1.2 dots a sample, and is too quick to read at 1.35 or 2" {
  set_time_limit(120s)
  glyph = each(forms.all)
  marks = hand.model(glyph)
  for quick in rushed(glyph, marks, 120) { expect quick.verdict() != :again }
  for pace in [135, 200] {
    expect judged_at_pace(glyph, marks, _ => pace) fails teacher.TooQuick(_)
  }
}
