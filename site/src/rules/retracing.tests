import ./hand { through }
import ./writing

fn along_the_line(places: [F64]) -> Curve { through(places.map(x => (x, 0.0))) }

test "a steady pen that turned back between two samples went beyond them" {
  // At a dot for each sample, it turned at 3.5.
  expect curves.bounds(retraced(along_the_line([0.0, 1.0, 2.0, 3.0, 3.0, 2.0, 1.0, 0.0]))).right
    == 3.4
}

test "a pen that slowed to a stop turned where it was seen to" {
  braking = along_the_line([0.0, 1.0, 2.0, 2.6, 2.9, 3.0, 2.9, 2.6, 2.0, 1.0, 0.0])
  expect curves.bounds(retraced(braking)).right == 3.0
}

test "a pen that was slowing down is taken to have gone on slowing" {
  // It braked evenly, and turned at 3.
  braking = along_the_line([0.0, 0.55, 1.75, 2.55, 2.95, 2.95, 2.55, 1.75, 0.55, 0.0])
  expect (curves.bounds(retraced(braking)).right - 3.0).abs() < 0.05
}

test "the points that are added between samples of a circle are on it" {
  way_round = each(1.0, -1.0)
  samples = through(List.filled_by(9, i => {
    (2.0 * (F64(i) / 2.0).cos(), 2.0 * way_round * (F64(i) / 2.0).sin())
  }))

  path = retraced(samples)
  expect path.count(point => not samples.has(point)) >= 6
  expect path.all(point => (point.length() - 2.0).abs() < 0.01)
}

test "straight runs stay straight, whether they're long or a slow pen's" {
  ruled = through([(0.0, 0.0), (0.0, 2.0), (2.0, 2.0), (2.0, 1.0), (0.0, 1.0), (0.0, 0.0)])
  crawled = through([(0.0, 0.0), (0.1, 0.1), (0.2, 0.2), (1.6, 0.2), (1.7, 0.1), (1.8, 0.0)])
  samples = each(ruled, crawled)
  expect curves.length(retraced(samples)) == curves.length(samples)
}

test "the ends stay, and nothing is added far from the samples" (steps: List<(i8, i8)>) {
  var samples: Curve = [Vector {}]
  for (x, y) in steps {
    samples.push(samples[samples.size - 1] + Vector { x: F64(x), y: F64(y) } / 100.0)
  }

  path = retraced(samples)
  expect path[0] == samples[0] and path.last() == samples.last()
  expect path.all(point => samples.any(sample => sample.distance(point) <= 1.0))
}

// A mouse goes a pixel at a time, in straight runs. Here a pixel is a twenty-fifth of a dot.
test "a slow pen is measured just where it went, whatever it writes" (runs: List<(u8, u8)>) {
  ways = [(1, 0), (1, 1), (0, 1), (-1, 1), (-1, 0), (-1, -1), (0, -1), (1, -1)]
  var went: Curve = [Vector {}], x = 0, y = 0
  for (way, pixels) in runs {
    for _ in 0..=Int(pixels) % 40 {
      (x, y) = (x + ways[way % 8].0, y + ways[way % 8].1)
      went.push(Vector { x: F64(x), y: F64(y) } / 25.0)
    }
  }

  path = retraced(curves.from_line(writing.in_dots(hand.on_sheet([went], 250)[0], 250)))
  expect path.all(point => went.any(place => place.distance(point) < 0.01))

  (found, ink) = (curves.bounds(path), curves.bounds(went))
  expect ink.width() - found.width() <= 0.2 and ink.height() - found.height() <= 0.2
}

test "a stride between a hook and a sharp turn isn't bowed out" {
  samples = through([(0.0, 0.0), (0.1, 0.0), (-0.72, -1.27), (-0.69, -0.51)])
  expect retraced(samples).all(point => samples.has(point))
}

// The pen makes one stride along the baseline, and turns by some degrees at each end of it.
test "whatever the turns at its ends, a stride is bowed by at most a quarter of its length" {
  (length, before, after) = (each(0.4, 1.0, 1.55), each(0.12, 0.5, 1.5), each(0.12, 0.5, 1.5))
  for first in -170..=170 by 20 {
    for second in -170..=170 by 20 {
      (arriving, leaving) = (F64(first).to_radians(), F64(second).to_radians())
      samples = through([
        (-before * arriving.cos(), before * arriving.sin()),
        (0.0, 0.0),
        (length, 0.0),
        (length + after * leaving.cos(), after * leaving.sin()),
      ])

      expect retraced(samples).all(point => samples.has(point) or point.y.abs() <= length / 4.0)
    }
  }
}
