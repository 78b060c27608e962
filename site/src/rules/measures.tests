import ./naskh
import ./hand { through }

fn as_alif(points: [(F64, F64)]) -> MatchedPart {
  MatchedPart { model: naskh.alif.parts()[0], written: through(points) }
}

test "a stem's height and lean are read to the nearest quarter of a dot" {
  stem = as_alif([(1.0, -6.3), (0.0, 0.3)])
  read = measure(stem.model, stem.written).map(it => (it.gauge, it.wanted, it.found, it.error()))
  expect read == [(:height, 20, 26, 6), (:lean, 1, -4, 5)]
}

test "a floating letter is measured from its lowest point" {
  gap = baseline_gap(as_alif([(2.0, -6.5), (3.0, -1.5)]))
  expect gap == Gap { from: Vector { x: 3.0, y: -1.5 }, to: Vector { x: 3.0, y: 0.0 } }
}

test "a bent stem is far from the model, and one that's only moved is not" {
  expect widest_gap(as_alif([(0.0, -5.0), (2.0, -2.5), (0.0, 0.0)])).error() == 4
  expect widest_gap(as_alif([(9.0, -3.0), (9.25, 2.0)])).error() == 0
}

expect swings([0.0, 0.5, 0.3, 2.0], 1.0) == 1
expect swings([0.0, 1.5, 3.0, 1.9, 2.2, 1.0, 2.0], 1.0) == 3
