// Letters whose ink is in the right place, though the pen didn't always go the model's way.
import ./alphabet { Letter }
import ./curves { Curve }
import ./hand { model }
import ./teacher { Review }

fn judged(letter: Letter, marks: [Curve]) -> Review {
  teacher.judge(letter, hand.on_sheet(marks, 300), 300)
}

// The stretch of the first stroke between two distances from its start, in tenths of a dot.
fn stretch(marks: [Curve], from: Int, to: Int) -> Curve { tenths(marks)[from..=to] }

fn tenths(marks: [Curve]) -> Curve {
  curves.resampled(marks[0], (curves.length(marks[0]) * 10.0).to_int_clamped(2))
}

// The pen goes the other way round the loop that the first stroke makes between two places.
fn looped_backward(marks: [Curve], from: Int, to: Int) -> List<Curve> {
  stroke: Curve = tenths(marks)[..from] + stretch(marks, from, to).reversed() + tenths(marks)[to..]
  [stroke] + marks[1..]
}

// The pen goes back from one place to an earlier one without being lifted, and then carries on.
fn gone_over(marks: [Curve], from: Int, to: Int) -> List<Curve> {
  stroke: Curve = tenths(marks)[..to] + stretch(marks, from, to).reversed() + tenths(marks)[from..]
  [stroke] + marks[1..]
}

test "a sad whose loop is written counterclockwise is refused" {
  expect judged(:sad, looped_backward(model(:sad), 0, 79)).verdict() == :again
}

test "a ba whose dish is scrubbed back over for three dots is refused" {
  expect judged(:ba, gone_over(model(:ba), 25, 55)).verdict() == :again
}
