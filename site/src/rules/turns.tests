// Letters in which a turn of the model has been smoothed away.
import ./alphabet { Letter }
import ./curves { Curve }
import ./hand { through }
import ./teacher { Review }

fn judged(letter: Letter, marks: [Curve]) -> Review {
  teacher.judge(letter, hand.on_sheet(marks, 300), 300)
}

const bowl = [(3.5, 0.5), (2.8, 1.7), (1.5, 2.0), (0.3, 1.7), (0.0, 0.8), (0.3, -0.4)]

test "a sin with a flat line in place of its teeth is refused" {
  flat = through([(6.5, -1.05), (6.6, -0.5), (3.3, -0.5)] + bowl)
  expect judged(:sin, [flat]).verdict() == :again
}
