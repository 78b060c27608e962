// The same letter is written at different speeds, and sampled as a browser would sample it.
import ./alphabet { Letter }
import ./curves { Curve }
import ./hand
import ./teacher { Review }

// `pace` gives how many hundredths of a dot the pen travels before each sample. The samples fall on
// whole pixels, of which a dot has 25.
fn sampled(curve: Curve, pace: fn(Int) -> Int) -> Curve {
  path = curves.resampled(curve, (curves.length(curve) * 100.0).to_int_clamped(2))
  var samples: Curve = [path[0]], at = 0
  while at < path.size - 1 {
    at = min(at + pace(samples.size), path.size - 1)
    samples.push(path[at])
  }

  hand.bent([samples], (x, y) => ((x * 25.0).round() / 25.0, (y * 25.0).round() / 25.0))[0]
}

fn judged(letter: Letter, marks: [Curve], pace: fn(Int) -> Int) -> Review {
  teacher.judge(letter, hand.on_sheet(marks.map(mark => sampled(mark, pace)), 300), 300)
}

fn expect_alike(review: Review, steady: Review) {
  expect review.verdict() == steady.verdict()
  expect review.body.measures.size == steady.body.measures.size
  for i, measure in review.body.measures {
    expect (measure.found - steady.body.measures[i].found).abs() <= 1
  }
}

test "crawling, rushing and halting give the same verdict, on a good letter and a bad one" {
  set_time_limit(120s)
  letter = each(Letter.all)
  zoom = each(1.0, 1.4)
  marks = hand.bent(hand.model(letter), (x, y) => (x * zoom, y * zoom))
  steady = judged(letter, marks, _ => 8)
  expect steady.verdict() == if zoom == 1.0 { :excellent } else { :again }
  expect_alike(judged(letter, marks, _ => 1), steady)
  expect_alike(judged(letter, marks, _ => 35), steady)
  expect_alike(
    judged(letter, marks, sample => if sample % 20 < 12 { 0 } else { sample % 30 }),
    steady,
  )
}
