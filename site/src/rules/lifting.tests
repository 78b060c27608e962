// Whole letters in which the pen is lifted partway through a stroke.
import ./alphabet { Letter }
import ./curves { Curve }
import ./hand { lifted, model }
import ./teacher { Review }
import ./vector { Vector }
import ./dots

fn judged(letter: Letter, marks: [Curve]) -> Review {
  teacher.judge(letter, hand.on_sheet(marks, 500), 500)
}

// Each piece is put on whole hundredths of a dot, so that the test can tell its size exactly.
fn lifted_at(twentieth: Int, marks: [Curve], stroke: Int) -> List<Curve> {
  hand.bent(lifted(marks, stroke, F64(twentieth) / 20.0), (x, y) => (x.round_to(2), y.round_to(2)))
}

fn is_dot_sized(piece: Curve) -> Bool {
  max(curves.bounds(piece).width(), curves.bounds(piece).height()) < 1.105
}

test "the pen may be lifted anywhere, unless it leaves a piece as small as a dot" {
  set_time_limit(120s)
  letter = each(Letter.all)
  stroke = each(0..letter.shape.strokes.size)
  for twentieth in 1..20 {
    marks = lifted_at(twentieth, model(letter), stroke)
    found = judged(letter, marks)
    if marks[stroke..stroke + 2].any(is_dot_sized) {
      expect found.verdict() == :again
      expect found.dot_fault == :short_piece(marks.count(is_dot_sized))
    } else {
      expect found.verdict() == :excellent
    }
  }
}

test "an unsteady hand may lift the pen too, and put it back a little off" {
  set_time_limit(120s)
  letter = each(Letter.all)
  (phase, across, down) = each((0.0, 0.2, 0.0), (1.0, 0.0, 0.2), (2.0, -0.2, 0.0), (3.0, 0.0, -0.2))
  for twentieth in 1..20 by 2 {
    var marks = lifted_at(twentieth, hand.shaky(model(letter), phase), 0)
    if marks[..2].any(is_dot_sized) { continue }
    marks[1].insert(0, marks[1][0] + Vector { x: across, y: down })
    expect judged(letter, marks).verdict() != :again
  }
}

test "a short piece can't stand in for a dot that's missing" {
  set_time_limit(120s)
  letter = each(Letter.all.filter(dotted => dots.dotting(dotted).count > 0))
  missing_one = letter.shape.curves() + hand.model_dots(letter)[1..]
  for twentieth in 1..20 {
    expect judged(letter, lifted_at(twentieth, missing_one, 0)).verdict() == :again
  }
}

test "a tap on either end of a stroke is an extra dot" {
  letter = each(Letter.all)
  stroke = model(letter)[0]
  tap: Curve = [stroke[each(0, stroke.size - 1)]]
  expect judged(letter, model(letter) + [tap]).verdict() == :again
  expect judged(letter, [tap] + model(letter)).verdict() == :again
}
