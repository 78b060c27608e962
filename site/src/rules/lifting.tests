// Whole letters in which the pen is lifted partway through a stroke.
import ./alphabet { Letter }
import ./curves { Curve }
import ./hand { lifted, model }
import ./teacher { Review }
import ./vector { Vector }
import ./dots

fn judged(letter: Letter, marks: [Curve]) -> Review {
  teacher.judge(letter, hand.on_sheet(hand.unhurried(marks), 500), 500)
}

// Each piece is put on whole hundredths of a dot, so that the test can tell its size exactly.
fn lifted_at(twentieth: Int, marks: [Curve], stroke: Int) -> List<Curve> {
  hand.bent(lifted(marks, stroke, F64(twentieth) / 20.0), (x, y) => (x.round_to(2), y.round_to(2)))
}

fn is_dot_sized(piece: Curve) -> Bool {
  max(curves.bounds(piece).width(), curves.bounds(piece).height()) < 1.105
}

test "the pen may be lifted anywhere, unless it leaves a piece as small as a dot" {
  set_time_limit(120s)
  letter = each(Letter.all)
  stroke = each(0..letter.shape.strokes.size)
  for twentieth in 1..20 {
    marks = lifted_at(twentieth, model(letter), stroke)
    found = judged(letter, marks)
    if marks[stroke..stroke + 2].any(is_dot_sized) {
      expect found.verdict() == :again
      expect found.dot_fault == :short_piece(marks.count(is_dot_sized))
    } else {
      expect found.verdict() == :excellent
    }
  }
}

test "an unsteady hand may lift the pen too, and put it back a little off" {
  set_time_limit(120s)
  letter = each(Letter.all)
  (phase, across, down) = each((0.0, 0.2, 0.0), (1.0, 0.0, 0.2), (2.0, -0.2, 0.0), (3.0, 0.0, -0.2))
  for twentieth in 1..20 by 2 {
    var marks = lifted_at(twentieth, hand.shaky(model(letter), phase), 0)
    if marks[..2].any(is_dot_sized) { continue }
    marks[1].insert(0, marks[1][0] + Vector { x: across, y: down })
    expect judged(letter, marks).verdict() != :again
  }
}

test "a short piece can't stand in for a dot that's missing" {
  set_time_limit(120s)
  letter = each(Letter.all.filter(dotted => dots.dotting(dotted).count > 0))
  missing_one = letter.shape.curves() + hand.model_dots(letter)[1..]
  for twentieth in 1..20 {
    expect judged(letter, lifted_at(twentieth, missing_one, 0)).verdict() == :again
  }
}

test "a tap on either end of a stroke is an extra dot" {
  letter = each(Letter.all)
  stroke = model(letter)[0]
  tap: Curve = [stroke[each(0, stroke.size - 1)]]
  expect judged(letter, model(letter) + [tap]).verdict() == :again
  expect judged(letter, [tap] + model(letter)).verdict() == :again
}

test "a dash beside the end of a stroke isn't taken for more of it" {
  (letter, dash) =
    each((Letter.ra, [(0.0, 1.4), (1.3, 1.5)]), (Letter.hha, [(4.9, 2.5), (3.4, 2.9)]))
  expect judged(letter, model(letter) + [hand.through(dash)]).body.faults
    == [:mismatch(:stroke_count(2))]
}

fn turned(direction: Vector, degrees: Int) -> Vector {
  (sine, cosine) = (F64(degrees).to_radians().sin(), F64(degrees).to_radians().cos())
  direction * cosine + Vector { x: -direction.y, y: direction.x } * sine
}

// Dashes that start at or near the end of a stroke, and go any way but onward.
fn dashes_after(stroke: Curve) -> List<Curve> {
  onward = curves.heading(stroke, stroke.size - 1)
  var dashes = List<Curve>()
  for offset in [0, 90, 180, 270].map(degrees => turned(onward, degrees) * 0.5) + [Vector {}] {
    start = stroke[stroke.size - 1] + offset
    for degrees in 90..=270 by 45 { dashes.push([start, start + turned(onward, degrees) * 1.3]) }
  }

  dashes
}

test "a dash across or back along either end of a stroke is never accepted" {
  set_time_limit(120s)
  letter = each(Letter.all)
  stroke = each(0..letter.shape.strokes.size)
  marks = model(letter)
  for dash in dashes_after(marks[stroke]) {
    expect judged(letter, marks[..=stroke] + [dash] + marks[stroke + 1..]).verdict() == :again
  }

  for dash in dashes_after(marks[stroke].reversed()) {
    expect judged(letter, marks[..stroke] + [dash.reversed()] + marks[stroke..]).verdict() == :again
  }
}

test "a dash across the place where the pen was lifted is counted" {
  pieces = lifted(model(:alif), 0, 0.5)
  dash = hand.through([(-0.36, -2.5), (0.77, -2.5)])
  expect judged(:alif, [pieces[0], dash, pieces[1]]).body.faults == [:mismatch(:stroke_count(2))]
}

test "the pen may be lifted after each part, even where the next one turns back" {
  letter = each(Letter.all)
  pieces: List<Curve> = letter.shape.parts().map(part => part.curve)
  expect judged(letter, pieces + hand.model_dots(letter)).verdict() == :excellent
}

test "a stroke that's written backward in two pieces has that fault and no other" {
  backward: List<Curve> = [model(:lam)[0].reversed()]
  expect judged(:lam, lifted(backward, 0, 0.4)).body.faults is [:backward("stem", _)]
}
