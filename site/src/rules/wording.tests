import ./curves { Curve }
import ./forms { alone }
import ./hand { bent, model, taps, through }
import ./judging { judged }

expect [0, 1, 4, 14, 23, -2].map(figure) == ["0", "¼", "1", "3½", "5¾", "−½"]
expect [3, 4, 5].map(length) == ["¾ of a dot", "1 dot", "1¼ dots"]

fn with_topics(glyph: Glyph, marks: [Curve]) -> List<Text> {
  notes(glyph, judged(glyph, marks)).map(note => "{note.topic}: {note.text}")
}

test "a bowl is measured both ways" {
  expect with_topics(alone(:nun), bent(model(alone(:nun)), (x, y) => (x * 1.5, y)))
    == ["Proportion: The bowl is 5¼ dots wide. Make it 3½."]
  expect with_topics(
    alone(:sin),
    bent(model(alone(:sin)), (x, y) => (x, if y > 0.0 { y * 1.5 } else { y })),
  ) == ["Proportion: The bowl is 4 dots deep. Make it 3."]
}

test "a lean and a seat are corrected in the right direction" {
  expect with_topics(alone(:alif), [through([(0.0, -6.0), (1.25, -1.0)])]) == [
    "Direction: The stem leans: it ends 1 dot too far to the right.",
    "Baseline: The letter sits 1 dot too high.",
  ]
  expect with_topics(alone(:alif), [through([(0.0, -4.25), (-1.25, 0.75)])]) == [
    "Direction: The stem leans: it ends 1½ dots too far to the left.",
    "Baseline: The letter sits ¾ of a dot too low.",
  ]
}

test "each mistake with the dots has its own words" {
  dish = alone(:ba).shape().curves()
  expect with_topics(alone(:ba), dish) == ["Identifying dots: Bāʾ has 1 dot, and you made none."]
  expect with_topics(alone(:dal), model(alone(:dhal)))
    == ["Identifying dots: Dāl has no dots, and you made 1."]
  expect with_topics(alone(:jim), model(alone(:kha)))
    == ["Identifying dots: The dot belongs inside the bowl, clear of its ink."]
  expect with_topics(alone(:ta), dish + taps([(3.0, -2.0), (3.0, -3.0)]))
    == ["Identifying dots: The dots belong side by side, close but not overlapping."]
  expect with_topics(alone(:ba), dish + taps([(5.0, 1.4)]))
    == ["Identifying dots: The dot belongs at the red outline, or within one dot of it."]
}

test "a stroke that's missing is counted" {
  expect with_topics(alone(:tah), model(alone(:tah))[..1])
    == ["Strokes: Ṭāʾ takes 2 strokes, and you made 1."]
}

test "a piece of a stroke that was taken for a dot is explained" {
  note = "Identifying dots: Sīn has no dots, and you made 1."
    + " A piece of a stroke that's as small as a dot counts as one, so keep the pen down there."
  expect with_topics(alone(:sin), hand.lifted(model(alone(:sin)), 0, 0.05)) == [note]
  expect with_topics(alone(:sin), hand.lifted(model(alone(:sin)), 0, 0.95))
    == ["Shape: The bowl strays ¾ of a dot from the model's curve.", note]
  expect with_topics(alone(:shin), hand.lifted(model(alone(:sin)), 0, 0.05))
    == ["Identifying dots: Shīn has 3 dots, and you made 1."]
}

test "the first note names a form that was written by mistake" {
  (medial, initial) = (Glyph { letter: :ba, form: :medial }, Glyph { letter: :ba, form: :initial })
  expect with_topics(initial, model(medial))[0]
    == "Form: This is the medial form of Bāʾ, which isn't the one that you chose."
  expect with_topics(Glyph { letter: :waw, form: :final }, model(alone(:waw))) == [
    "Form: This is the Alone form of Wāw, which isn't the one that you chose.",
    "Join: The right join is missing.",
  ]
}
