// What the page says when the pen slips back over its own ink.
import test_tabs { css, open_tab }
import ./rules/curves { Curve }
import ./rules/forms { Glyph, alone }
import ./rules/hand
import ./student { choose, hand_in, verdict, write, write_over }

with test_tabs

test "an alif passes if the pen slips back as it's lifted, or partway" {
  tab = open_tab("/")
  write(
    tab,
    each(
      [(0.0, -5.0), (0.25, 0.0), (0.25, -0.8)],
      [(0.0, -5.0), (0.2, -2.0), (0.14, -2.9), (0.2, -2.0), (0.25, 0.0)],
    ),
  )
  expect hand_in(tab) == [] and verdict(tab) == "Excellent"
}

// The pen runs 0.9 dots back along the stroke before it's lifted.
fn with_last_slip(stroke: Curve) -> Curve {
  path = hand.tenths(stroke)
  hand.slipped_and_lifted(path, path.size - 1, 9)
}

test "a nun passes if the pen runs 0.9 dots back along the bowl" {
  set_time_limit(120s)
  tab = open_tab("/")
  tab.click("Nūn")
  write_over(tab, alone(:nun), [with_last_slip(alone(:nun).shape().curves()[0])], step: 0.1)
  write_over(tab, alone(:nun), hand.model_dots(alone(:nun)))
  expect hand_in(tab) == [] and verdict(tab) == "Excellent"
}

test "a tah may slip back at the end of each of its two strokes" {
  set_time_limit(120s)
  tab = open_tab("/")
  tab.click("Ṭāʾ")
  write_over(tab, alone(:tah), alone(:tah).shape().curves().map(with_last_slip), step: 0.1)
  expect hand_in(tab) == [] and verdict(tab) == "Excellent"
  expect tab.texts(css("tbody tr"))
    == ["loop, height 2 2", "loop, width 4½ 4½", "stem, height 4 4", "stem, lean ¼ ¼"]
}

test "one step back up an alif is overlooked at 1 dot, a turn at 1.2, and too quick at 1.3" {
  tab = open_tab("/")
  (end, heading, notes) = each(
    (-1.0, "Excellent", List<Text>()),
    (-1.2, "Not yet", ["The stem goes up and down more often than the model's."]),
    (-1.3, "Too quick to read", []),
  )

  stem = List.filled_by(11, i => (0.025 * F64(i), 0.5 * F64(i) - 5.0))
  student.write_seen_at(tab, stem + [(0.25, end)])
  expect hand_in(tab) == notes and (verdict(tab) else tab.texts(css(".notes h2"))[0]) == heading
}

test "an alif with a slip of two dots is refused" {
  tab = open_tab("/")
  write(tab, [(0.0, -5.0), (0.25, 0.0), (0.25, -2.0)])
  expect hand_in(tab) == ["The stem goes up and down more often than the model's."]
  expect verdict(tab) == "Not yet"
}

test "an initial sin with four teeth is refused" {
  set_time_limit(120s)
  tab = open_tab("/")
  choose(tab, Glyph { letter: :sin, form: :initial })
  teeth = [(3.0, -1.7), (3.25, -0.6), (2.6, 0.0), (2.1, -0.9), (1.5, 0.0), (0.9, -0.9), (0.3, 0.0)]
  write(tab, teeth + [(-0.25, -1.4), (-0.6, -0.2), (-1.25, 0.0), (-3.25, 0.0)])
  expect hand_in(tab) == ["The row of teeth goes up and down more often than the model's."]
  expect verdict(tab) == "Not yet"
}
