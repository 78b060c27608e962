// What the page says about a letter's identifying dots.
import test_tabs { BrowserTab, css, open_tab }
import ./rules/forms { Glyph, alone }
import ./rules/hand
import ./student { choose, hand_in, over_model, traced, verdict, write, write_body, write_over }

with test_tabs

fn ba_with_a_gap(dot: (F64, F64)) -> BrowserTab {
  tab = open_tab("/")
  tab.click("Bāʾ")
  line = over_model(alone(:ba), alone(:ba).shape().curves()[0])
  write(tab, line.filter(((x, _)) => x > 0.0) + [(0.0, 0.0)])
  write(tab, [(-0.2, 0.0)] + line.filter(((x, _)) => x < -0.2))
  write(tab, [dot])
  tab
}

test "a ba's dot may be under the gap that a lift of the pen left" {
  set_time_limit(120s)
  tab = ba_with_a_gap((-0.1, 1.4))
  expect hand_in(tab) == [] and verdict(tab) == "Excellent"
}

test "a ba's dot can't be over such a gap, or too close under it" {
  set_time_limit(120s)
  tab = ba_with_a_gap((-0.1, each(-1.4, 0.4)))
  expect hand_in(tab) == ["The dot belongs below the dish, clear of its ink."]
  expect verdict(tab) == "Not yet"
}

fn with_dots(glyph: Glyph, dots: [(F64, F64)]) -> BrowserTab {
  tab = open_tab("/")
  choose(tab, glyph)
  write_body(tab, glyph)
  for dot in dots { write(tab, [dot]) }
  tab
}

const initial_ta = Glyph { letter: :ta, form: :initial }
const initial_ya = Glyph { letter: :ya, form: :initial }

test "one dot of a pair may overhang the tooth a little" {
  set_time_limit(120s)
  (glyph, y) = each((initial_ta, -3.3), (initial_ya, 1.4))
  tab = with_dots(glyph, [(2.0, y), (0.95, y)])
  expect hand_in(tab) == [] and verdict(tab) == "Excellent"
}

test "a pair can't overhang by more than half a dot, or on the wrong side" {
  set_time_limit(120s)
  (glyph, right, left, side) =
    each((initial_ta, 2.6, 0.8, "above"), (initial_ya, 2.0, 0.95, "below"))
  tab = with_dots(glyph, [(right, -3.3), (left, -3.3)])
  expect hand_in(tab) == ["The dots belong {side} the tooth, clear of its ink."]
  expect verdict(tab) == "Not yet"
}

test "a ba is refused until its dot is below it" {
  tab = open_tab("/")
  tab.click("Bāʾ")
  expect tab.texts(css(".advice p")).last() == "Tap 1 dot below the dish."
  write_body(tab, alone(:ba))
  expect hand_in(tab) == ["Bāʾ has 1 dot, and you made none."]
  write(tab, [(0.0, -2.0)])
  expect hand_in(tab) == ["The dot belongs below the dish, clear of its ink."]
  tab.click("Undo")
  write(tab, [(0.0, 1.4)])
  expect hand_in(tab) == [] and verdict(tab) == "Excellent"
}

test "medial ba needs its one dot, below" {
  set_time_limit(120s)
  glyph = Glyph { letter: :ba, form: :medial }
  tab = traced(glyph, glyph.shape().curves())
  expect hand_in(tab) == ["Medial Bāʾ has 1 dot, and you made none."] and verdict(tab) == "Not yet"
  write_over(tab, glyph, hand.model_dots(Glyph { letter: :ya, form: :medial }))
  expect hand_in(tab) == ["Medial Bāʾ has 1 dot, and you made 2."] and verdict(tab) == "Not yet"
  for _ in 0..2 { tab.click("Undo") }
  write_over(tab, glyph, hand.model_dots(Glyph { letter: :nun, form: :medial }))
  expect hand_in(tab) == ["The dot belongs below the tooth, clear of its ink."]
  expect verdict(tab) == "Not yet"
  tab.click("Undo")
  write_over(tab, glyph, hand.model_dots(glyph))
  expect hand_in(tab) == [] and verdict(tab) == "Excellent"
  expect tab.texts(css("tbody tr"))
    == ["right join, length 2 2", "tooth, height 1½ 1½", "left join, length 2 2"]
}

test "initial jim has its dot below, and not where kha has it" {
  set_time_limit(120s)
  glyph = Glyph { letter: :jim, form: :initial }
  tab = traced(glyph, glyph.shape().curves() + hand.model_dots(Glyph { ..glyph, letter: :kha }))
  expect hand_in(tab) == ["The dot belongs below the foot, clear of its ink."]
  expect verdict(tab) == "Not yet"
  tab.click("Undo")
  write_over(tab, glyph, hand.model_dots(glyph))
  expect hand_in(tab) == [] and verdict(tab) == "Excellent"
}

const initial_tha = Glyph { letter: :tha, form: :initial }

test "one dot of a triangle may overhang the tooth a little, in large writing and in small" {
  set_time_limit(120s)
  tab = open_tab("/")
  (nib, zoom) = each(("320", 1.0), ("160", 0.5))
  tab.type("Nib width", nib)
  choose(tab, initial_tha)
  line = over_model(initial_tha, initial_tha.shape().curves()[0])
  write(tab, line.map(((x, y)) => (x * zoom, y * zoom)))
  for (x, y) in [(2.0, -3.2), (0.95, -3.2), (1.5, -4.1)] { write(tab, [(x * zoom, y * zoom)]) }
  expect hand_in(tab) == [] and verdict(tab) == "Excellent"
}

test "a triangle can't overhang by more than half a dot" {
  set_time_limit(120s)
  tab = with_dots(initial_tha, [(2.5, -3.2), (1.2, -3.2), (1.8, -4.1)])
  expect hand_in(tab) == ["The dots belong above the tooth, clear of its ink."]
  expect verdict(tab) == "Not yet"
}
