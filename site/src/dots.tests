// Identifying dots that have no ink straight above or below them.
import test_tabs { BrowserTab, open_tab }
import ./rules/forms { Glyph, alone }
import ./student { choose, hand_in, over_model, verdict, write, write_body }

with test_tabs

fn ba_with_a_gap(dot: (F64, F64)) -> BrowserTab {
  tab = open_tab("/")
  tab.click("Bāʾ")
  line = over_model(alone(:ba), alone(:ba).shape().curves()[0])
  write(tab, line.filter(((x, _)) => x > 0.0) + [(0.0, 0.0)])
  write(tab, [(-0.2, 0.0)] + line.filter(((x, _)) => x < -0.2))
  write(tab, [dot])
  tab
}

test "a ba's dot may be under the gap that a lift of the pen left" {
  set_time_limit(120s)
  tab = ba_with_a_gap((-0.1, 1.4))
  expect hand_in(tab) == [] and verdict(tab) == "Excellent"
}

test "a ba's dot can't be over such a gap, or too close under it" {
  set_time_limit(120s)
  tab = ba_with_a_gap((-0.1, each(-1.4, 0.4)))
  expect hand_in(tab) == ["The dot belongs below the dish, clear of its ink."]
  expect verdict(tab) == "Not yet"
}

fn with_dots(glyph: Glyph, dots: [(F64, F64)]) -> BrowserTab {
  tab = open_tab("/")
  choose(tab, glyph)
  write_body(tab, glyph)
  for dot in dots { write(tab, [dot]) }
  tab
}

const initial_ta = Glyph { letter: :ta, form: :initial }
const initial_ya = Glyph { letter: :ya, form: :initial }

test "one dot of a pair may overhang the tooth a little" {
  set_time_limit(120s)
  (glyph, y) = each((initial_ta, -3.3), (initial_ya, 1.4))
  tab = with_dots(glyph, [(2.0, y), (0.95, y)])
  expect hand_in(tab) == [] and verdict(tab) == "Excellent"
}

test "a pair can't overhang by more than half a dot, or on the wrong side" {
  set_time_limit(120s)
  (glyph, right, left, side) =
    each((initial_ta, 2.6, 0.8, "above"), (initial_ya, 2.0, 0.95, "below"))
  tab = with_dots(glyph, [(right, -3.3), (left, -3.3)])
  expect hand_in(tab) == ["The dots belong {side} the tooth, clear of its ink."]
  expect verdict(tab) == "Not yet"
}
