// What the page says about a form's joins.
import test_tabs { BrowserTab, css, open_tab }
import ./rules/forms { Glyph }
import ./rules/hand
import ./student { choose, hand_in, middles, over_model, traced, verdict, write, write_over }

with test_tabs

test "an initial ba may sit half a dot too high, but its join can't climb any further" {
  set_time_limit(120s)
  glyph = Glyph { letter: :ba, form: :initial }
  tab = traced(glyph, hand.bent(hand.model(glyph), (x, y) => (x, y - 0.5)))
  expect hand_in(tab) == [] and verdict(tab) == "Accepted"
  tab.click("Write it again")
  climbing = hand.with_join(glyph, :left, [(2.0, -0.5)])
  write_over(tab, glyph, hand.bent(climbing, (x, y) => (x, y - 0.5)))
  expect hand_in(tab) == ["The left join ends 1 dot too high."] and verdict(tab) == "Not yet"
  expect middles(tab, ".red .diamond") == [(-1.9, -0.5)]
}

test "a medial sin that stops short of its left join is told so, and shown where it goes" {
  set_time_limit(120s)
  glyph = Glyph { letter: :sin, form: :medial }
  tab = traced(glyph, hand.with_join(glyph, :left, [(0.0, 0.0)]))
  expect hand_in(tab) == ["The left join is missing."] and verdict(tab) == "Not yet"
  expect middles(tab, ".red .diamond") == [(-3.1, 0.0), (-4.1, 0.0)]
  expect middles(tab, ".red-model").map(((x, _)) => x.abs()) == [0.0]
}

// The pen leaves the pale foot at (1, -0.3), and goes on from (1, 0.1) to the baseline at `end`.
fn hha_that_lands_early(is_lifted: Bool, end: F64) -> BrowserTab {
  glyph = Glyph { letter: :hha, form: :initial }
  tab = open_tab("/")
  choose(tab, glyph)
  line = over_model(glyph, glyph.shape().curves()[0])
  on_foot = line.find_last_where(((x, _)) => x > 1.0) else panic("the foot is too short")
  traced_part = line[..=on_foot] + [(1.0, -0.3)]
  rest = [(1.0, 0.1), (end, 0.0)]
  if is_lifted {
    write(tab, traced_part)
    write(tab, rest)
  } else {
    write(tab, traced_part + rest)
  }

  tab
}

test "an initial hha that comes down to the baseline early has a join of two dots" {
  set_time_limit(120s)
  tab = hha_that_lands_early(each(true, false), -3.0)
  expect hand_in(tab) == [] and verdict(tab) == "Excellent"
  expect tab.texts(css("tbody tr")).last() == "left join, length 2 2"
}

test "such a hha is still told when its join is missing or long" {
  set_time_limit(120s)
  (end, note) =
    each((-1.0, "The left join is missing."), (-5.0, "The left join is 4 dots long. Make it 2."))
  tab = hha_that_lands_early(true, end)
  expect hand_in(tab) == [note] and verdict(tab) == "Not yet"
}
