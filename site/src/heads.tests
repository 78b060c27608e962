// What the page says when medial ghayn is written for medial fāʾ, or the other way round.
import test_tabs { BrowserTab, open_tab }
import ./rules/forms { Glyph }
import ./rules/hand
import ./student { choose, hand_in, tallies, verdict, write_over }

with test_tabs

const ghayn = Glyph { letter: :ghayn, form: :medial }
const fa = Glyph { letter: :fa, form: :medial }

// The model of `written` at a share of its width, where `asked` is wanted From memory.
fn recalled(asked: Glyph, written: Glyph, width: F64) -> BrowserTab {
  tab = open_tab("/")
  choose(tab, asked)
  tab.click("From memory")
  middle = written.shape().bounds().center().x
  write_over(
    tab,
    written,
    hand.bent(hand.model(written), (x, y) => (middle + (x - middle) * width, y)),
  )
  tab
}

test "a narrow ghayn isn't a fa, and earns nothing" {
  set_time_limit(120s)
  tab = recalled(fa, ghayn, each(0.85, 0.7))
  expect hand_in(tab).first() == "This head reads as Ghayn. Make it a small, round loop."
  expect verdict(tab) == "Not yet" and tallies(tab) == ["0 of 28 from memory", "0 of 72 joined"]
}

test "a wide fa isn't a ghayn" {
  set_time_limit(120s)
  tab = recalled(ghayn, fa, 1.2)
  expect hand_in(tab) == ["This head reads as Fāʾ. Make it a triangle with a flat top."]
  expect verdict(tab) == "Not yet"
}

test "each of those still passes as its own letter, and each model is excellent" {
  set_time_limit(120s)
  (glyph, width, grade) = each(
    (ghayn, 0.85, "Accepted"),
    (fa, 1.2, "Accepted"),
    (ghayn, 1.0, "Excellent"),
    (fa, 1.0, "Excellent"),
  )

  tab = recalled(glyph, glyph, width)
  expect hand_in(tab) == [] and verdict(tab) == grade
  expect tallies(tab) == ["0 of 28 from memory", "1 of 72 joined"]
}
