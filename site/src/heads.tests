// What the page says when medial ghayn is written for medial fāʾ, or the other way round.
import test_tabs { BrowserTab, css, open_tab }
import ./rules/curves { Curve }
import ./rules/forms { Glyph }
import ./rules/hand
import ./student {
  choose, hand_in, middles, passed_stages, tallies, verdict, write, write_body, write_over,
}

with test_tabs

const ghayn = Glyph { letter: :ghayn, form: :medial }
const fa = Glyph { letter: :fa, form: :medial }

// The marks at a share of their width, about the middle of the glyph's model.
fn at_width(glyph: Glyph, marks: [Curve], width: F64) -> List<Curve> {
  middle = glyph.shape().bounds().center().x
  hand.bent(marks, (x, y) => (middle + (x - middle) * width, y))
}

// The model of `written` at a share of its width, where `asked` is wanted From memory.
fn recalled(asked: Glyph, written: Glyph, width: F64) -> BrowserTab {
  tab = open_tab("/")
  choose(tab, asked)
  tab.click("From memory")
  write_over(tab, written, at_width(written, hand.model(written), width))
  tab
}

test "a narrow ghayn isn't a fa, and earns nothing" {
  set_time_limit(120s)
  tab = recalled(fa, ghayn, each(0.85, 0.7))
  expect hand_in(tab).first() == "This head reads as Ghayn. Make it a small, round loop."
  expect verdict(tab) == "Not yet" and tallies(tab) == ["0 of 28 from memory", "0 of 72 joined"]
}

test "a wide fa isn't a ghayn" {
  set_time_limit(120s)
  tab = recalled(ghayn, fa, 1.2)
  expect hand_in(tab) == ["This head reads as Fāʾ. Make it a triangle with a flat top."]
  expect verdict(tab) == "Not yet"
}

test "each of those still passes as its own letter, and each model is excellent" {
  set_time_limit(120s)
  (glyph, width, grade) = each(
    (ghayn, 0.85, "Accepted"),
    (fa, 1.2, "Accepted"),
    (ghayn, 1.0, "Excellent"),
    (fa, 1.0, "Excellent"),
  )

  tab = recalled(glyph, glyph, width)
  expect hand_in(tab) == [] and verdict(tab) == grade
  expect tallies(tab) == ["0 of 28 from memory", "1 of 72 joined"]
}

test "the head's note comes before the dot's, and each red number is beside its own fault" {
  set_time_limit(120s)
  tab = open_tab("/")
  choose(tab, fa)
  write_over(tab, ghayn, at_width(ghayn, ghayn.shape().curves(), 0.85))
  expect hand_in(tab) == [
    "This head reads as Ghayn. Make it a small, round loop.",
    "Medial Fāʾ has 1 dot, and you made none.",
  ]
  expect tab.texts(css(".red text")) == ["1", "2"]
  expect middles(tab, ".red .label circle") == [(1.9, -1.1), (1.0, -3.6)]
}

test "a fa whose dot was graded with a ghayn's line counts as a Copy, even after a reload" {
  set_time_limit(120s)
  tab = open_tab("/")
  choose(tab, fa)
  tab.click("From memory")
  write(tab, [(0.0, -3.65)])
  write_over(tab, ghayn, at_width(ghayn, ghayn.shape().curves(), 0.85))
  expect hand_in(tab) != [] and verdict(tab) == "Not yet"
  tab.click("Undo")
  write_body(tab, fa)
  tab.reload()
  expect hand_in(tab) == [] and verdict(tab) == "Excellent"
  expect passed_stages(tab) == ["Copy"] and tab.count(css(".as-copy")) == 1
  expect tallies(tab)[1] == "0 of 72 joined"
}
