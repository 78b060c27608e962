// The forms in My alphabet, and what was saved before there were any.
import test_tabs { BrowserTab, css, open_tab }
import ./rules/alphabet { Letter }
import ./rules/forms { Glyph }
import ./rules/hand
import ./student { choose, hand_in, kept, open_exercise, tallies, write_over }

with test_tabs

// The page saved these for an Excellent nūn From memory, when it taught only Alone.
const old_progress = `{"passes":[[["nun","recall"],"excellent"]]}`

const old_album = `{"samples":[["nun",{"written":{"lines":[[{"x":135,"y":-150},{"x":164,"y":-75},`
  + `{"x":175,"y":0},{"x":139,"y":89},{"x":64,"y":139},{"x":-25,"y":150},{"x":-120,"y":129},`
  + `{"x":-170,"y":70},{"x":-170,"y":-10},{"x":-145,"y":-89},{"x":-145,"y":-89}]],`
  + `"dots":[{"x":-10,"y":-170}]},"angle":60,"stage":"recall","verdict":"excellent"}]]}`

fn shows_the_old_nun(tab: BrowserTab) -> Bool {
  tab.attribute(css(".cell:first-of-type .own .line"), "d")?.starts_with("M1.53 -1.81") == true
}

fn pass(tab: BrowserTab, glyph: Glyph) {
  choose(tab, glyph)
  write_over(tab, glyph, hand.model(glyph))
  expect hand_in(tab) == []
}

test "a nun that was saved before is kept as Alone, beside a medial one, until both are erased" {
  set_time_limit(120s)
  tab = open_tab("/")
  tab.store(:local, "progress", old_progress)
  tab.store(:local, "album", old_album)
  tab.reload()
  expect tallies(tab) == ["1 of 28 from memory", "0 of 72 joined"]
  tab.click("My alphabet")
  expect kept(tab) == ["Nūn", "Alone From memory"] and shows_the_old_nun(tab)
  tab.click("Close")

  pass(tab, Glyph { letter: :nun, form: :medial })
  tab.reload()
  expect tallies(tab) == ["1 of 28 from memory", "0 of 72 joined"]
  tab.click("My alphabet")
  expect kept(tab) == ["Nūn", "Alone From memory", "Medial Trace"] and shows_the_old_nun(tab)
  expect tab.bounding_boxes(css(".own")) is [first, second]
    and first.y == second.y
    and first.x > second.x

  tab.click("Erase my progress")
  tab.click("Erase")
  expect kept(tab) == []
  tab.reload()
  choose(tab, Glyph { letter: :nun, form: :medial })
  expect tallies(tab)[0] == "0 of 28 from memory"
  expect tab.count(css(".pip.accepted, .pip.excellent")) == 0
}

test "a student with all 28 letters opens on final alif" {
  tab = open_tab("/")
  passes = Letter.all.map(letter => "[[\"{letter.name}\",\"recall\"],\"accepted\"]")
  tab.store(:local, "progress", `{"passes":[` + passes.join(",") + "]}")
  tab.reload()
  expect open_exercise(tab) == ["Alif", "Final", "Trace"]
  expect tallies(tab) == ["28 of 28 from memory", "0 of 72 joined"]
}

test "two tabs that pass two forms of a letter at once keep both" {
  set_time_limit(120s)
  (first, second) = (open_tab("/"), open_tab("/"))
  glyph = Glyph { letter: :lam, form: :initial }
  choose(second, glyph)
  write_over(second, glyph, hand.model(glyph))
  pass(first, Glyph { letter: :lam, form: :medial })
  _ = hand_in(second)
  first.click("My alphabet")
  expect kept(first) == ["Lām", "Initial Trace", "Medial Trace"]
}

test "each letter's forms are labeled and in one row, on a phone and on paper" {
  set_time_limit(120s)
  tab = open_tab("/")
  (width, is_printing) = each((390, false), (700, true))
  tab.resize(width, 800)
  tab.click("My alphabet")
  tab.set_printing(is_printing)
  expect tab.texts(css(".album h3, .cell"))[..8]
    == ["Alif", "Alone", "Final", "Bāʾ", "Alone", "Initial", "Medial", "Final"]
  cells = tab.bounding_boxes(css(".cell"))
  expect cells.size == 100
    and cells.all(cell => cell.x >= 0.0 and cell.x + cell.width <= F64(width))
  for i, glyph in forms.all {
    if glyph.form != :alone {
      expect cells[i].y == cells[i - 1].y and cells[i].x < cells[i - 1].x
    }
  }
}

test "a form in my alphabet opens when it's pressed, and its letter's models stay covered there" {
  set_time_limit(120s)
  tab = open_tab("/")
  medial = "[aria-label='The forms of Hāʾ'] .cell:nth-of-type(3)"
  tab.click("My alphabet")
  expect tab.is_visible(css("{medial} .waiting"))
  tab.click(css(medial))
  expect open_exercise(tab) == ["Hāʾ", "Medial", "Trace"]
  tab.click("Final")
  tab.click("From memory")
  tab.click("My alphabet")
  expect not tab.is_visible(css("{medial} .waiting"))
}
