// Which tries My alphabet keeps, and how it shows them.
import test_tabs { BrowserTab, css, open_tab }
import ./rules/forms { Glyph }
import ./student { choose, hand_in, hand_in_alif, kept, open_exercise, pass, tallies, write }

with test_tabs

// The page saved these for an Excellent nūn From memory, when it taught only Alone.
const old_progress = `{"passes":[[["nun","recall"],"excellent"]]}`

const old_album = `{"samples":[["nun",{"written":{"lines":[[{"x":135,"y":-150},{"x":164,"y":-75},`
  + `{"x":175,"y":0},{"x":139,"y":89},{"x":64,"y":139},{"x":-25,"y":150},{"x":-120,"y":129},`
  + `{"x":-170,"y":70},{"x":-170,"y":-10},{"x":-145,"y":-89},{"x":-145,"y":-89}]],`
  + `"dots":[{"x":-10,"y":-170}]},"angle":60,"stage":"recall","verdict":"excellent"}]]}`

fn shows_the_old_nun(tab: BrowserTab) -> Bool {
  tab.attribute(css(".cell:first-of-type .own .line"), "d")?.starts_with("M1.53 -1.81") == true
}

test "a nun that was saved before is kept as Alone, beside a medial one, until both are erased" {
  set_time_limit(120s)
  tab = open_tab("/")
  tab.store(:local, "progress", old_progress)
  tab.store(:local, "album", old_album)
  tab.reload()
  expect tallies(tab) == ["1 of 28 from memory", "0 of 72 joined"]
  tab.click("My alphabet")
  expect kept(tab) == ["Nūn", "Alone From memory"] and shows_the_old_nun(tab)
  tab.click("Close")

  pass(tab, Glyph { letter: :nun, form: :medial })
  tab.reload()
  expect tallies(tab) == ["1 of 28 from memory", "0 of 72 joined"]
  tab.click("My alphabet")
  expect kept(tab) == ["Nūn", "Alone From memory", "Medial Trace"] and shows_the_old_nun(tab)
  expect tab.bounding_boxes(css(".own")) is [first, second]
    and first.y == second.y
    and first.x > second.x

  tab.click("Erase my progress")
  tab.click("Erase")
  expect kept(tab) == []
  tab.reload()
  choose(tab, Glyph { letter: :nun, form: :medial })
  expect tallies(tab)[0] == "0 of 28 from memory"
  expect tab.count(css(".pip.accepted, .pip.excellent")) == 0
}

test "each letter's forms are labeled and in one row, on a phone and on paper" {
  set_time_limit(120s)
  tab = open_tab("/")
  (width, is_printing) = each((390, false), (700, true))
  tab.resize(width, 800)
  tab.click("My alphabet")
  tab.set_printing(is_printing)
  expect tab.texts(css(".album h3, .cell"))[..8]
    == ["Alif", "Alone", "Final", "Bāʾ", "Alone", "Initial", "Medial", "Final"]
  cells = tab.bounding_boxes(css(".cell"))
  expect cells.size == 100
    and cells.all(cell => cell.x >= 0.0 and cell.x + cell.width <= F64(width))
  for i, glyph in forms.all {
    if glyph.form != :alone {
      expect cells[i].y == cells[i - 1].y and cells[i].x < cells[i - 1].x
    }
  }
}

test "a form in my alphabet opens when it's pressed, and its letter's models stay covered there" {
  set_time_limit(120s)
  tab = open_tab("/")
  medial = "[aria-label='The forms of Hāʾ'] .cell:nth-of-type(3)"
  tab.click("My alphabet")
  expect tab.is_visible(css("{medial} .waiting"))
  tab.click(css(medial))
  expect open_exercise(tab) == ["Hāʾ", "Medial", "Trace"]
  tab.click("Final")
  tab.click("From memory")
  tab.click("My alphabet")
  expect not tab.is_visible(css("{medial} .waiting"))
}

test "my alphabet keeps the student's own accepted letter, and not a refused one" {
  tab = open_tab("/")
  hand_in_alif(tab, 5.5)
  tab.click("Next: Copy")
  hand_in_alif(tab, 3.0)
  tab.reload()
  tab.click("My alphabet")
  expect student.kept(tab) == ["Alif", "Alone Trace"]
  expect tab.texts(css(".album hgroup p"))[0]
    .starts_with("1 of 28 letters and 0 of 72 joined forms.")
  expect tab.attribute(css(".own .line"), "d")?.starts_with("M0.18 -5.81") == true
  tab.click(css("[aria-label='The forms of Nūn'] .cell", text: "Alone"))
  expect open_exercise(tab) == ["Nūn", "Alone", "Trace"] and tab.count(css(".album")) == 0
  expect tab.texts(css(".model h2")) == ["Nūn نون"]
}

test "a letter in my alphabet keeps the angle that it was written at" {
  tab = open_tab("/")
  tab.type("Nib angle", "30")
  hand_in_alif(tab, 5.0)
  tab.type("Nib angle", "80")
  tab.click("My alphabet")
  expect tab.attribute(css(".own .line"), "d")?.starts_with("M0.31 -5.18") == true
}

fn shows_all_its_ink(tab: BrowserTab) -> Bool {
  (frame, ink) = (tab.bounding_box(css(".own")), tab.bounding_box(css(".own > g")))
  frame.x <= ink.x
    and ink.x + ink.width <= frame.x + frame.width
    and frame.y <= ink.y
    and ink.y + ink.height <= frame.y + frame.height
}

test "my alphabet shows all of a ba whose tooth was written separately" {
  tab = open_tab("/")
  tab.click("Bāʾ")
  write(tab, [(2.7, -2.2), (3.0, -0.7)])
  write(tab, [(3.0, -0.7), (1.0, -0.1), (-2.0, 0.0), (-3.0, -0.8), (-2.8, -1.9)])
  write(tab, [(0.0, 1.4)])
  expect hand_in(tab) == []
  tab.click("My alphabet")
  expect shows_all_its_ink(tab)
}

test "my alphabet shows the top of a tall alif that floats a little" {
  tab = open_tab("/")
  write(tab, [(0.0, -6.1), (0.25, -0.55)])
  expect hand_in(tab) == []
  tab.click("My alphabet")
  expect shows_all_its_ink(tab)
}
