// Choosing among a letter's forms, what each one remembers, and writing one in place of another.
import test_tabs { BrowserTab, css, open_tab, wait }
import ./rules/alphabet { Letter }
import ./rules/forms { Glyph }
import ./rules/hand
import ./student {
  choose, hand_in, ink_count, middles, open_exercise, tallies, verdict, write, write_body,
  write_over,
}

with test_tabs

const medial_ba = Glyph { letter: :ba, form: :medial }

fn offered(tab: BrowserTab) -> List<Text> { tab.texts(css(".forms [role=tab]")) }

fn tips(tab: BrowserTab) -> List<Text> {
  offered(tab).map(form => tab.attribute(css(".form", text: form), "data-tip") else "")
}

test "ba offers four forms and dal two, and the alphabet offers a hundred" {
  set_time_limit(120s)
  tab = open_tab("/")
  tab.click("Bāʾ")
  expect offered(tab) == ["Alone", "Initial", "Medial", "Final"]
  tab.click("Dāl")
  expect offered(tab) == ["Alone", "Final"]
  var count = 0
  for letter in Letter.all {
    tab.click(letter.title)
    count += offered(tab).size
  }

  expect count == 100
}

test "another letter opens in the same form, or Alone if it lacks that" {
  tab = open_tab("/")
  choose(tab, medial_ba)
  tab.click("Sīn")
  expect open_exercise(tab) == ["Sīn", "Medial", "Trace"]
  expect tab.is_visible("How to write Medial Sīn")
  expect tab.texts(css(".advice b")) == ["The right join", "The row of teeth", "The left join"]
  tab.click("Dāl")
  expect open_exercise(tab) == ["Dāl", "Alone", "Trace"]
}

test "the strip shows the shape and the progress of the form that each letter would open" {
  set_time_limit(120s)
  tab = open_tab("/")
  choose(tab, medial_ba)
  write_over(tab, medial_ba, hand.model(medial_ba))
  _ = hand_in(tab)
  shape = tab.attribute(css(".forms [aria-selected=true] .line"), "d")
  tab.click("Sīn")
  expect shape is not none and tab.attribute(css("nav [aria-label='Bāʾ'] .line"), "d") == shape
  expect ["Bāʾ", "Dāl"].map(letter => tab.attribute(letter, "data-tip"))
    == ["Medial Bāʾ: 1 of 3 stages passed", "Dāl: 0 of 3 stages passed"]
  expect tab.count(css("nav .pip.excellent")) == 1
  tab.click("Final")
  expect tab.attribute(css("nav [aria-label='Bāʾ'] .line"), "d") != shape
  expect tab.count(css("nav .pip.excellent")) == 0
  tab.click("Bāʾ")
  tab.click("Medial")
  expect open_exercise(tab) == ["Bāʾ", "Medial", "Copy"]
}

test "the forms run from right to left, and so do the arrow keys" {
  tab = open_tab("/")
  tab.click("Bāʾ")
  places = tab.bounding_boxes(css(".forms [role=tab]")).map(box => box.x)
  expect places == places.sorted().reversed()
  tab.focus("Alone")
  tab.press("left")
  expect open_exercise(tab)[1] == "Initial" and tab.is_focused("Initial")
  tab.press("left")
  tab.press("left")
  tab.press("right")
  expect open_exercise(tab)[1] == "Medial"
}

test "choosing the form that's already open keeps the ink" {
  tab = open_tab("/")
  choose(tab, medial_ba)
  write(tab, [(0.0, -2.0)])
  choose(tab, medial_ba)
  expect ink_count(tab) == (0, 1)
}

test "on a phone, the forms, the sheet and the button are in view together" {
  tab = open_tab("/")
  tab.resize(390, 800)
  choose(tab, Glyph { letter: :ghayn, form: :final })
  tab.click(each("Trace", "From memory"))
  for box in tab.bounding_boxes(css(".masthead, .forms [role=tab], #sheet, .desk .end")) {
    expect box.y >= 0.0 and box.y + box.height <= 800.0
    expect box.x >= 0.0 and box.x + box.width <= 390.0 and box.width >= 40.0
  }
}

test "initial kha is learned from memory, with all of kha's forms covered" {
  set_time_limit(120s)
  tab = open_tab("/")
  glyph = Glyph { letter: :kha, form: :initial }
  choose(tab, glyph)

  // The letter's name is spelled with its initial form.
  shapes = [css(".plate .line"), css("nav [aria-pressed=true] .letter"), "خاء"]
    + List.filled_by(4, i => css(".forms > :nth-child({i + 1}) .letter"))
  expect shapes.all(shape => tab.is_visible(shape))
  tab.click("From memory")
  expect not shapes.any(shape => tab.is_visible(shape))
  write_over(tab, glyph, hand.model(glyph))
  expect hand_in(tab) == [] and verdict(tab) == "Excellent"
  expect tallies(tab) == ["0 of 28 from memory", "1 of 72 joined"]
  tab.click("Next: Initial Sīn")
  expect open_exercise(tab) == ["Sīn", "Initial", "Trace"]
  tab.reload()
  expect open_exercise(tab) == ["Sīn", "Initial", "Trace"]
  tab.store(:local, "sheet", none)
  tab.reload()
  expect open_exercise(tab) == ["Alif", "Alone", "Trace"]
  tab.click("Khāʾ")
  expect tips(tab) == [
    "Khāʾ: 0 of 3 stages passed",
    "Initial Khāʾ: 1 of 3 stages passed",
    "Medial Khāʾ: 0 of 3 stages passed",
    "Final Khāʾ: 0 of 3 stages passed",
  ]
  expect tab.texts(css(".form:has(.pip.excellent:last-child)")) == ["Initial"]
}

test "a joined form needs fresh ink and a slow pen, and another form gets a new sheet" {
  set_time_limit(120s)
  tab = open_tab("/")
  glyph = Glyph { letter: :ba, form: :final }
  choose(tab, glyph)
  tab.click("From memory")
  write_body(tab, glyph)
  expect hand_in(tab) == ["Final Bāʾ has 1 dot, and you made none."]
  write_over(tab, glyph, hand.model_dots(glyph))
  expect hand_in(tab) == [] and tab.count(css(".as-copy")) == 1
  expect tab.texts(css(".desk [role=tab]:has(.pip.excellent)")) == ["Copy"]
  expect tab.texts(css(".form:has(.pip.excellent)")) == ["Final"]
  expect tallies(tab) == ["0 of 28 from memory", "0 of 72 joined"]

  tab.click("Medial")
  expect open_exercise(tab) == ["Bāʾ", "Medial", "Trace"]
  expect ink_count(tab) == (0, 0) and tab.is_disabled("Undo")
  tooth = [(0.3, -0.5), (0.0, -1.5), (-0.3, -0.5), (-1.0, 0.0), (-2.0, 0.0), (-3.0, 0.0)]
  student.write_seen_at(tab, [(3.0, 0.0), (1.5, 0.0), (0.8, 0.0)] + tooth)
  write(tab, [(0.0, 1.4)])
  _ = hand_in(tab)
  expect tab.texts(css(".notes h2")) == ["Too quick to read"]
}

test "the help explains forms and joins" {
  tab = open_tab("/")
  tab.click("Help")
  expect tab.has_text(css(".help"), "a Medial one, joined on both sides")
  expect tab.has_text(css(".help"), "within half a dot of the baseline")
}

test "a final nun that's written for Alone is named, and earns nothing for either" {
  set_time_limit(120s)
  tab = open_tab("/")
  tab.click("Nūn")
  tab.click("Copy")
  glyph = Glyph { letter: :nun, form: :final }
  write_over(tab, glyph, hand.model(glyph))
  notes = hand_in(tab)
  expect notes[0] == "This is the final form of Nūn, which isn't the one that you chose."
  expect verdict(tab) == "Not yet" and tab.count(css(".red .label")) == notes.size
  expect tab.count(css(".pip.accepted, .pip.excellent")) == 0
  tab.click("My alphabet")
  expect tab.count(css(".own")) == 0
}

test "Show me writes the form that's open, and stops when another is chosen" {
  tab = open_tab("/")
  choose(tab, Glyph { letter: :ba, form: :medial })
  tab.click("Show me")
  wait(3400ms)
  expect middles(tab, ".demonstration .dot") == middles(tab, ".pale .dot")
  expect middles(tab, ".demonstration .line") == middles(tab, ".pale .line")
  tab.click("Final")
  expect tab.count(css(".demonstration")) == 0
}
