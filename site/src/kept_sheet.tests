// What the page opens on after a reload, or on a later visit.
import test_tabs { BrowserTab, css, open_blank_tab, open_tab }
import ./rules/forms { Glyph, alone }
import ./rules/hand
import ./student {
  choose, hand_in, ink_count, inked, kept, open_exercise, passed_stages, tallies, verdict, write,
  write_body, write_over,
}

with test_tabs

// The page saved these for an Excellent alif From memory, before it kept a sheet.
const old_progress = `{"passes":[[["alif","recall"],"excellent"]],"joined_passes":[]}`

const old_album = `{"samples":[["alif",{"written":{"lines":[[{"x":0,"y":-500},{"x":4,"y":-400},`
  + `{"x":10,"y":-300},{"x":14,"y":-200},{"x":20,"y":-100},{"x":25,"y":0},{"x":25,"y":0}]],`
  + `"dots":[]},"angle":60,"stage":"recall","verdict":"excellent"}]],"joined_samples":[]}`

fn open_after_alif() -> BrowserTab {
  tab = open_blank_tab()
  tab.store(:local, "progress", old_progress)
  tab.store(:local, "album", old_album)
  tab.visit("/")
  tab
}

test "the page opens on the letter, form and stage that were last open, though nothing was written" {
  tab = open_tab("/")
  choose(tab, Glyph { letter: :qaf, form: :initial })
  stage = each("Trace", "Copy", "From memory")
  tab.click(stage)
  tab.reload()
  expect open_exercise(tab) == ["Qāf", "Initial", stage]
  tab.close()
  expect open_exercise(open_tab("/")) == ["Qāf", "Initial", stage]
}

test "a stage that has been passed opens again, if it was the last one open" {
  tab = open_after_alif()
  tab.click("Alif")
  tab.click("Trace")
  tab.reload()
  expect open_exercise(tab) == ["Alif", "Alone", "Trace"]
}

test "erasing my progress doesn't move the page, even if it has only just been opened" {
  tab = open_after_alif()
  tab.click("My alphabet")
  tab.click("Erase my progress")
  tab.click("Erase")
  tab.reload()
  expect open_exercise(tab) == ["Bāʾ", "Alone", "Trace"]
  expect tallies(tab)[0] == "0 of 28 from memory"
}

test "with no sheet, or a damaged one, the page opens on the first letter that isn't learned" {
  set_time_limit(120s)
  tab = open_after_alif()
  expect open_exercise(tab) == ["Bāʾ", "Alone", "Trace"] and ink_count(tab) == (0, 0)
  expect tallies(tab)[0] == "1 of 28 from memory"
  tab.click("Dāl")
  write(tab, [(0.0, -2.0), (0.0, 0.0)])
  text = tab.stored(:local, "sheet") else panic("no sheet was kept")
  tab.store(
    :local,
    "sheet",
    each(text.first_bytes(text.size - 1), text.replace(`"y":0`, `"y":9000000000000000000`)),
  )
  tab.reload()
  expect open_exercise(tab) == ["Bāʾ", "Alone", "Trace"] and ink_count(tab) == (0, 0)
  expect tallies(tab)[0] == "1 of 28 from memory"
  tab.click("My alphabet")
  expect kept(tab) == ["Alif", "Alone From memory"]
}

test "a copy of medial sin comes back, and passes Copy only once it's checked" {
  set_time_limit(120s)
  tab = open_tab("/")
  glyph = Glyph { letter: :sin, form: :medial }
  choose(tab, glyph)
  tab.click("Copy")
  write_over(tab, glyph, hand.model(glyph))
  line = inked(tab)
  tab.reload()
  expect open_exercise(tab) == ["Sīn", "Medial", "Copy"]
  expect ink_count(tab) == (1, 0) and inked(tab) == line
  expect tab.count(css(".pip.accepted, .pip.excellent")) == 0
  expect hand_in(tab) == [] and verdict(tab) == "Excellent" and passed_stages(tab) == ["Copy"]
  expect tab.stored(:local, "progress")
    == `{"passes":[],"joined_passes":[[[{"letter":"sin","form":"medial"},"imitate"],"excellent"]]}`
}

test "a final ba that was begun from memory can be finished in a new tab" {
  set_time_limit(120s)
  first = open_tab("/")
  glyph = Glyph { letter: :ba, form: :final }
  choose(first, glyph)
  first.click("From memory")
  write_body(first, glyph)
  second = open_tab("/")
  expect open_exercise(second) == ["Bāʾ", "Final", "From memory"]
  expect ink_count(second) == (1, 0) and inked(second) == inked(first)
  expect second.is_visible("Covered until you've checked your letter")
  write_over(second, glyph, hand.model_dots(glyph))
  expect hand_in(second) == [] and verdict(second) == "Excellent"
  expect tallies(second) == ["0 of 28 from memory", "1 of 72 joined"]
}

test "a refused ta comes back without its corrections, and is undone a mark at a time" {
  set_time_limit(120s)
  tab = open_tab("/")
  tab.click("Tāʾ")
  write_body(tab, alone(:ta))
  write(tab, [(0.0, -2.5)])
  teachers_marks = css(".verdict, .corrections, .measurements, .red")
  expect hand_in(tab) == ["Tāʾ has 2 dots, and you made 1."] and verdict(tab) == "Not yet"
  expect tab.count(teachers_marks) == 4
  tab.reload()
  expect ink_count(tab) == (1, 1) and tab.count(teachers_marks) == 0 and tab.is_disabled("Redo")
  expect hand_in(tab) == ["Tāʾ has 2 dots, and you made 1."]
  tab.click("Undo")
  expect ink_count(tab) == (1, 0)
  tab.click("Undo")
  expect ink_count(tab) == (0, 0) and tab.is_disabled("Undo")
  tab.reload()
  expect open_exercise(tab) == ["Tāʾ", "Alone", "Trace"] and ink_count(tab) == (0, 0)
}

test "a shin in the finest nib comes back the same size, with the same measures" {
  set_time_limit(120s)
  (tab, control) = (open_tab("/"), open_tab("/", browser: "other"))
  for writer in [tab, control] {
    writer.type("Nib width", "160")
    writer.click("Shīn")
    write_over(writer, alone(:shin), hand.zoomed(hand.model(alone(:shin)), 0.5), step: 0.15)
  }

  tab.reload()
  expect ink_count(tab) == (1, 3) and inked(tab) == inked(control)
  expect student.middles(tab, "#sheet .ink path") == student.middles(control, "#sheet .ink path")
  expect hand_in(tab) == [] and hand_in(control) == [] and verdict(tab) == "Excellent"
  measures = tab.texts(css("tbody tr"))
  expect not measures.is_empty() and measures == control.texts(css("tbody tr"))
}

test "ink that was left for another stage doesn't come back" {
  set_time_limit(120s)
  tab = open_tab("/")
  tab.click("Nūn")
  write_body(tab, alone(:nun))
  tab.click("Copy")
  tab.reload()
  expect open_exercise(tab) == ["Nūn", "Alone", "Copy"]
  expect ink_count(tab) == (0, 0) and tab.is_disabled("Undo")
  tab.click("Trace")
  expect ink_count(tab) == (0, 0)
}

test "a stroke that was still wet, or had been undone, doesn't come back" {
  tab = open_tab("/")
  write(tab, [(2.0, -2.0)])
  write(tab, [(3.0, -2.0)])
  tab.click("Undo")
  tab.finger_down(css("#sheet"), 0.0, -2000.0)
  tab.finger_move(css("#sheet"), 0.0, 0.0)
  expect ink_count(tab) == (1, 1)
  tab.reload()
  expect ink_count(tab) == (0, 1) and tab.is_disabled("Redo")
}

test "a hurried line comes back without its blue, and is still too quick to read" {
  tab = open_tab("/")
  student.write_seen_at(tab, [(0.0, -5.0), (0.25, 0.0)])
  _ = hand_in(tab)
  expect tab.count(css(".hurried, .too-quick")) == 2
  tab.reload()
  expect ink_count(tab) == (1, 0) and tab.count(css(".hurried, .too-quick")) == 0
  _ = hand_in(tab)
  expect tab.count(css(".hurried, .too-quick")) == 2
}

test "from memory, a model that a check uncovered is covered again" {
  tab = open_tab("/")
  tab.click("From memory")
  write(tab, [(0.0, -3.0), (0.0, 0.0)])
  _ = hand_in(tab)
  expect tab.is_visible(css(".plate .line"))
  tab.reload()
  expect ink_count(tab) == (1, 0) and not tab.is_visible(css(".plate .line"))
}

test "when storage is full, writing goes on, and no older sheet comes back in its place" {
  set_time_limit(120s)
  tab = open_after_alif()
  tab.click("From memory")
  write(tab, [(0.0, -2.0)])
  tab.set_storage_full(true)
  if each(false, true) {
    _ = hand_in(tab)
    expect verdict(tab) == "Not yet"
  } else {
    write(tab, [(2.0, -2.0)])
    expect ink_count(tab) == (0, 2)
  }

  tab.reload()
  expect ink_count(tab) == (0, 0)
  expect tab.stored(:local, "progress") == old_progress and tab.stored(:local, "album") == old_album
}

test "keeping a sheet and opening it again leave the progress and my alphabet as they were" {
  tab = open_after_alif()
  tab.click("Alif")
  write(tab, [(0.0, -5.0), (0.25, 0.0)])
  tab.reload()
  tab.click("Clear")
  tab.reload()
  expect tab.stored(:local, "progress") == old_progress and tab.stored(:local, "album") == old_album
}

test "the help says what's kept" {
  tab = open_tab("/")
  tab.click("Help")
  expect tab.has_text(css(".help"), "where you left it, with your ink but no corrections")
}
