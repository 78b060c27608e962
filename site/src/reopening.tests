// What the page opens on after a reload, or on a later visit.
import test_tabs { BrowserTab, css, open_blank_tab, open_tab }
import ./rules/forms { Glyph }
import ./student { choose, ink_count, kept, open_exercise, tallies }

with test_tabs

// The page saved these for an Excellent alif From memory, before it kept a sheet.
const old_progress = `{"passes":[[["alif","recall"],"excellent"]],"joined_passes":[]}`

const old_album = `{"samples":[["alif",{"written":{"lines":[[{"x":0,"y":-500},{"x":4,"y":-400},`
  + `{"x":10,"y":-300},{"x":14,"y":-200},{"x":20,"y":-100},{"x":25,"y":0},{"x":25,"y":0}]],`
  + `"dots":[]},"angle":60,"stage":"recall","verdict":"excellent"}]],"joined_samples":[]}`

fn open_after_alif() -> BrowserTab {
  tab = open_blank_tab()
  tab.store(:local, "progress", old_progress)
  tab.store(:local, "album", old_album)
  tab.visit("/")
  tab
}

test "the page opens on the letter, form and stage that were last open, though nothing was written" {
  tab = open_tab("/")
  choose(tab, Glyph { letter: :qaf, form: :initial })
  stage = each("Trace", "Copy", "From memory")
  tab.click(stage)
  tab.reload()
  expect open_exercise(tab) == ["Qāf", "Initial", stage]
  tab.close()
  expect open_exercise(open_tab("/")) == ["Qāf", "Initial", stage]
}

test "a stage that has been passed opens again, if it was the last one open" {
  tab = open_after_alif()
  tab.click("Alif")
  tab.click("Trace")
  tab.reload()
  expect open_exercise(tab) == ["Alif", "Alone", "Trace"]
}

test "erasing my progress doesn't move the page, even if it has only just been opened" {
  tab = open_after_alif()
  tab.click("My alphabet")
  tab.click("Erase my progress")
  tab.click("Erase")
  tab.reload()
  expect open_exercise(tab) == ["Bāʾ", "Alone", "Trace"]
  expect tallies(tab)[0] == "0 of 28 from memory"
}

test "with no sheet, or a damaged one, the page opens on the first letter that isn't learned" {
  tab = open_after_alif()
  expect open_exercise(tab) == ["Bāʾ", "Alone", "Trace"] and ink_count(tab) == (0, 0)
  expect tallies(tab)[0] == "1 of 28 from memory"
  tab.click("Dāl")
  text = tab.stored(:local, "sheet") else panic("no sheet was kept")
  tab.store(:local, "sheet", each(text.first_bytes(text.size - 1), text.replace("alone", "medial")))
  tab.reload()
  expect open_exercise(tab) == ["Bāʾ", "Alone", "Trace"] and ink_count(tab) == (0, 0)
  expect tallies(tab)[0] == "1 of 28 from memory"
  tab.click("My alphabet")
  expect kept(tab) == ["Alif", "Alone From memory"]
}
