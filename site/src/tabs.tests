// Tabs that are open at once, each with its own sheet, and all with one record.
import test_tabs { BrowserTab, css, open_tab }
import ./rules/forms { Glyph, alone }
import ./rules/hand
import ./student {
  choose, hand_in, hand_in_alif, ink_count, inked, kept, open_exercise, pass, passed_stages, pips,
  write, write_body, write_over,
}

with test_tabs

test "two tabs each keep their own sheet, and a third opens on the one that was changed last" {
  set_time_limit(120s)
  (first, second) = (open_tab("/"), open_tab("/"))
  write_body(first, alone(:alif))
  alif = inked(first)
  expect ink_count(second) == (0, 0)
  second.click("Dāl")
  write_body(second, alone(:dal))
  expect open_exercise(first) == ["Alif", "Alone", "Trace"]
  expect ink_count(first) == (1, 0) and inked(first) == alif
  third = open_tab("/")
  expect open_exercise(third) == ["Dāl", "Alone", "Trace"]
  expect ink_count(third) == (1, 0) and inked(third) == inked(second)
}

test "only a change of ink or of exercise makes a sheet the last one" {
  set_time_limit(120s)
  (first, second) = (open_tab("/"), open_tab("/"))
  write(first, [(0.0, -2.0)])
  second.click("Dāl")
  first.press("ctrl+shift+z")
  first.click("Alif")
  first.type("Nib width", "300")
  _ = hand_in(first)
  first.click("My alphabet")
  first.click("Erase my progress")
  first.click("Erase")
  first.click("Close")
  expect ink_count(first) == (0, 1) and open_exercise(open_tab("/"))[0] == "Dāl"
  first.click("Undo")
  second.reload()
  expect open_exercise(second)[0] == "Alif" and ink_count(second) == (0, 0)
}

fn write_top(tab: BrowserTab) { write(tab, [(0.0, -5.0), (0.12, -2.5)]) }
fn write_bottom(tab: BrowserTab) { write(tab, [(0.12, -2.5), (0.25, 0.0)]) }

// Both tabs have the same top half of an alif, from memory.
fn open_twins() -> (BrowserTab, BrowserTab) {
  first = open_tab("/")
  first.click("From memory")
  write_top(first)
  (first, open_tab("/"))
}

test "ink that's graded in one tab is a Copy in another, even once the first has moved on" {
  set_time_limit(120s)
  (first, second) = open_twins()
  (grader, mender) = each((first, second), (second, first))
  expect hand_in(grader) != []
  grader.click("Dāl")
  grader.close()
  write_bottom(mender)
  if each(false, true) { mender.reload() }
  expect hand_in(mender) == [] and passed_stages(mender) == ["Copy"]
  expect mender.count(css(".as-copy")) == 1
}

test "fresh ink in one tab isn't taken for what another has written and had graded" {
  set_time_limit(120s)
  (first, second) = open_twins()
  first.click("Clear")
  write_top(first)
  write_bottom(second)
  expect hand_in(first) != []
  expect hand_in(second) == [] and passed_stages(second) == ["From memory"]
}

test "two tabs that are open at once both add to the record" {
  set_time_limit(120s)
  first = open_tab("/")
  second = open_tab("/")
  second.click("Copy")
  write(second, [(0.0, -5.5), (0.25, 0.0)])
  hand_in_alif(first, 5.0)
  _ = hand_in(second)
  expect pips(first) == (1, 1) and pips(second) == (1, 1)
}

test "two tabs that pass two forms of a letter at once keep both" {
  set_time_limit(120s)
  (first, second) = (open_tab("/"), open_tab("/"))
  glyph = Glyph { letter: :lam, form: :initial }
  choose(second, glyph)
  write_over(second, glyph, hand.model(glyph))
  pass(first, Glyph { letter: :lam, form: :medial })
  _ = hand_in(second)
  first.click("My alphabet")
  expect kept(first) == ["Lām", "Initial Trace", "Medial Trace"]
}

test "a pass in one tab is recorded, and leaves the sheet that another changed last" {
  set_time_limit(120s)
  first = open_tab("/")
  first.click("From memory")
  write_body(first, alone(:alif))
  second = open_tab("/")
  second.click("Dāl")
  write_body(second, alone(:dal))
  expect hand_in(first) == [] and student.verdict(first) == "Excellent"
  third = open_tab("/")
  expect open_exercise(third) == ["Dāl", "Alone", "Trace"] and student.verdict(third) is none
  expect ink_count(third) == (1, 0) and inked(third) == inked(second)
  expect student.tallies(third)[0] == "1 of 28 from memory"
}
