// Passing the stages, where a letter opens, and erasing the progress.
import test_tabs { css, open_tab }
import ./rules/alphabet { Letter }
import ./student { hand_in_alif, ink_count, open_exercise, pips, tallies, verdict, write }

with test_tabs

test "a student goes through alif's three stages, and comes back another day to ba" {
  tab = open_tab("/")
  hand_in_alif(tab, 5.0)
  tab.click("Next: Copy")
  expect open_exercise(tab) == ["Alif", "Alone", "Copy"] and ink_count(tab) == (0, 0)
  expect tab.texts(css(".model h2")) == ["Alif ألف"]
  hand_in_alif(tab, 5.5)
  tab.click("Next: From memory")
  expect tallies(tab)[0] == "0 of 28 from memory"
  hand_in_alif(tab, 4.5)
  tab.click("Next: Bāʾ")
  expect open_exercise(tab) == ["Bāʾ", "Alone", "Trace"]
  tab.reload()
  expect open_exercise(tab) == ["Bāʾ", "Alone", "Trace"] and pips(tab) == (2, 1)
  expect tab.texts(css(".model h2")) == ["Bāʾ باء"]
  expect tallies(tab)[0] == "1 of 28 from memory"
  expect tab.attribute("Alif", "data-tip") == "Alif: 3 of 3 stages passed"
}

test "a refused letter earns nothing, and costs nothing" {
  tab = open_tab("/")
  hand_in_alif(tab, 3.0)
  expect pips(tab) == (0, 0) and not tab.is_visible("Next: Copy")
  for height in [5.0, 3.0, 5.5] {
    tab.click("Write it again")
    hand_in_alif(tab, height)
    expect pips(tab) == (0, 1)
  }
}

test "a double click on a good letter doesn't rush on to the next stage" {
  tab = open_tab("/")
  write(tab, [(0.0, -5.0), (0.25, 0.0)])
  tab.double_click("Check my letter")
  expect verdict(tab) == "Excellent"
}

test "a letter is still judged when storage is damaged and full" {
  tab = open_tab("/")
  tab.store(:local, "progress", "nonsense")
  tab.store(:local, "pen", `{"width": 0}`)
  tab.reload()
  tab.set_storage_full(true)
  hand_in_alif(tab, 5.0)
  expect verdict(tab) == "Excellent"
}

test "progress is erased only when the student confirms it" {
  tab = open_tab("/")
  hand_in_alif(tab, 5.0)
  tab.click("My alphabet")
  tab.click("Erase my progress")
  tab.click("Cancel")
  expect tab.count(css(".own")) == 1
  tab.click("Erase my progress")
  tab.click("Erase")
  expect tab.count(css(".own")) == 0
  tab.reload()
  expect pips(tab) == (0, 0)
}

test "a letter that's chosen again opens where the student left off" {
  tab = open_tab("/")
  hand_in_alif(tab, 5.0)
  tab.click("Mīm")
  tab.click("Alif")
  expect open_exercise(tab) == ["Alif", "Alone", "Copy"]
}

test "a student with all 28 letters opens on final alif" {
  tab = open_tab("/")
  passes = Letter.all.map(letter => "[[\"{letter.name}\",\"recall\"],\"accepted\"]")
  tab.store(:local, "progress", `{"passes":[` + passes.join(",") + "]}")
  tab.reload()
  expect open_exercise(tab) == ["Alif", "Final", "Trace"]
  expect tallies(tab) == ["28 of 28 from memory", "0 of 72 joined"]
}
