import test_tabs { BrowserTab, css, open_tab }
import ./student { hand_in, ink_count, open_exercise, tallies, verdict, write }

with test_tabs

fn hand_in_alif(tab: BrowserTab, height: F64) {
  write(tab, [(0.0, -height), (0.25, 0.0)])
  _ = hand_in(tab)
}

// How many exercises are marked as accepted, and how many as excellent.
fn pips(tab: BrowserTab) -> (Int, Int) {
  (tab.count(css("nav .pip.accepted")), tab.count(css("nav .pip.excellent")))
}

test "a student goes through alif's three stages, and comes back another day to ba" {
  tab = open_tab("/")
  hand_in_alif(tab, 5.0)
  tab.click("Next: Copy")
  expect open_exercise(tab) == ["Alif", "Alone", "Copy"] and ink_count(tab) == (0, 0)
  expect tab.texts(css(".model h2")) == ["Alif ألف"]
  hand_in_alif(tab, 5.5)
  tab.click("Next: From memory")
  expect tallies(tab)[0] == "0 of 28 from memory"
  hand_in_alif(tab, 4.5)
  tab.click("Next: Bāʾ")
  expect open_exercise(tab) == ["Bāʾ", "Alone", "Trace"]
  tab.reload()
  expect open_exercise(tab) == ["Bāʾ", "Alone", "Trace"] and pips(tab) == (2, 1)
  expect tab.texts(css(".model h2")) == ["Bāʾ باء"]
  expect tallies(tab)[0] == "1 of 28 from memory"
  expect tab.attribute("Alif", "data-tip") == "Alif: 3 of 3 stages passed"
}

test "a refused letter earns nothing, and costs nothing" {
  tab = open_tab("/")
  hand_in_alif(tab, 3.0)
  expect pips(tab) == (0, 0) and not tab.is_visible("Next: Copy")
  for height in [5.0, 3.0, 5.5] {
    tab.click("Write it again")
    hand_in_alif(tab, height)
    expect pips(tab) == (0, 1)
  }
}

test "a double click on a good letter doesn't rush on to the next stage" {
  tab = open_tab("/")
  write(tab, [(0.0, -5.0), (0.25, 0.0)])
  tab.double_click("Check my letter")
  expect verdict(tab) == "Excellent"
}

test "two tabs that are open at once both add to the record" {
  set_time_limit(120s)
  first = open_tab("/")
  second = open_tab("/")
  second.click("Copy")
  write(second, [(0.0, -5.5), (0.25, 0.0)])
  hand_in_alif(first, 5.0)
  _ = hand_in(second)
  expect pips(first) == (1, 1) and pips(second) == (1, 1)
}

test "a letter is still judged when storage is damaged and full" {
  tab = open_tab("/")
  tab.store(:local, "progress", "nonsense")
  tab.store(:local, "pen", `{"width": 0}`)
  tab.reload()
  tab.set_storage_full(true)
  hand_in_alif(tab, 5.0)
  expect verdict(tab) == "Excellent"
}

test "my alphabet keeps the student's own accepted letter, and not a refused one" {
  tab = open_tab("/")
  hand_in_alif(tab, 5.5)
  tab.click("Next: Copy")
  hand_in_alif(tab, 3.0)
  tab.reload()
  tab.click("My alphabet")
  expect student.kept(tab) == ["Alif", "Alone Trace"]
  expect tab.texts(css(".album hgroup p"))[0]
    .starts_with("1 of 28 letters and 0 of 72 joined forms.")
  expect tab.attribute(css(".own .line"), "d")?.starts_with("M0.18 -5.81") == true
  tab.click(css("[aria-label='The forms of Nūn'] .cell", text: "Alone"))
  expect open_exercise(tab) == ["Nūn", "Alone", "Trace"] and tab.count(css(".album")) == 0
  expect tab.texts(css(".model h2")) == ["Nūn نون"]
}

test "progress is erased only when the student confirms it" {
  tab = open_tab("/")
  hand_in_alif(tab, 5.0)
  tab.click("My alphabet")
  tab.click("Erase my progress")
  tab.click("Cancel")
  expect tab.count(css(".own")) == 1
  tab.click("Erase my progress")
  tab.click("Erase")
  expect tab.count(css(".own")) == 0
  tab.reload()
  expect pips(tab) == (0, 0)
}

test "a letter that's chosen again opens where the student left off" {
  tab = open_tab("/")
  hand_in_alif(tab, 5.0)
  tab.click("Mīm")
  tab.click("Alif")
  expect open_exercise(tab) == ["Alif", "Alone", "Copy"]
}

test "a letter in my alphabet keeps the angle that it was written at" {
  tab = open_tab("/")
  tab.type("Nib angle", "30")
  hand_in_alif(tab, 5.0)
  tab.type("Nib angle", "80")
  tab.click("My alphabet")
  expect tab.attribute(css(".own .line"), "d")?.starts_with("M0.31 -5.18") == true
}

test "my alphabet shows all of a ba whose tooth was written separately" {
  tab = open_tab("/")
  tab.click("Bāʾ")
  write(tab, [(2.7, -2.2), (3.0, -0.7)])
  write(tab, [(3.0, -0.7), (1.0, -0.1), (-2.0, 0.0), (-3.0, -0.8), (-2.8, -1.9)])
  write(tab, [(0.0, 1.4)])
  expect hand_in(tab) == []
  tab.click("My alphabet")
  expect shows_all_its_ink(tab)
}

fn shows_all_its_ink(tab: BrowserTab) -> Bool {
  (frame, ink) = (tab.bounding_box(css(".own")), tab.bounding_box(css(".own > g")))
  frame.x <= ink.x
    and ink.x + ink.width <= frame.x + frame.width
    and frame.y <= ink.y
    and ink.y + ink.height <= frame.y + frame.height
}

test "my alphabet shows the top of a tall alif that floats a little" {
  tab = open_tab("/")
  write(tab, [(0.0, -6.1), (0.25, -0.55)])
  expect hand_in(tab) == []
  tab.click("My alphabet")
  expect shows_all_its_ink(tab)
}
