import test_tabs { css, open_tab, wait }
import ./rules/forms { alone }
import ./student { hand_in, ink_count, verdict, write, write_body }

with test_tabs

test "a traced alif is excellent, and can be written again" {
  tab = open_tab("/")
  expect tab.is_disabled("Check my letter")
  write_body(tab, alone(:alif))
  expect hand_in(tab) == [] and verdict(tab) == "Excellent"
  tab.click("Write it again")
  expect ink_count(tab) == (0, 0) and verdict(tab) is none
}

test "an alif that's too tall is measured against the model" {
  tab = open_tab("/")
  write(tab, [(0.0, -6.5), (0.5, 0.0)])
  expect hand_in(tab) == ["The stem is 6½ dots tall. Make it 5."] and verdict(tab) == "Not yet"
  expect tab.texts(css("tbody tr")) == ["stem, height 5 6½", "stem, lean ¼ ½"]
  expect tab.texts(css(".wrong")) == ["6½"]
}

test "a ba is refused until its dot is below it" {
  tab = open_tab("/")
  tab.click("Bāʾ")
  expect tab.texts(css(".advice p")).last() == "Tap 1 dot below the dish."
  write_body(tab, alone(:ba))
  expect hand_in(tab) == ["Bāʾ has 1 dot, and you made none."]
  write(tab, [(0.0, -2.0)])
  expect hand_in(tab) == ["The dot belongs below the dish, clear of its ink."]
  tab.click("Undo")
  write(tab, [(0.0, 1.4)])
  expect hand_in(tab) == [] and verdict(tab) == "Excellent"
}

test "a verdict goes as soon as the ink or the nib changes" {
  tab = open_tab("/")
  write(tab, [(0.0, -5.5), (0.25, 0.0)])
  expect hand_in(tab) == [] and verdict(tab) == "Accepted"
  write(tab, [(2.0, -2.0)])
  expect verdict(tab) is none
  tab.click("Undo")
  expect verdict(tab) == "Accepted"
  tab.type("Nib width", "160")
  expect verdict(tab) is none
  expect hand_in(tab) == ["The stem is 11 dots tall. Make it 5."]
}

test "half the size is right for half the nib" {
  tab = open_tab("/")
  tab.type("Nib width", "160")
  write(tab, [(0.0, -2.5), (0.1, 0.0)])
  expect hand_in(tab) == [] and verdict(tab) == "Excellent"
}

test "a double click checks the letter, and doesn't wipe the corrections" {
  tab = open_tab("/")
  write(tab, [(0.0, -3.0), (0.25, 0.0)])
  tab.double_click("Check my letter")
  expect verdict(tab) == "Not yet"
}

test "from memory, the model is uncovered only while the corrections show" {
  tab = open_tab("/")
  tab.click("From memory")
  write(tab, [(0.0, 0.0), (-0.25, -5.0)])
  expect hand_in(tab) == ["This stroke runs backward. Start the stem at the red dot."]
  expect tab.count(css(".plate .line")) == 1 and tab.count(css("nav .covered")) == 0
  expect tab.texts(css(".instruction")) == ["Not yet. Each red number has a note."]
  tab.click("Write it again")
  expect tab.count(css(".plate .line")) == 0 and tab.count(css(".advice")) == 0
  expect tab.texts(css(".instruction")) == ["The model is covered. Write it unaided."]
  expect tab.count(css("nav .covered")) == 1
}

test "from memory, the red model can't be traced" {
  tab = open_tab("/")
  tab.click("Bāʾ")
  tab.click("From memory")
  write(tab, [(0.0, 1.4)])
  _ = hand_in(tab)
  expect tab.count(css(".red-model")) == 1
  student.move_to(tab, 2.7, -2.2)
  tab.pointer_down()
  student.move_to(tab, 3.0, -0.7)
  expect tab.count(css(".red-model")) == 0
}

test "after Trace, there's nothing under the pen to trace, and the sheet stays still" {
  set_time_limit(120s)
  tab = open_tab("/")

  // On a phone the model is above the sheet, so covering it mustn't change its height.
  (stage, width) = each(("Copy", 1280), ("From memory", 390))
  tab.resize(width, 800)
  tab.click("Bāʾ")
  tab.click(stage)
  (keys_before, keys_during) =
    each(("c", ""), ("c ctrl+z ctrl+shift+z", ""), ("s", ""), ("", "s c"))
  write(tab, [(2.7, -2.2), (3.0, -0.7)])
  for key in keys_before.words() { tab.press(key) }
  student.move_to(tab, 3.0, -0.7)
  place = tab.bounding_box(css("#sheet"))
  tab.pointer_down()
  student.move_to(tab, 1.0, -0.1)
  for key in keys_during.words() { tab.press(key) }
  wait(100ms)
  expect tab.count(css("#sheet path:not(.baseline, .ruling, .scale *, .ink *, .reed *)")) == 0
  expect tab.count(css(".plate .line")) == if stage == "Copy" { 1 } else { 0 }
  expect tab.bounding_box(css("#sheet")) == place
}

test "a stroke that takes a minute is measured as one that takes a moment is" {
  tab = open_tab("/")
  write(tab, [(0.0, -6.0), (0.0, 0.0)])
  expect hand_in(tab) == ["The stem is 6 dots tall. Make it 5."]
  tab.click("Write it again")
  student.move_to(tab, 0.0, -6.0)
  tab.pointer_down()
  for y in -5..=0 {
    wait(10s)
    student.move_to(tab, 0.0, F64(y))
  }

  tab.pointer_up()
  expect hand_in(tab) == ["The stem is 6 dots tall. Make it 5."]
}

test "the nib's angle doesn't change a measure or the verdict" {
  tab = open_tab("/")
  tab.type("Nib angle", each("30", "80"))
  write(tab, [(0.0, -5.55), (0.8, 0.0)])
  expect hand_in(tab) == [] and verdict(tab) == "Accepted"
  expect tab.texts(css("tbody tr")) == ["stem, height 5 5½", "stem, lean ¼ ¾"]
}
