// When From memory covers the model, and that there's nothing to trace after Trace.
import test_tabs { css, open_tab, wait }
import ./student { hand_in, write }

with test_tabs

test "from memory, the model is uncovered only while the corrections show" {
  tab = open_tab("/")
  tab.click("From memory")
  write(tab, [(0.0, 0.0), (-0.25, -5.0)])
  expect hand_in(tab) == ["This stroke runs backward. Start the stem at the red dot."]
  expect tab.count(css(".plate .line")) == 1 and tab.count(css("nav .covered")) == 0
  expect tab.texts(css(".instruction")) == ["Not yet. Each red number has a note."]
  tab.click("Write it again")
  expect tab.count(css(".plate .line")) == 0 and tab.count(css(".advice")) == 0
  expect tab.texts(css(".instruction")) == ["The model is covered. Write it unaided."]
  expect tab.count(css("nav .covered")) == 1
}

test "from memory, the red model can't be traced" {
  tab = open_tab("/")
  tab.click("Bāʾ")
  tab.click("From memory")
  write(tab, [(0.0, 1.4)])
  _ = hand_in(tab)
  expect tab.count(css(".red-model")) == 1
  student.move_to(tab, 2.7, -2.2)
  tab.pointer_down()
  student.move_to(tab, 3.0, -0.7)
  expect tab.count(css(".red-model")) == 0
}

test "after Trace, there's nothing under the pen to trace, and the sheet stays still" {
  set_time_limit(120s)
  tab = open_tab("/")

  // On a phone the model is above the sheet, so covering it mustn't change its height.
  (stage, width) = each(("Copy", 1280), ("From memory", 390))
  tab.resize(width, 800)
  tab.click("Bāʾ")
  tab.click(stage)
  (keys_before, keys_during) =
    each(("c", ""), ("c ctrl+z ctrl+shift+z", ""), ("s", ""), ("", "s c"))
  write(tab, [(2.7, -2.2), (3.0, -0.7)])
  for key in keys_before.words() { tab.press(key) }
  student.move_to(tab, 3.0, -0.7)
  place = tab.bounding_box(css("#sheet"))
  tab.pointer_down()
  student.move_to(tab, 1.0, -0.1)
  for key in keys_during.words() { tab.press(key) }
  wait(100ms)
  expect tab.count(css("#sheet path:not(.baseline, .ruling, .scale *, .ink *, .reed *)")) == 0
  expect tab.count(css(".plate .line")) == if stage == "Copy" { 1 } else { 0 }
  expect tab.bounding_box(css("#sheet")) == place
}
