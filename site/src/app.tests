// Writing on the sheet, the help at each stage, Show me, the keys and small screens.
import test_tabs { css, open_tab, wait }
import ./student { dot, ink_count, move_to, verdict, write }

with test_tabs

test "a stroke is inked where it was written, by the chosen nib" {
  tab = open_tab("/")
  student.write_seen_at(tab, [(1.0, -4.0), (1.0, -2.0)])
  line = css("#sheet .ink .line")
  expect tab.attribute(line, "d")?.starts_with("M1.18 -4.31L1.18 -2.31L0.82 -1.69") == true
  tab.type("Nib angle", "30")
  expect tab.attribute(line, "d")?.starts_with("M1.31 -4.18L1.31 -2.18L0.69 -1.82") == true
}

test "a tap or a short pull makes a whole dot" {
  tab = open_tab("/")
  write(tab, [(0.0, -2.0)])
  write(tab, [(2.0, -2.0), (2.5, -1.6)])
  expect ink_count(tab) == (0, 2)
  expect tab.name_of(css("#sheet")) == "Your sheet, with 0 strokes and 2 dots"
}

test "a stroke or a clearing can be undone and redone" {
  tab = open_tab("/")
  expect tab.is_disabled("Undo") and tab.is_disabled("Redo") and tab.is_disabled("Clear")
  write(tab, [(0.0, -4.0), (0.0, 0.0)])
  write(tab, [(2.0, -2.0)])
  tab.click("Undo")
  expect ink_count(tab) == (1, 0)
  tab.click("Redo")
  tab.click("Clear")
  expect ink_count(tab) == (0, 0)
  tab.click("Undo")
  expect ink_count(tab) == (1, 1)
}

test "a pen that only hovers, or a right click, leaves no ink" {
  tab = open_tab("/")
  move_to(tab, 0.0, -4.0)
  move_to(tab, 0.0, 0.0)
  tab.right_click(css("#sheet"))
  expect ink_count(tab) == (0, 0)
}

test "a second finger leaves no ink, and an interrupted stroke is dropped" {
  tab = open_tab("/")
  sheet = css("#sheet")
  tab.finger_down(sheet, 0.0, -4.0 * dot)
  tab.finger_down(sheet, 3.0 * dot, dot, finger: 2)
  tab.finger_up(finger: 2)
  tab.finger_move(sheet, 0.0, 0.0)
  tab.finger_up()
  expect ink_count(tab) == (1, 0)
  tab.finger_down(sheet, dot, -4.0 * dot)
  tab.finger_move(sheet, dot, 0.0)
  expect ink_count(tab) == (2, 0)
  tab.cancel_touch()
  expect ink_count(tab) == (1, 0)
}

test "the nib is remembered" {
  tab = open_tab("/")
  tab.type("Nib angle", "45")
  tab.type("Nib width", "200")
  tab.reload()
  expect tab.texts(css(".setting .number")) == ["45°", "2.0 mm"]
}

test "there's less help at each stage" {
  tab = open_tab("/")
  tab.click("Ẓāʾ")
  expect (tab.count(css(".pale .line")), tab.count(css(".pale .dot"))) == (2, 1)
  expect tab.texts(css(".start text")) == ["1", "2"]
  write(tab, [(2.0, -1.0), (-2.0, 0.0)])
  expect tab.texts(css(".start text")) == ["2"]
  tab.click("Copy")
  expect tab.count(css(".pale")) == 0 and tab.count(css(".ruling")) == 12
  tab.click("From memory")
  expect tab.count(css(".pale")) == 0 and tab.count(css(".ruling")) == 0
}

test "a tracing can't be carried into a later stage, even by Undo" {
  tab = open_tab("/")
  write(tab, [(0.0, -5.0), (0.0, 0.0)])
  tab.click("From memory")
  expect ink_count(tab) == (0, 0) and tab.is_disabled("Undo")
}

test "choosing the letter or the stage that's already open keeps the ink" {
  tab = open_tab("/")
  tab.click("Copy")
  write(tab, [(0.0, -5.0), (0.0, 0.0)])
  tab.click("Alif")
  tab.click("Copy")
  expect ink_count(tab) == (1, 0)
  tab.click("Bāʾ")
  expect ink_count(tab) == (0, 0)
}

test "the model is shown with its measures, except from memory" {
  tab = open_tab("/")
  expect tab.count(css(".plate .diamond")) == 5

  // Bāʾ has a tooth of a dot and a half, and a dish of six.
  tab.click("Bāʾ")
  expect tab.texts(css(".model h2")) == ["Bāʾ باء"]
  expect tab.count(css(".plate .diamond")) == 2 + 6
  tab.click("From memory")
  expect tab.count(css(".plate .line, .plate .diamond")) == 0
}

test "Show me writes the body and then the dots, and leaves the sheet clean" {
  tab = open_tab("/")
  tab.click("Tāʾ")
  tab.click("Show me")
  wait(1s)
  expect tab.count(css(".demonstration path")) == 1
  wait(3s)
  expect tab.count(css(".demonstration .dot")) == 2
  wait(2s)
  expect tab.count(css(".demonstration")) == 0 and tab.is_disabled("Check my letter")
}

test "the teacher stops showing when the student writes, or turns to memory" {
  tab = open_tab("/")
  tab.click("Show me")
  wait(600ms)
  expect tab.count(css(".demonstration")) == 1
  write(tab, [(0.0, -2.0)])
  expect tab.count(css(".demonstration")) == 0
  tab.click("Show me")
  tab.click("From memory")
  expect tab.count(css(".demonstration")) == 0 and not tab.is_visible("Show me")
}

test "the keys do what the help says" {
  tab = open_tab("/")
  write(tab, [(0.0, -5.0), (0.25, 0.0)])
  tab.press("ctrl+z")
  expect ink_count(tab) == (0, 0)
  tab.press("ctrl+shift+z")
  tab.key_down("c")
  tab.key_repeat("c")
  tab.key_up("c")
  expect verdict(tab) == "Excellent"
  tab.press("s")
  expect tab.count(css(".demonstration")) == 1
  tab.click("From memory")
  tab.press("s")
  expect tab.count(css(".demonstration")) == 0
  tab.press("?")
  expect tab.is_visible("Back to the sheet")
}

test "a letter can't be checked while the pen is still down on an extra dot" {
  tab = open_tab("/")
  write(tab, [(0.0, -5.0), (0.25, 0.0)])
  move_to(tab, 2.0, -2.0)
  tab.pointer_down()
  tab.press("c")
  expect verdict(tab) is none
  tab.pointer_up()
  tab.press("c")
  expect verdict(tab) == "Not yet"
}

test "the page fits a phone and a tablet, where the ink still lands under the pen" {
  tab = open_tab("/")
  tab.resize(each(360, 820), 800)
  write(tab, [(0.0, -5.0), (0.25, 0.0)])
  tab.click("Check my letter")
  expect tab.texts(css("tbody tr")) == ["stem, height 5 5", "stem, lean ¼ ¼"]
  expect verdict(tab) == "Excellent" and not tab.overflows_horizontally(css("html"))
}

test "the page survives being used at random" {
  set_time_limit(120s)
  tab = open_tab("/")
  tab.run_random_steps(40)
  expect tab.count(css("#sheet")) == 1
}
