// Letters that are written slowly, and too quickly for the page to know where the pen went.
import test_tabs { BrowserTab, css, open_tab, wait }
import ./rules/forms { alone }
import ./student { hand_in, ink_count, tallies, verdict, write, write_over, write_seen_at }

with test_tabs

fn expect_too_quick(tab: BrowserTab) {
  expect tab.texts(css(".notes h2")) == ["Too quick to read"] and verdict(tab) is none
  expect tab.count(css(".corrections, .measurements, .red, .red-model, .confirmed")) == 0
}

test "a hurried sin isn't told of faults that it doesn't have" {
  tab = open_tab("/")
  tab.click("Sīn")
  teeth = [(3.1, -1.5), (2.6, 0.0), (1.7, -0.7), (0.2, -0.4)]
  write_seen_at(tab, teeth + [(0.2, 0.2), (-0.8, 1.8), (-2.7, 1.8), (-3.2, 0.0), (-3.0, -0.4)])
  expect hand_in(tab) == []
  expect_too_quick(tab)
  expect ink_count(tab) == (1, 0)
}

test "a ba that's too wide doesn't pass by being rushed" {
  tab = open_tab("/")
  tab.click("Bāʾ")
  dish = [(3.1, -0.5), (1.2, -0.1), (-0.8, 0.0), (-2.8, -0.2), (-3.2, -1.9)]
  write_seen_at(tab, [(3.2, -2.2)] + dish)
  write(tab, [(-0.1, 1.4)])
  _ = hand_in(tab)
  expect_too_quick(tab)
  expect tab.attribute("Bāʾ", "data-tip") == "Bāʾ: 0 of 3 stages passed"
  expect not tab.is_visible("Next: Copy")
  tab.click("My alphabet")
  expect tab.count(css(".own")) == 0
}

test "a step of 1.2 dots is read and one of 1.3 isn't, in large writing and in small" {
  tab = open_tab("/")
  (nib, zoom) = each(("320", 1.0), ("160", 0.5))
  (second, heading) = each((-3.8, "Excellent"), (-3.7, "Too quick to read"))
  tab.type("Nib width", nib)
  stem = [(0.0, -5.0), (0.06, second), (0.12, -2.6), (0.18, -1.4), (0.24, -0.2), (0.25, 0.0)]
  write_seen_at(tab, stem.map(((x, y)) => (x * zoom, y * zoom)))
  _ = hand_in(tab)
  expect (verdict(tab) else tab.texts(css(".notes h2"))[0]) == heading
}

test "from memory, a hurried stem is picked out, and can be written again at no cost" {
  set_time_limit(120s)
  tab = open_tab("/")
  tab.click("Ṭāʾ")
  tab.click("From memory")
  [body, stem] = alone(:tah).shape().curves() else panic("a tah has two strokes")
  write_over(tab, alone(:tah), [body])
  write_over(tab, alone(:tah), [stem], step: 2.0)
  _ = hand_in(tab)
  expect_too_quick(tab)
  expect tab.count(css("#sheet .hurried")) == 1
  picked = tab.bounding_box(css("#sheet .hurried"))
  expect picked.height > 2.0 * picked.width
  expect tab.count(css(".plate .line")) == 0 and tab.count(css("nav .covered")) == 1
  tab.click("Undo")
  expect tab.count(css("#sheet .hurried")) == 0
  write_over(tab, alone(:tah), [stem])
  expect hand_in(tab) == [] and verdict(tab) == "Excellent"
  expect tallies(tab)[0] == "1 of 28 from memory"
}

test "each hurried line is picked out, by the nib that's set at the check" {
  tab = open_tab("/")
  write_seen_at(tab, [(2.0, -3.0), (2.0, -2.0), (2.0, -1.0)])
  write(tab, [(0.0, -3.0), (0.0, -1.0)])
  write_seen_at(tab, [(-2.0, -3.0), (-2.0, -2.0), (-2.0, -1.0)])
  tab.type("Nib width", "160")
  _ = hand_in(tab)
  expect_too_quick(tab)
  expect tab.count(css("#sheet .hurried")) == 2
  expect tab.is_visible("Undo the 2 lines in blue, and write them again more slowly.")
  tab.type("Nib width", "320")
  expect tab.count(css("#sheet .hurried")) == 0
  _ = hand_in(tab)
  expect verdict(tab) == "Not yet"
}

test "checking a hurried line stops Show me, and checking it again leaves it on the sheet" {
  tab = open_tab("/")
  write_seen_at(tab, [(0.0, -5.0), (0.25, 0.0)])
  tab.press("s")
  expect tab.count(css(".demonstration")) == 1
  tab.press("c")
  expect tab.count(css(".demonstration")) == 0
  tab.press("c")
  expect_too_quick(tab)
  expect ink_count(tab) == (1, 0)
}

test "on a phone, either way up, the reason is in view with the button that was pressed" {
  tab = open_tab("/")
  (width, height) = each((360, 640), (640, 360))
  tab.resize(width, height)
  write_seen_at(tab, [(0.0, -5.0), (0.25, 0.0)])
  _ = hand_in(tab)
  expect tab.texts(css(".instruction"))
    == ["Too quick to read. Undo the line in blue, and write it again more slowly."]
  for shown in [".instruction", ".desk .end"] {
    box = tab.bounding_box(css(shown))
    expect box.y >= 0.0 and box.y + box.height <= F64(height + 1)
  }
}

test "the help gives the limit" {
  tab = open_tab("/")
  tab.click("Help")
  expect tab.has_text(css(".help"), "more than 1¼ dots")
}

test "a stroke that takes a minute is measured as one that takes a moment is" {
  tab = open_tab("/")
  write(tab, [(0.0, -6.0), (0.0, 0.0)])
  expect hand_in(tab) == ["The stem is 6 dots tall. Make it 5."]
  tab.click("Write it again")
  student.move_to(tab, 0.0, -6.0)
  tab.pointer_down()
  for y in -5..=0 {
    wait(10s)
    student.move_to(tab, 0.0, F64(y))
  }

  tab.pointer_up()
  expect hand_in(tab) == ["The stem is 6 dots tall. Make it 5."]
}
