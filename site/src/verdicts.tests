// The verdict and the measures that a check gives, and how long they stay.
import test_tabs { css, open_tab }
import ./rules/forms { alone }
import ./student { hand_in, ink_count, verdict, write, write_body }

with test_tabs

test "a traced alif is excellent, and can be written again" {
  tab = open_tab("/")
  expect tab.is_disabled("Check my letter")
  write_body(tab, alone(:alif))
  expect hand_in(tab) == [] and verdict(tab) == "Excellent"
  tab.click("Write it again")
  expect ink_count(tab) == (0, 0) and verdict(tab) is none
}

test "an alif that's too tall is measured against the model" {
  tab = open_tab("/")
  write(tab, [(0.0, -6.5), (0.5, 0.0)])
  expect hand_in(tab) == ["The stem is 6½ dots tall. Make it 5."] and verdict(tab) == "Not yet"
  expect tab.texts(css("tbody tr")) == ["stem, height 5 6½", "stem, lean ¼ ½"]
  expect tab.texts(css(".wrong")) == ["6½"]
}

test "a verdict goes as soon as the ink or the nib changes" {
  tab = open_tab("/")
  write(tab, [(0.0, -5.5), (0.25, 0.0)])
  expect hand_in(tab) == [] and verdict(tab) == "Accepted"
  write(tab, [(2.0, -2.0)])
  expect verdict(tab) is none
  tab.click("Undo")
  expect verdict(tab) == "Accepted"
  tab.type("Nib width", "160")
  expect verdict(tab) is none
  expect hand_in(tab) == ["The stem is 11 dots tall. Make it 5."]
}

test "half the size is right for half the nib" {
  tab = open_tab("/")
  tab.type("Nib width", "160")
  write(tab, [(0.0, -2.5), (0.1, 0.0)])
  expect hand_in(tab) == [] and verdict(tab) == "Excellent"
}

test "a double click checks the letter, and doesn't wipe the corrections" {
  tab = open_tab("/")
  write(tab, [(0.0, -3.0), (0.25, 0.0)])
  tab.double_click("Check my letter")
  expect verdict(tab) == "Not yet"
}

test "the nib's angle doesn't change a measure or the verdict" {
  tab = open_tab("/")
  tab.type("Nib angle", each("30", "80"))
  write(tab, [(0.0, -5.55), (0.8, 0.0)])
  expect hand_in(tab) == [] and verdict(tab) == "Accepted"
  expect tab.texts(css("tbody tr")) == ["stem, height 5 5½", "stem, lean ¼ ¾"]
}
