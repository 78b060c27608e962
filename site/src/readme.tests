// The example in README.md, a step at a time.
import test_tabs { css, open_tab, wait }
import ./rules/forms { alone }
import ./student { hand_in, middles, open_exercise, verdict, write, write_body }

test "README.md's example runs as it's shown" with test_tabs {
  set_time_limit(120s)
  tab = open_tab("/")
  tab.click(css("nav button:nth-of-type(2)"))
  expect open_exercise(tab) == ["Bāʾ", "Alone", "Trace"] and tab.is_visible(css(".pale"))
  tab.click("Show me")
  wait(1s)
  expect tab.count(css(".demonstration")) == 1

  write_body(tab, alone(:ba))
  expect hand_in(tab) == ["Bāʾ has 1 dot, and you made none."] and verdict(tab) == "Not yet"
  expect tab.texts(css(".red text")) == ["1"]

  write(tab, middles(tab, ".red .outline"))
  expect hand_in(tab) == [] and verdict(tab) == "Excellent"
  expect tab.texts(css("tbody tr")) == ["tooth, height 1½ 1½", "dish, width 6 6"]

  tab.click("Next: Copy")
  expect open_exercise(tab) == ["Bāʾ", "Alone", "Copy"]
}
