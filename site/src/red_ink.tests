// Reads the teacher's red marks, and the sheet's guides, back from the screen.
import test_tabs { css, open_tab }
import ./rules/forms { Glyph, alone }
import ./student { hand_in, middles, write, write_body }

with test_tabs

test "five red dots stand beside an alif of seven, whose height is bracketed" {
  tab = open_tab("/")
  write(tab, [(2.0, -7.0), (2.0, 0.0)])
  _ = hand_in(tab)
  expect middles(tab, ".red .diamond")
    == [(2.9, -0.5), (2.9, -1.5), (2.9, -2.5), (2.9, -3.5), (2.9, -4.5)]
  expect middles(tab, ".red .bracket") == [(2.9, -3.5)]
  expect middles(tab, ".red-model") == [(2.0, -2.5)]
}

test "red dots fill the gap under a floating letter" {
  tab = open_tab("/")
  write(tab, [(-1.0, -7.0), (-1.0, -2.0)])
  expect hand_in(tab) == ["The letter sits 2 dots too high."]
  expect middles(tab, ".red .diamond") == [(-1.0, -1.5), (-1.0, -0.5)]
}

test "red dots lead from a leaning stem's foot to where it belongs" {
  tab = open_tab("/")
  write(tab, [(-0.25, -5.0), (2.0, 0.0)])
  _ = hand_in(tab)
  expect middles(tab, ".red .diamond") == [(1.5, 0.0), (0.5, 0.0)]
}

test "a red dot marks where a backward stroke should start" {
  tab = open_tab("/")
  write(tab, [(1.0, 0.0), (1.0, -5.0)])
  _ = hand_in(tab)
  expect middles(tab, ".red .spot") == [(1.0, -5.0)]
  expect middles(tab, ".red .pen-line") == [(1.0, -4.0)]
}

test "a red arrow leads to the left along a dish, where the pen went back to the right" {
  tab = open_tab("/")
  tab.click("Bāʾ")
  onward = [(-2.5, -0.2), (-3.0, -1.0), (-2.8, -1.9)]
  write(tab, [(2.7, -2.2), (3.0, -0.7), (1.0, -0.1), (-2.0, 0.0), (1.0, -0.1)] + onward)
  write(tab, [(0.0, 1.4)])
  expect hand_in(tab) == ["The pen goes the wrong way in the dish. Follow the red arrow."]
  expect middles(tab, ".red .spot") == [(1.0, -0.1)]
  expect middles(tab, ".red .pen-line") == [(0.0, 0.0)]
}

test "a misplaced dot is ringed, and its place is outlined" {
  tab = open_tab("/")
  tab.click("Bāʾ")
  write_body(tab, alone(:ba))
  write(tab, [(1.0, -2.0)])
  _ = hand_in(tab)
  expect middles(tab, ".red .ring") == [(1.0, -2.0)]
  expect middles(tab, ".red .outline") == [(-0.1, 1.4)]
}

test "each note's number is beside the fault that it's about" {
  tab = open_tab("/")
  write(tab, [(-4.0, -3.0), (-4.0, 0.0)])
  write(tab, [(4.0, 2.0)])
  expect hand_in(tab)
    == ["The stem is 3 dots tall. Make it 5.", "Alif has no dots, and you made 1."]
  expect tab.texts(css(".red text")) == ["1", "2"]
  expect middles(tab, ".red .label circle") == [(-2.1, -1.5), (5.0, 2.0)]
}

test "an accepted letter is measured, with nothing in red" {
  tab = open_tab("/")
  write_body(tab, alone(:alif))
  _ = hand_in(tab)
  expect tab.count(css(".confirmed .diamond")) == 5 and tab.count(css(".red, .red-model")) == 0
}

test "six red dots lie along a dish of eight" {
  tab = open_tab("/")
  tab.click("Bāʾ")
  write(tab, [(3.7, -2.2), (4.0, -0.7), (0.0, 0.0), (-3.0, 0.0), (-4.0, -1.0), (-3.8, -1.9)])
  write(tab, [(0.0, 1.4)])
  expect hand_in(tab) == ["The dish is 8 dots wide. Make it 6."]
  expect middles(tab, ".red .diamond").map(((x, _)) => x) == [3.5, 2.5, 1.5, 0.5, -0.5, -1.5]
  expect middles(tab, ".red .bracket").map(((x, _)) => x) == [0.0]
}

test "the pale alif and the scale stand on the baseline, and shrink with the nib" {
  tab = open_tab("/")
  expect middles(tab, ".scale, .pale") == [(6.0, -2.5), (0.0, -2.5)]
  tab.type("Nib width", "200")
  expect middles(tab, ".scale, .pale") == [(6.0, -1.6), (0.0, -1.6)]
}

test "another form's note comes before the body's, and each red number is beside its own" {
  set_time_limit(120s)
  tab = open_tab("/")
  student.choose(tab, Glyph { letter: :waw, form: :final })
  write_body(tab, alone(:waw))
  expect hand_in(tab) == [
    "This is the Alone form of Wāw, which isn't the one that you chose.",
    "The right join is missing.",
  ]
  expect tab.texts(css(".red text")) == ["1", "2"]
  expect middles(tab, ".red .label circle") == [(2.4, -1.2), (2.4, 0.9)]
}
