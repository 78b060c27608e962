// Which tries count as From memory, and which as a Copy.
import test_tabs { BrowserTab, css, open_tab }
import ./rules/forms { alone }
import ./student { hand_in, passed_stages, tallies, verdict, write, write_body, write_seen_at }

with test_tabs

fn from_memory(letter: Str) -> BrowserTab {
  tab = open_tab("/")
  tab.click(letter)
  tab.click("From memory")
  tab
}

fn hand_in_dotless_nun(tab: BrowserTab) {
  write_body(tab, alone(:nun))
  expect hand_in(tab) == ["Nūn has 1 dot, and you made none."]
}

fn dot_the_nun(tab: BrowserTab) { write(tab, [(-0.1, -1.7)]) }

fn write_short_alif(tab: BrowserTab) {
  write_seen_at(tab, List.filled_by(7, i => (0.025 * F64(i), 0.5 * F64(i) - 3.0)))
}

fn expect_excellent_copy(tab: BrowserTab) {
  expect hand_in(tab) == [] and verdict(tab) == "Excellent"
  expect tallies(tab)[0] == "0 of 28 from memory" and passed_stages(tab) == ["Copy"]
  why = "It counted as a Copy: some of this ink was graded before. Write it all again."
  expect tab.texts(css(".instruction, .as-copy")) == [why, why]
  expect tab.texts(css(".desk footer > :is(.end, .primary)")) == ["Write it again"]
}

test "a nun that's given its dot after the correction counts as a Copy" {
  set_time_limit(120s)
  tab = from_memory("Nūn")
  hand_in_dotless_nun(tab)
  dot_the_nun(tab)
  expect_excellent_copy(tab)
  tab.reload()
  tab.click("Nūn")
  expect passed_stages(tab) == ["Copy"]
  tab.click("My alphabet")
  expect student.kept(tab) == ["Nūn", "Alone Copy"]
}

test "a refused alif that passes with another nib counts as a Copy" {
  tab = from_memory("Alif")
  write_short_alif(tab)
  expect hand_in(tab) == ["The stem is 3 dots tall. Make it 5."]
  tab.type("Nib width", "200")
  expect_excellent_copy(tab)
}

test "a nun that's brought back by Undo is a Copy, and the same one written afresh isn't" {
  set_time_limit(120s)
  tab = from_memory("Nūn")
  hand_in_dotless_nun(tab)
  tab.click("Write it again")
  tab.click("Undo")
  dot_the_nun(tab)
  expect_excellent_copy(tab)
  tab.click("Write it again")
  write_body(tab, alone(:nun))
  dot_the_nun(tab)
  expect hand_in(tab) == [] and tallies(tab)[0] == "1 of 28 from memory"
  expect tab.texts(css(".desk footer > :is(.end, .primary)")) == ["Write it again", "Next: Hāʾ"]
}

test "the nib may be changed before the first check" {
  tab = from_memory("Alif")
  write_short_alif(tab)
  tab.type("Nib width", "200")
  expect hand_in(tab) == [] and verdict(tab) == "Excellent"
  expect tallies(tab)[0] == "1 of 28 from memory"
}

// Alif is written in two halves. A `dot` is a stray one, and a `flick` is too quick to read.
fn act(tab: BrowserTab, moves: Str) {
  for move in moves.words() {
    match move {
      "top" => write_seen_at(tab, [(0.0, -5.0), (0.06, -4.2), (0.12, -3.4), (0.18, -2.5)])
      "bottom" => write_seen_at(tab, [(0.18, -2.5), (0.22, -1.6), (0.24, -0.8), (0.25, 0.0)])
      "dot" => write_seen_at(tab, [(2.0, -2.0)])
      "flick" => write_seen_at(tab, [(2.0, -4.0), (2.0, 0.0)])
      "fine" => tab.type("Nib width", "260")
      "usual" => tab.type("Nib width", "320")
      "check" => tab.click("Check my letter")
      "again" => tab.click("Write it again")
      "undo" => tab.click("Undo")
      "redo" => tab.click("Redo")
      "clear" => tab.click("Clear")
      "reload" => tab.reload()
      else => panic("{move} isn't a move")
    }
  }
}

// Each way for a grade to be given, and then for the ink that got it to be on the sheet again.
test "ink that has been graded is a Copy, however it comes back" {
  set_time_limit(120s)
  tab = from_memory("Alif")
  act(
    tab,
    each(
      "top check bottom",
      "top bottom dot check undo",
      "top bottom fine check usual",
      "top bottom dot check undo undo undo redo redo",
      "top bottom dot check clear undo undo",
      "top bottom dot check again undo undo undo bottom",
      "top check again dot check undo undo bottom",
      "top check flick check undo bottom",
    ),
  )

  expect_excellent_copy(tab)
}

test "ink that has never been graded is From memory, whatever else has been" {
  set_time_limit(120s)
  tab = from_memory("Alif")
  act(
    tab,
    each(
      "top bottom undo redo clear undo",
      "top check undo top bottom",
      "top check bottom check clear top bottom",
      "top bottom clear dot check undo undo",
      "top bottom flick check undo",
    ),
  )

  expect hand_in(tab) == [] and tallies(tab)[0] == "1 of 28 from memory"
  expect tab.is_visible("Next: Bāʾ")
}

test "a reload doesn't make graded ink fresh" {
  set_time_limit(120s)
  tab = from_memory("Alif")
  act(
    tab,
    each(
      "top check reload bottom",
      "top check bottom reload reload",
      "top bottom dot check reload undo",
      "top check again undo reload undo redo bottom",
    ),
  )

  expect_excellent_copy(tab)
}

test "a reload doesn't make fresh ink look graded" {
  set_time_limit(120s)
  tab = from_memory("Alif")
  act(
    tab,
    each(
      "top reload bottom",
      "top check reload undo top bottom",
      "top check again reload top bottom",
      "top bottom flick check reload undo",
    ),
  )

  expect hand_in(tab) == [] and tallies(tab)[0] == "1 of 28 from memory"
}

test "in Trace and Copy, a letter that's mended still passes its own stage" {
  tab = open_tab("/")
  (stage, next) = each(("Trace", "Next: Copy"), ("Copy", "Next: From memory"))
  tab.click(stage)
  act(tab, "top check bottom check")
  expect passed_stages(tab) == [stage] and tab.is_visible(next)
  expect tab.texts(css(".instruction")) == ["Well written. The green dots measure your letter."]
}

test "a letter that was remembered stays so when its ink is graded again" {
  tab = from_memory("Alif")
  act(tab, "top bottom check again undo check")
  expect passed_stages(tab) == ["Copy", "From memory"] and tallies(tab)[0] == "1 of 28 from memory"
  tab.click("My alphabet")
  expect student.kept(tab) == ["Alif", "Alone From memory"]
}

test "old ink that's refused again isn't said to have counted" {
  tab = from_memory("Alif")
  act(tab, "top check dot check")
  expect tab.texts(css(".instruction")) == ["Not yet. Each red number has a note."]
  expect passed_stages(tab) == [] and tab.count(css(".as-copy")) == 0
}
