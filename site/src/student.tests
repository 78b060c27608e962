// What a student does with the page, for its tests. Places are in dots of the nib that the page
// starts with, from the middle of the baseline.
import test_tabs { BrowserTab, css, open_tab }
import ./rules/curves { Curve }
import ./rules/forms { Glyph }
import ./rules/hand
import ./rules/model

// The nib is 3.2 mm wide, and a dot is 1.4 times that.
pub const dot = 448.0

// How many dots a careful pen goes between two places where it's seen.
const usual_step = 0.3

pub fn move_to(tab: BrowserTab, x: F64, y: F64) { tab.point_at(css("#sheet"), x * dot, y * dot) }

// The pen is seen often enough along the way for even the finest nib.
pub fn write(tab: BrowserTab, points: [(F64, F64)]) {
  write_seen_at(tab, hand.in_steps(hand.through(points), 0.6).map(point => (point.x, point.y)))
}

// The pen is seen at these places alone.
pub fn write_seen_at(tab: BrowserTab, points: [(F64, F64)]) {
  move_to(tab, points[0].0, points[0].1)
  tab.pointer_down()
  for (x, y) in points[1..] { move_to(tab, x, y) }
  tab.pointer_up()
}

// Takes a mark that's placed as the model's are, and lays it over the pale model, as places that
// are about `step` dots apart.
pub fn over_model(glyph: Glyph, mark: Curve, step: F64 = usual_step) -> List<(F64, F64)> {
  hand.evenly(mark, step).map(place => (place.x + model.centering(glyph), place.y))
}

pub fn write_over(tab: BrowserTab, glyph: Glyph, marks: [Curve], step: F64 = usual_step) {
  for mark in marks { write_seen_at(tab, over_model(glyph, mark, step: step)) }
}

// Traces a letter's strokes, and leaves out its dots.
pub fn write_body(tab: BrowserTab, glyph: Glyph) { write_over(tab, glyph, glyph.shape().curves()) }

// How many lines and how many dots of the student's ink are on the sheet.
pub fn ink_count(tab: BrowserTab) -> (Int, Int) {
  (tab.count(css("#sheet .ink .line")), tab.count(css("#sheet .ink .dot")))
}

// The outline of each of the student's lines, and then of each dot.
pub fn inked(tab: BrowserTab) -> List<Text?> {
  List.filled_by(tab.count(css("#sheet .ink path")), i => {
    tab.attribute(css("#sheet .ink path:nth-of-type({i + 1})"), "d")
  })
}

pub fn verdict(tab: BrowserTab) -> Text? { tab.texts(css(".verdict > :first-child")).first() }

// Checks the letter, and returns the corrections.
pub fn hand_in(tab: BrowserTab) -> List<Text> {
  tab.click("Check my letter")
  tab.texts(css(".corrections p"))
}

pub fn choose(tab: BrowserTab, glyph: Glyph) {
  tab.click(glyph.letter.title)
  tab.click(glyph.form.title)
}

// The letter, the form and the stage that are open. The model's card has to name the same letter.
pub fn open_exercise(tab: BrowserTab) -> List<Text> {
  title = tab.name_of(css("nav [aria-pressed=true]"))
  expect tab.has_text(css(".model h2"), title)
  [title] + tab.texts(css("[role=tab][aria-selected=true]"))
}

pub fn passed_stages(tab: BrowserTab) -> List<Text> {
  tab.texts(css(".desk [role=tab]:has(.pip.accepted, .pip.excellent)"))
}

pub fn tallies(tab: BrowserTab) -> List<Text> { tab.texts(css(".tally, .joined-tally")) }

// The middle of each match, to a tenth of a dot. The sheet is 6400 high, with its baseline at 3500.
pub fn middles(tab: BrowserTab, selector: Str) -> List<(F64, F64)> {
  sheet = tab.bounding_box(css("#sheet"))
  scale = 6400.0 / sheet.height
  tab.bounding_boxes(css(selector)).map(box => {
    x = (box.x + box.width / 2.0 - sheet.x - sheet.width / 2.0) * scale
    y = (box.y + box.height / 2.0 - sheet.y) * scale - 3500.0
    ((x / dot).round_to(1), (y / dot).round_to(1))
  })
}

// The letters that have the student's own tries in My alphabet, each followed by those tries.
pub fn kept(tab: BrowserTab) -> List<Text> {
  tab.texts(css(".letter-forms:has(.own) h3, .cell:has(.own)"))
}

// Opens the page on a form, and writes the marks over its pale model.
pub fn traced(glyph: Glyph, marks: [Curve]) -> BrowserTab {
  tab = open_tab("/")
  choose(tab, glyph)
  write_over(tab, glyph, marks)
  tab
}

pub fn hand_in_alif(tab: BrowserTab, height: F64) {
  write(tab, [(0.0, -height), (0.25, 0.0)])
  _ = hand_in(tab)
}

// Chooses a form, and passes it at the stage that opens.
pub fn pass(tab: BrowserTab, glyph: Glyph) {
  choose(tab, glyph)
  write_over(tab, glyph, hand.model(glyph))
  expect hand_in(tab) == []
}

// How many exercises are marked as accepted, and how many as excellent.
pub fn pips(tab: BrowserTab) -> (Int, Int) {
  (tab.count(css("nav .pip.accepted")), tab.count(css("nav .pip.excellent")))
}
