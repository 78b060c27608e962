// What a student does with the page, for its tests. Places are in dots of the nib that the page
// starts with, from the middle of the baseline.
import test_tabs { BrowserTab, css }

// The nib is 3.2 mm wide, and a dot is 1.4 times that.
pub const dot = 448.0

pub fn move_to(tab: BrowserTab, x: F64, y: F64) { tab.point_at(css("#sheet"), x * dot, y * dot) }

pub fn write(tab: BrowserTab, points: [(F64, F64)]) {
  move_to(tab, points[0].0, points[0].1)
  tab.pointer_down()
  for (x, y) in points[1..] { move_to(tab, x, y) }
  tab.pointer_up()
}

// How many lines and how many dots of the student's ink are on the sheet.
pub fn ink_count(tab: BrowserTab) -> (Int, Int) {
  (tab.count(css("#sheet .ink .line")), tab.count(css("#sheet .ink .dot")))
}
