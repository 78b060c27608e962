// Decides what the drawer holds, and when. A change to the record goes through here too, since the
// kept sheet has to make way for a try, and stay put through an erasing.
import ../rules/album { Sample }
import ../rules/forms { Glyph }
import ../rules/gradebook { Gradebook }
import ../rules/keeping { Kept, Sheet }
import ../rules/progress { Stage }
import ../rules/teacher { Verdict }
import ../rules/writing { Writing }
import ./drawer
import ./lesson
import ./pen
import ./portfolio
import ./sheet

// What this tab knows of the count and the gradebook that all tabs share.
var marks_made = drawer.at_opening?.marks_made else 0
var graded_marks = drawer.at_opening?.graded else Gradebook()

var has_opened = false

// Opening the page isn't a change, so it leaves the drawer as it is.
task keep_each_change {
  restart on lesson.glyph, lesson.stage, sheet.numbered

  if @has_opened { keep() }
  @has_opened = true
}

fn keep() { drawer.put(keeping.merged(drawer.look(), own_work())) }

fn own_work() -> Kept {
  Kept {
    sheet: Sheet { glyph: lesson.glyph, stage: lesson.stage, marks: sheet.numbered },
    marks_made: @marks_made,
    graded: @graded_marks,
  }
}

// A fresh mark gets a number that no tab has used.
pub fn next_mark_number() -> Int {
  @marks_made = max(@marks_made, drawer.look()?.marks_made else 0) + 1
  @marks_made
}

// Records the verdict on the ink that's on the sheet, and returns the stage that it counts as.
pub fn record_try(glyph: Glyph, written: Writing, verdict: Verdict) -> Stage {
  // The record has first call on the browser's storage, so the sheet goes back in after it.
  before = drawer.take_out()

  // Another tab may have graded this ink since the page opened.
  if before is some(kept) { @graded_marks.copy_from(kept.graded, sheet.numbered) }
  counted_as = @graded_marks.enter(sheet.numbered, lesson.stage)
  portfolio.add(glyph, Sample { written, angle: pen.angle, stage: counted_as, verdict })
  drawer.put(keeping.after_check(before, own_work()))
  counted_as
}

// Until a sheet is kept, it's the record that says where the page opens, so this one is kept now.
pub fn erase_record() {
  portfolio.erase()
  if drawer.look() is none { keep() }
}
