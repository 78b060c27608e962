// Which form of which letter is being practiced, at which stage, and what the teacher made of it.
import ../rules/album { Sample }
import ../rules/forms { Glyph }
import ../rules/gradebook { Gradebook }
import ../rules/ink { Numbered, Stroke }
import ../rules/keeping { Kept, Sheet }
import ../rules/progress { Stage }
import ../rules/teacher { Review, TooQuick }
import ../rules/writing
import ./drawer
import ./pen
import ./portfolio
import ./sheet

data Attempt { glyph: Glyph, marks: List<Numbered>, width: pen.Width }
type Reply = graded(review: Review, counted_as: Stage) | too_quick(lines: List<Stroke>)
data Checked { attempt: Attempt, reply: Reply }

pub var glyph = drawer.at_opening?.sheet.glyph else portfolio.record.first_unlearned()
pub var stage = drawer.at_opening?.sheet.stage else portfolio.record.stage_for(@glyph)

var checked: Checked? = none
var graded_marks = drawer.at_opening?.graded else Gradebook()
var has_opened = false

live attempt = Attempt { glyph: @glyph, marks: sheet.numbered, width: pen.width }

// A reply shows only while the ink and the nib are those that it was about.
live reply: Reply? = if @checked is some(checked) and checked.attempt == @attempt {
  checked.reply
} else {
  none
}

pub live review: Review? = if @reply is some(:graded(review, _)) { review } else { none }
pub live hurried_lines: List<Stroke> = if @reply is some(:too_quick(lines)) { lines } else { [] }
pub live is_too_quick = not @hurried_lines.is_empty()

// The red ink includes the model, so it goes as soon as the pen is down, or it could be traced.
pub live shows_red_ink = @review is not none and sheet.wet is none
pub live shows_model = @stage != :recall or @shows_red_ink
pub live is_accepted = @review is some(review) and review.verdict() != :again

pub live passed_as_copy_instead =
  @is_accepted and @reply is some(:graded(_, counted_as)) and counted_as != @stage

pub live can_move_on = @is_accepted and not @passed_as_copy_instead
pub live can_check = not sheet.marks.is_empty() and sheet.wet is none

// Opening the page isn't a change, so it leaves the drawer as it is.
task keep_each_change {
  restart on @glyph, @stage, sheet.numbered

  if @has_opened { keep() }
  @has_opened = true
}

fn keep() { drawer.put(keeping.merged(drawer.look(), own_work())) }

fn own_work() -> Kept {
  Kept {
    sheet: Sheet { glyph: @glyph, stage: @stage, marks: sheet.numbered },
    marks_made: sheet.marks_made,
    graded: @graded_marks,
  }
}

// Until a sheet is kept, it's the record that says where the page opens.
pub fn keep_place() {
  if drawer.look() is none { keep() }
}

// One button does both, so that it keeps the focus from one attempt to the next.
pub fn check_or_clear() {
  if not @can_check { return }
  if @review is none { return check() }
  @checked = none
  sheet.clear()
}

fn check() {
  (marks, width) = (sheet.numbered.map(mark => mark.stroke), pen.width)
  judged = teacher.judge(@glyph, marks, width) catch TooQuick(refusal) {
    @checked = Checked { attempt: @attempt, reply: :too_quick(refusal.lines) }
    return
  }

  // The record has first call on the browser's storage, so the sheet goes back in after it.
  before = drawer.take_out()

  // Another tab may have graded this ink since the page opened.
  if before is some(kept) { @graded_marks.copy_from(kept.graded, sheet.numbered) }
  counted_as = @graded_marks.enter(sheet.numbered, @stage)
  written = writing.read(marks, width)
  portfolio.add(@glyph, Sample {
    written,
    angle: pen.angle,
    stage: counted_as,
    verdict: judged.verdict(),
  })

  // A check doesn't change the sheet, so the one that was changed last stays in the drawer.
  after = keeping.merged(before, own_work())
  drawer.put(Kept { ..after, sheet: before?.sheet else after.sheet })
  @checked = Checked { attempt: @attempt, reply: :graded(judged, counted_as) }
}

// A new exercise gets a new sheet, so that a tracing can't be handed in as unaided work.
pub fn open(next_glyph: Glyph, next_stage: Stage) {
  if (next_glyph, next_stage) == (@glyph, @stage) { return }
  (@glyph, @stage, @checked) = (next_glyph, next_stage, none)
  sheet.start_over()
}

// One form gives the others away, so they're covered together.
pub fn is_covered(shown: Glyph) -> Bool { shown.letter == @glyph.letter and not @shows_model }

pub fn choose(chosen: Glyph) {
  if chosen != @glyph { open(chosen, portfolio.record.stage_for(chosen)) }
}
