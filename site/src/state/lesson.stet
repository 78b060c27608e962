// Which form of which letter is being practiced, at which stage, and what the teacher made of it.
import ../rules/forms { Glyph }
import ../rules/ink { Numbered, Stroke }
import ../rules/progress { Stage }
import ../rules/teacher { Review, TooQuick }
import ../rules/writing
import ./drawer
import ./pen
import ./portfolio
import ./saving
import ./sheet

data Attempt { glyph: Glyph, marks: List<Numbered>, width: pen.Width }
type Reply = graded(review: Review, counted_as: Stage) | too_quick(lines: List<Stroke>)
data Checked { attempt: Attempt, reply: Reply }

pub var glyph = drawer.at_opening?.sheet.glyph else portfolio.record.first_unlearned()
pub var stage = drawer.at_opening?.sheet.stage else portfolio.record.stage_for(@glyph)

var checked: Checked? = none

live attempt = Attempt { glyph: @glyph, marks: sheet.numbered, width: pen.width }

// A reply shows only while the ink and the nib are those that it was about.
live reply: Reply? = if @checked is some(checked) and checked.attempt == @attempt {
  checked.reply
} else {
  none
}

pub live review: Review? = if @reply is some(:graded(review, _)) { review } else { none }
pub live hurried_lines: List<Stroke> = if @reply is some(:too_quick(lines)) { lines } else { [] }
pub live is_too_quick = not @hurried_lines.is_empty()

// The red ink includes the model, so it goes as soon as the pen is down, or it could be traced.
pub live shows_red_ink = @review is not none and sheet.wet is none
pub live shows_model = @stage != :recall or @shows_red_ink
pub live is_accepted = @review is some(review) and review.verdict() != :again

pub live passed_as_copy_instead =
  @is_accepted and @reply is some(:graded(_, counted_as)) and counted_as != @stage

pub live can_move_on = @is_accepted and not @passed_as_copy_instead
pub live can_check = not sheet.marks.is_empty() and sheet.wet is none

// One button does both, so that it keeps the focus from one attempt to the next.
pub fn check_or_clear() {
  if not @can_check { return }
  if @review is none { return check() }
  @checked = none
  sheet.clear()
}

fn check() {
  (marks, width) = (sheet.numbered.map(mark => mark.stroke), pen.width)
  judged = teacher.judge(@glyph, marks, width) catch TooQuick(refusal) {
    @checked = Checked { attempt: @attempt, reply: :too_quick(refusal.lines) }
    return
  }

  counted_as = saving.record_try(@glyph, writing.read(marks, width), judged.verdict())
  @checked = Checked { attempt: @attempt, reply: :graded(judged, counted_as) }
}

// A new exercise gets a new sheet, so that a tracing can't be handed in as unaided work.
pub fn open(next_glyph: Glyph, next_stage: Stage) {
  if (next_glyph, next_stage) == (@glyph, @stage) { return }
  (@glyph, @stage, @checked) = (next_glyph, next_stage, none)
  sheet.start_over()
}

// One form gives the others away, so they're covered together.
pub fn is_covered(shown: Glyph) -> Bool { shown.letter == @glyph.letter and not @shows_model }

pub fn choose(chosen: Glyph) {
  if chosen != @glyph { open(chosen, portfolio.record.stage_for(chosen)) }
}
