// The ink on the sheet, and the stroke that's being written.
import extra/undo { History }
import ../rules/ink { Numbered, Point, Stroke }
import ./drawer
import ./saving

// Only the pointer that began a stroke can add to it, so a resting hand leaves no ink.
pub data WetStroke { pointer: Int, stroke: Stroke }

const undo_steps = 100

pub var numbered: List<Numbered> = drawer.at_opening?.sheet.marks else []
pub var wet: WetStroke? = none

var history = history_of(@numbered)

pub live marks: List<Stroke> = @numbered.map(mark => mark.stroke)
pub live can_undo = @history.can_undo()
pub live can_redo = @history.can_redo()

// Has a step for each mark, however many there are, as if they had just been written.
fn history_of(written: [Numbered]) -> History<List<Numbered>> {
  var steps = History<List<Numbered>>.new(max_steps: undo_steps + written.size)
  for count in 0..written.size { steps.record(written[..count]) }
  steps
}

// A stylus takes over from whatever is down, since a palm often lands before it does.
pub fn put_down(pointer: Int, at: Point, is_stylus: Bool) {
  if @wet is some(wet) and wet.pointer != pointer and not is_stylus { return }
  @wet = WetStroke { pointer, stroke: [at] }
}

pub fn move(pointer: Int, to: Point) {
  if @wet?.pointer != pointer { return }
  WetStroke { stroke, .. } = @wet.take() else return
  @wet = WetStroke { pointer, stroke: ink.extended(stroke, to) }
}

pub fn lift(pointer: Int) {
  if @wet is some(wet) and wet.pointer == pointer {
    mark = Numbered { number: saving.next_mark_number(), stroke: wet.stroke }
    @history.change(edit @numbered, it => it.push(mark))
    @wet = none
  }
}

// A stroke that the browser interrupts isn't what the student meant, so it's dropped.
pub fn abandon(pointer: Int) {
  if @wet?.pointer == pointer { @wet = none }
}

pub fn take_back() {
  @wet = none
  @history.undo(edit @numbered)
}

pub fn put_back() {
  @wet = none
  @history.redo(edit @numbered)
}

pub fn clear() {
  @wet = none
  @history.change(edit @numbered, it => it.clear())
}

// Unlike `clear`, this can't be undone.
pub fn start_over() {
  clear()
  @history = history_of([])
}
