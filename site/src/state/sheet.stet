// The ink on the sheet, and the stroke that's being written.
import extra/undo { History }
import ../rules/ink { Numbered, Point, Stroke }

// Only the pointer that began a stroke can add to it, so a resting hand leaves no ink.
pub data WetStroke { pointer: Int, stroke: Stroke }

pub var numbered = List<Numbered>()
pub var wet: WetStroke? = none

var history = History<List<Numbered>>.new(max_steps: 100)
var marks_made = 0

pub live marks: List<Stroke> = @numbered.map(mark => mark.stroke)
pub live can_undo = @history.can_undo()
pub live can_redo = @history.can_redo()

// A stylus takes over from whatever is down, since a palm often lands before it does.
pub fn put_down(pointer: Int, at: Point, is_stylus: Bool) {
  if @wet is some(wet) and wet.pointer != pointer and not is_stylus { return }
  @wet = WetStroke { pointer, stroke: [at] }
}

pub fn move(pointer: Int, to: Point) {
  if @wet?.pointer != pointer { return }
  WetStroke { stroke, .. } = @wet.take() else return
  @wet = WetStroke { pointer, stroke: ink.extended(stroke, to) }
}

pub fn lift(pointer: Int) {
  if @wet is some(wet) and wet.pointer == pointer {
    @marks_made += 1
    mark = Numbered { number: @marks_made, stroke: wet.stroke }
    @history.change(edit @numbered, it => it.push(mark))
    @wet = none
  }
}

// A stroke that the browser interrupts isn't what the student meant, so it's dropped.
pub fn abandon(pointer: Int) {
  if @wet?.pointer == pointer { @wet = none }
}

pub fn take_back() {
  @wet = none
  @history.undo(edit @numbered)
}

pub fn put_back() {
  @wet = none
  @history.redo(edit @numbered)
}

pub fn clear() {
  @wet = none
  @history.change(edit @numbered, it => it.clear())
}

// Unlike `clear`, this can't be undone.
pub fn start_over() {
  clear()
  @history.clear()
}
