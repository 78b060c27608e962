// Which letter is being practiced, and at which stage.
import ../rules/alphabet { Letter }
import ../rules/progress { Stage }
import ./sheet

pub var letter = Letter.alif
pub var stage = Stage.trace

pub live shows_model = @stage != :recall

// A new exercise gets a new sheet, so that a tracing can't be handed in as unaided work.
pub fn open(next_letter: Letter, next_stage: Stage) {
  if (next_letter, next_stage) == (@letter, @stage) { return }
  (@letter, @stage) = (next_letter, next_stage)
  sheet.start_over()
}

pub fn choose(chosen: Letter) {
  if chosen != @letter { open(chosen, :trace) }
}
