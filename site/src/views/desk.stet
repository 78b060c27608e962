// The sheet, with its buttons.
import icons { Icon }
import widgets/tabs
import ../rules/progress { Stage }
import ../rules/wording
import ../state/demonstration
import ../state/lesson
import ../state/portfolio
import ../state/sheet
import ./letters { Pip }
import ./paper { Paper }

// On a phone the notes are below the sheet, so the sheet itself says how the letter did.
live instruction: Text = match lesson.review {
  none if lesson.is_too_quick =>
    "Too quick to read. {wording.ask_for_slower(lesson.hurried_lines.size)}"
  none => lesson.stage.instruction
  some(_) if lesson.passed_as_copy_instead => wording.counted_as_copy
  some(_) if lesson.is_accepted => "Well written. The green dots measure your letter."
  some(_) => "Not yet. Each red number has a note."
}

pub view Desk() {
  <section class="desk" aria-label="Your sheet">
    <header>
      <tabs.Tabs
        id="stages"
        aria-label="Stage"
        items={Stage.all}
        selected={lesson.stage}
        on.select={lesson.open(lesson.glyph, value)}
      >
        view label(stage) {
          <Pip glyph={lesson.glyph} stage={stage}/> {stage.title}
        }
      </tabs.Tabs>
      if demonstration.is_offered {
        <button class="ghost small" on.click={demonstration.play()}>
          <Icon name={icons.play}/>"Show me"
        </button>
      }
    </header>
    <tabs.Panel id="stages" class="page">
      <p class="instruction" class.notice={lesson.is_too_quick or lesson.passed_as_copy_instead}>
        {@instruction}
      </p>
      <Paper/>
    </tabs.Panel>
    <footer><EditButtons/><CheckButtons/></footer>
  </section>
}

view EditButtons() {
  <button
    class="ghost icon"
    aria-label="Undo"
    disabled={not sheet.can_undo}
    on.click={sheet.take_back()}
  >
    <Icon name={icons.undo_2}/>
  </button>
  <button
    class="ghost icon"
    aria-label="Redo"
    disabled={not sheet.can_redo}
    on.click={sheet.put_back()}
  >
    <Icon name={icons.redo_2}/>
  </button>
  <button
    class="ghost"
    aria-label="Clear"
    disabled={sheet.marks.is_empty()}
    on.click={sheet.clear()}
  >
    <Icon name={icons.eraser}/><span class="wide-only">"Clear"</span>
  </button>
}

view CheckButtons() {
  // The second half of a double click would wipe the corrections before they were read.
  <button
    class="end"
    class.primary={not lesson.can_move_on}
    disabled={not lesson.can_check}
    on.click={if event.click_count < 2 { lesson.check_or_clear() }}
  >
    if lesson.review is none { "Check my letter" } else { "Write it again" }
  </button>
  if lesson.can_move_on {
    (glyph, stage) = portfolio.record.after(lesson.glyph, lesson.stage)
    <button class="primary" on.click={lesson.open(glyph, stage)}>
      "Next: {if glyph == lesson.glyph { stage.title } else { glyph.title() }}"
    </button>
  }
}
