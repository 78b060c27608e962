// The sheet, with its buttons.
import icons { Icon }
import widgets/tabs
import ../rules/progress { Stage }
import ../state/lesson
import ../state/sheet
import ./paper { Paper }

pub view Desk() {
  <section class="desk" aria-label="Your sheet">
    <header>
      <tabs.Tabs
        id="stages"
        aria-label="Stage"
        items={Stage.all}
        selected={lesson.stage}
        on.select={lesson.open(lesson.letter, value)}
      >
        view label(stage) { {stage.title} }
      </tabs.Tabs>
    </header>
    <tabs.Panel id="stages" class="page">
      <p class="instruction">{lesson.stage.instruction}</p>
      <Paper/>
    </tabs.Panel>
    <footer>
      <button
        class="ghost icon"
        aria-label="Undo"
        disabled={not sheet.can_undo}
        on.click={sheet.take_back()}
      >
        <Icon name={icons.undo_2}/>
      </button>
      <button
        class="ghost icon"
        aria-label="Redo"
        disabled={not sheet.can_redo}
        on.click={sheet.put_back()}
      >
        <Icon name={icons.redo_2}/>
      </button>
      <button class="ghost" disabled={sheet.marks.is_empty()} on.click={sheet.clear()}>
        <Icon name={icons.eraser}/>"Clear"
      </button>
    </footer>
  </section>
}
