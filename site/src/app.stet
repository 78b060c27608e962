import icons { Icon }
import site
import widgets/dialog
import widgets/shortcuts { Command }
import widgets/tooltips
import ./rules/forms
import ./rules/gradebook { Gradebook }
import ./rules/pace
import ./rules/teacher
import ./rules/writing
import ./state/demonstration
import ./state/drawer
import ./state/lesson
import ./state/pen
import ./state/portfolio
import ./state/sheet
import ./views/desk { Desk }
import ./views/help { Help }
import ./views/letters { Letters }
import ./views/model_card { ModelCard }
import ./views/my_alphabet { MyAlphabet }
import ./views/notes { Notes }
import ./views/pen_case { PenCase }

const config = site.Config { base: "./" }

// Whichever control does it, a grade is only ever recorded as the teacher gave it, for that letter
// and form, and with the ink that earned it, which wasn't hurried.
claim before portfolio.add(glyph, sample) {
  any teacher.judge(judged, marks, nib) returned review {
    judged == glyph
      and not pace.has_long_step(marks, nib)
      and sample.verdict == review.verdict()
      and any writing.read(kept, kept_nib) returned written {
        kept == marks and kept_nib == nib and sample.written == written
      }
  }
}

// A try is filed under the stage that the gradebook gave for that ink.
claim before portfolio.add(_, sample) {
  any Gradebook.enter(_, entered, _) returned counted_as {
    sample.stage == counted_as and any writing.read(marks, _) returned written {
      marks == entered.map(mark => mark.stroke) and sample.written == written
    }
  }
}

// A try that was too quick to read doesn't use up its ink.
claim before Gradebook.enter(_, _, _) { teacher.judge returned _ }

// The kept sheet is taken out of the browser's storage before a try is recorded.
claim before portfolio.add(_, _) { drawer.take_out returned _ }

claim before portfolio.erase() { dialog.confirm returned true }

// There's no other way to the record.
claim never uses Storage.set except [
  portfolio.add,
  portfolio.erase,
  pen.set_width,
  pen.set_angle,
  drawer.store,
]

type Shortcut = check | show | undo | redo | help

const commands: List<Command<Shortcut>> = [
  Command { id: :check, label: "Check my letter, or write it again", keys: "c" },
  Command { id: :show, label: "Show me", keys: "s" },
  Command { id: :undo, label: "Undo", keys: "mod+z" },
  Command { id: :redo, label: "Redo", keys: "mod+shift+z" },
  Command { id: :help, label: "Help", keys: "?" },
]

var shows_alphabet = false
var shows_help = false
var listener = shortcuts.Listener()

// An Arabic keyboard has Latin letters on its keys too, but doesn't type them. Its Shift+Z is a ~.
fn latin_key(event: KeyEvent) -> Text {
  if event.key == "؟" { return "?" }
  letter = event.code.strip_prefix("Key") else return event.key
  is_arabic = event.key.chars.all(typed => typed is 'ء'..='ي' | '~')
  if is_arabic { letter.lower_ascii() } else { event.key }
}

fn press(event: KeyEvent) {
  shortcut = @listener.press(KeyEvent { ..event, key: latin_key(event) }, commands) else return
  match shortcut {
    :check => if not event.repeat { lesson.check_or_clear() }
    :show => if demonstration.is_offered { demonstration.play() }
    :undo => sheet.take_back()
    :redo => sheet.put_back()
    :help => @shows_help = true
  }
}

view Page() {
  <div class="studio light" on.keydown={press(event)}>
    <header class="masthead">
      <h1>"Reed Pen " <span lang="ar">"مشق الحروف"</span></h1>
      <p class="tally">
        "{portfolio.record.learned_count(forms.standing_alone)} of 28 from memory"
      </p>
      <p class="joined-tally">"{portfolio.record.learned_count(forms.joined)} of 72 joined"</p>
      <button on.click={@shows_alphabet = true}><Icon name={icons.book_open}/>"My alphabet"</button>
      <button
        class="icon"
        aria-label="Help"
        data-tip="How your letters are judged"
        on.click={@shows_help = true}
      >
        <Icon name={icons.circle_question_mark}/>
      </button>
    </header>
    <Letters/>
    <main>
      <div class="lesson-side"><ModelCard/><PenCase/></div>
      <Desk/>
      <Notes/>
    </main>
    if @shows_alphabet { <MyAlphabet on.close={@shows_alphabet = false}/> }
    if @shows_help {
      <Help on.close={@shows_help = false}><shortcuts.Sheet commands={commands}/></Help>
    }
    <dialog.ConfirmDialog/>
    <tooltips.Tooltips/>
  </div>
}
