import site
import widgets/tooltips
import ./state/lesson
import ./views/desk { Desk }
import ./views/letters { Letters }
import ./views/model_card { ModelCard }
import ./views/notes { Notes }
import ./views/pen_case { PenCase }

const config = site.Config { base: "./" }

view Page() {
  <div class="studio light">
    <header class="masthead">
      <h1>"Reed Pen " <span lang="ar">"مشق الحروف"</span></h1>
      <p class="tally">"{lesson.record.learned_count()} of 28 from memory"</p>
    </header>
    <Letters/>
    <main>
      <div class="lesson-side"><ModelCard/><PenCase/></div>
      <Desk/>
      <Notes/>
    </main>
    <tooltips.Tooltips/>
  </div>
}
