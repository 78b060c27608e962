import icons { Icon }
import site
import widgets/dialog
import widgets/tooltips
import ./state/portfolio
import ./views/desk { Desk }
import ./views/letters { Letters }
import ./views/model_card { ModelCard }
import ./views/my_alphabet { MyAlphabet }
import ./views/notes { Notes }
import ./views/pen_case { PenCase }

const config = site.Config { base: "./" }

view Page() {
  var shows_alphabet = false

  <div class="studio light">
    <header class="masthead">
      <h1>"Reed Pen " <span lang="ar">"مشق الحروف"</span></h1>
      <p class="tally">"{portfolio.record.learned_count()} of 28 from memory"</p>
      <button on.click={@shows_alphabet = true}><Icon name={icons.book_open}/>"My alphabet"</button>
    </header>
    <Letters/>
    <main>
      <div class="lesson-side"><ModelCard/><PenCase/></div>
      <Desk/>
      <Notes/>
    </main>
    if @shows_alphabet { <MyAlphabet on.close={@shows_alphabet = false}/> }
    <dialog.ConfirmDialog/>
    <tooltips.Tooltips/>
  </div>
}
