import icons { Icon }
import widgets/dialog
import ../rules/album { Sample }
import ../rules/alphabet { Letter }
import ../rules/forms
import ../rules/model
import ../state/lesson
import ../state/portfolio
import ./strokes { Miniature }

fn confirm_erasing() {
  detail = "Your alphabet and the stages that you've passed will be gone for good."
  if await dialog.confirm(
    "Erase your progress?",
    detail: detail,
    accept: "Erase",
    is_destructive: true,
  ) {
    portfolio.erase()
  }
}

pub view MyAlphabet(on.close) {
  <dialog.Dialog class="album" aria-labelledby="album-title" on.close={on.close()}>
    <header>
      <hgroup>
        <h2 id="album-title">"The alphabet in your hand"</h2>
        <p>
          "{portfolio.best_tries.count(forms.standing_alone)} of 28 letters. Your best accepted try at each is kept here."
        </p>
      </hgroup>
      <button class="ghost icon" aria-label="Close" on.click={on.close()}>
        <Icon name={icons.x}/>
      </button>
    </header>
    <div class="cells" dir="rtl">
      for letter in Letter.all {
        <button
          class="plain cell"
          dir="ltr"
          on.click={
            lesson.choose(forms.alone(letter))
            on.close()
          }
        >
          <Cell letter={letter} sample={portfolio.best_tries.sample(forms.alone(letter))}/>
        </button>
      }
    </div>
    <footer>
      <button class="ghost" on.click={await confirm_erasing()}>"Erase my progress"</button>
      <button on.click={Window.print()}><Icon name={icons.printer}/>"Print for my teacher"</button>
    </footer>
  </dialog.Dialog>
}

view Cell(letter: Letter, sample: Sample?) {
  if sample is some(own) {
    <Miniature class="own" written={own.written} angle={own.angle}/>
    <b>{letter.title}</b>
    <small>{own.stage.title}</small>
  } else {
    <Miniature class="waiting" written={model.written(forms.alone(letter))} angle={60}/>
    <span class="muted">{letter.title}</span>
  }
}
