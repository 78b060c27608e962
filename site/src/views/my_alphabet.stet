import icons { Icon }
import widgets/dialog
import ../rules/album { Sample }
import ../rules/alphabet { Letter }
import ../rules/forms { Glyph }
import ../rules/model
import ../state/lesson
import ../state/portfolio
import ../state/saving
import ./strokes { Miniature }

fn confirm_erasing() {
  detail = "Your alphabet and the stages that you've passed will be gone for good."
  if await dialog.confirm(
    "Erase your progress?",
    detail: detail,
    accept: "Erase",
    is_destructive: true,
  ) {
    saving.erase_record()
  }
}

pub view MyAlphabet(on.close) {
  <dialog.Dialog class="album" aria-labelledby="album-title" on.close={on.close()}>
    <header>
      <hgroup>
        <h2 id="album-title">"The alphabet in your hand"</h2>
        <p>
          "{portfolio.best_tries.count(forms.standing_alone)} of 28 letters and "
          "{portfolio.best_tries.count(forms.joined)} of 72 joined forms. "
          "Your best accepted try at each is kept here."
        </p>
      </hgroup>
      <button class="ghost icon" aria-label="Close" on.click={on.close()}>
        <Icon name={icons.x}/>
      </button>
    </header>
    <div class="letters" dir="rtl">
      for letter in Letter.all { <Forms letter={letter} on.choose={on.close()}/> }
    </div>
    <footer>
      <button class="ghost" on.click={await confirm_erasing()}>"Erase my progress"</button>
      <button on.click={Window.print()}><Icon name={icons.printer}/>"Print for my teacher"</button>
    </footer>
  </dialog.Dialog>
}

view Forms(letter: Letter, on.choose) {
  <div class="letter-forms" role="group" aria-label="The forms of {letter.title}">
    <h3 dir="ltr">{letter.title}</h3>
    for glyph in forms.of(letter) key glyph.form {
      <button
        class="plain cell"
        dir="ltr"
        on.click={
          lesson.choose(glyph)
          on.choose()
        }
      >
        <Cell glyph={glyph} sample={portfolio.best_tries.sample(glyph)}/>
      </button>
    }
  </div>
}

view Cell(glyph: Glyph, sample: Sample?) {
  if sample is some(own) {
    <Miniature class="own" written={own.written} angle={own.angle}/>
    <b>{glyph.form.title}</b>
    <small>{own.stage.title}</small>
  } else {
    <Miniature
      class="waiting"
      class.covered={lesson.is_covered(glyph)}
      written={model.written(glyph)}
      angle={60}
    />
    <span class="muted">{glyph.form.title}</span>
  }
}
