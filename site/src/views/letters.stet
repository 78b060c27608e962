import ../rules/alphabet { Letter }
import ../rules/forms
import ../rules/model
import ../rules/progress { Stage }
import ../state/lesson
import ../state/portfolio
import ./strokes { Miniature }

pub view Letters() {
  <nav aria-label="Letters" dir="rtl">
    for letter in Letter.all { <Tile letter={letter}/> }
  </nav>
}

view Tile(letter: Letter) {
  <button
    class="plain"
    aria-label={letter.title}
    aria-pressed={letter == lesson.letter}
    data-tip="{letter.title}: {portfolio.record.stages_passed(letter)} of 3 stages passed"
    on.click={lesson.choose(letter)}
  >
    <Miniature
      class="letter"
      class.covered={letter == lesson.letter and not lesson.shows_model}
      written={model.written(forms.alone(letter))}
      angle={55}
    />
    <span class="pips">
      for stage in Stage.all { <Pip letter={letter} stage={stage}/> }
    </span>
  </button>
}

// A small diamond that's filled once the exercise is passed, in gold if it was excellent.
pub view Pip(letter: Letter, stage: Stage) {
  <span class="pip {portfolio.record.best(letter, stage).name}"></span>
}
