import ../rules/alphabet { Letter }
import ../rules/model
import ../state/lesson
import ./strokes { Ink }

pub view Letters() {
  <nav aria-label="Letters" dir="rtl">
    for letter in Letter.all { <Tile letter={letter}/> }
  </nav>
}

view Tile(letter: Letter) {
  <button
    class="plain"
    aria-label={letter.title}
    aria-pressed={letter == lesson.letter}
    data-tip={letter.title}
    on.click={lesson.choose(letter)}
  >
    <svg viewBox="{-4.5 - model.centering(letter)} -6 9 10.6" aria-hidden="true">
      <Ink written={model.written(letter)} angle={55}/>
    </svg>
  </button>
}
