import ../rules/alphabet { Letter }
import ../rules/forms { Glyph }
import ../rules/model
import ../rules/progress { Stage }
import ../state/lesson
import ../state/portfolio
import ./strokes { Miniature }

pub view Letters() {
  <nav aria-label="Letters" dir="rtl">
    for letter in Letter.all { <Tile glyph={lesson.glyph.for_letter(letter)}/> }
  </nav>
}

view Tile(glyph: Glyph) {
  <button
    class="plain"
    aria-label={glyph.letter.title}
    aria-pressed={glyph == lesson.glyph}
    data-tip="{glyph.title()}: {portfolio.record.stages_passed(glyph)} of 3 stages passed"
    on.click={lesson.choose(glyph)}
  >
    <Thumbnail glyph={glyph}/>
    <Pips glyph={glyph}/>
  </button>
}

pub view Thumbnail(glyph: Glyph) {
  <Miniature
    class="letter"
    class.covered={lesson.is_covered(glyph)}
    written={model.written(glyph)}
    angle={55}
  />
}

pub view Pips(glyph: Glyph) {
  <span class="pips">
    for stage in Stage.all { <Pip glyph={glyph} stage={stage}/> }
  </span>
}

// A small diamond that's filled once the exercise is passed, in gold if it was excellent.
pub view Pip(glyph: Glyph, stage: Stage) {
  <span class="pip {portfolio.record.best(glyph, stage).name}"></span>
}
