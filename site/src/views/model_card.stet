import icons { Icon }
import widgets/tabs
import ../drawing/plate
import ../rules/forms { Glyph }
import ../rules/model
import ../state/lesson
import ../state/pen
import ./form_tabs { FormTabs }
import ./strokes { DotRuler, Ink }

pub view ModelCard() {
  live letter = lesson.glyph.letter

  <section class="panel model" aria-label="The model">
    // A letter's Arabic name is spelled with the letter, so it's covered too.
    <h2>
      {@letter.title} " "
      <span lang="ar" class.hidden={not lesson.shows_model}>{@letter.arabic_title}</span>
    </h2>
    <FormTabs/>
    <tabs.Panel id="forms" class="shown-form">
      if lesson.shows_model {
        <ModelPlate glyph={lesson.glyph}/>
      } else {
        <p class="plate covered">
          <Icon name={icons.eye_off}/>"Covered until you've checked your letter"
        </p>
      }
    </tabs.Panel>
  </section>
}

view ModelPlate(glyph: Glyph) {
  live laid = plate.lay_out(glyph)
  live width = @laid.size * 1.25
  live height = @laid.size

  <svg
    class="plate"
    viewBox="{@laid.center.x - @width / 2.0} {@laid.center.y - @height / 2.0} {@width} {@height}"
    role="img"
    aria-label="The model of {glyph.title()}, measured in dots"
  >
    <rect class="paper" x="-30" y="-30" width="60" height="60"/>
    <path class="baseline" d="M-30 0 h60"/>
    <Ink written={model.written(glyph)} angle={pen.angle}/>
    for i, ruler in @laid.rulers key i { <DotRuler class="measure" ruler={ruler}/> }
  </svg>
}
