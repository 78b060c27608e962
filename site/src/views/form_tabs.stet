// The open letter's forms, which run from right to left as they would in a word.
import widgets/tabs
import ../rules/forms
import ../state/lesson
import ../state/portfolio
import ./letters { Pips, Thumbnail }

pub view FormTabs() {
  <tabs.Tabs
    id="forms"
    class="forms"
    aria-label="Form"
    dir="rtl"
    items={forms.of(lesson.glyph.letter)}
    selected={lesson.glyph}
    on.select={lesson.choose(value)}
  >
    view label(glyph) {
      <span
        class="form"
        data-tip="{glyph.title()}: {portfolio.record.stages_passed(glyph)} of 3 stages passed"
      >
        <Thumbnail glyph={glyph}/>{glyph.form.title}<Pips glyph={glyph}/>
      </span>
    }
  </tabs.Tabs>
}
