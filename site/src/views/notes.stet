// The teacher's side of the page: advice before a letter is checked, and corrections after.
import fields
import extra/data_table
import ../rules/measures { Measure }
import ../rules/body { tolerance }
import ../rules/teacher { Review, Verdict }
import ../rules/wording
import ../state/lesson

pub view Notes() {
  <section class="panel notes" aria-label="The teacher's notes">
    <div role="status">
      if lesson.review is some(review) {
        <Heading verdict={review.verdict()}/>
        if lesson.passed_as_copy_instead { <p class="as-copy">{wording.counted_as_copy}</p> }
      } else if lesson.is_too_quick {
        <h2 class="too-quick">"Too quick to read"</h2>
      } else {
        <h2>"How to write {lesson.glyph.title()}"</h2>
      }
    </div>
    if lesson.review is some(review) {
      <Corrections review={review}/>
      if not review.body.measures.is_empty() { <Measurements measured={review.body.measures}/> }
    } else if lesson.is_too_quick {
      <p>{wording.ask_for_slower(lesson.hurried_lines.size)}</p>
      <p class="aside">
        "The pen moved more than 1¼ dots in one step, so its path would be a guess. This isn't a grade, and nothing has been recorded."
      </p>
    } else if lesson.stage == :recall {
      <p>
        "Picture the letter first. Where does the pen start, how many dots does each part measure, and where does it meet the line?"
      </p>
    } else {
      <Advice/>
    }
  </section>
}

view Advice() {
  <ul class="advice">
    for part in lesson.glyph.shape().parts() key part.name {
      <li><b>"The {part.name}"</b><p>{part.advice}</p></li>
    }
    if wording.dot_advice(lesson.glyph) is some(advice) {
      <li><b>"To finish"</b><p>{advice}</p></li>
    }
  </ul>
  <p class="aside">
    "Then check your letter. It's measured in dots, the diamond mark that your own nib makes, and corrected in red."
  </p>
}

// The Arabic is what a teacher would write on the sheet.
table words(verdict: Verdict) -> (Str, Str) {
  :again     => ("Not yet", "أعِد")
  :accepted  => ("Accepted", "جيّد")
  :excellent => ("Excellent", "ممتاز")
}

view Heading(verdict: Verdict) {
  <h2 class="verdict {verdict.name}">
    <span>{words(verdict).0}</span><span class="seal" lang="ar">{words(verdict).1}</span>
  </h2>
}

view Corrections(review: Review) {
  match review.verdict() {
    :excellent => <p>"Every measure is within a quarter of a dot."</p>
    :accepted => <p>
      "Every measure is within half a dot. For excellent, keep the measures, the curves and the baseline within a quarter."
    </p>
    :again => <ol class="corrections">
      for i, note in wording.notes(lesson.glyph, review) key i {
        <li><b>{note.topic}</b><p>{note.text}</p></li>
      }
    </ol>
  }
}

data Row { name: Text, wanted: Text, found: Text, is_wrong: Bool }
pub Row is fields.Fields

const columns = [
  data_table.column("name", "In dots", sortable: false),
  data_table.column("wanted", "Model", sortable: false, numeric: true),
  data_table.column("found", "Yours", sortable: false, numeric: true),
]

view Measurements(measured: List<Measure>) {
  live rows = measured.map(measure => Row {
    name: "{measure.part}, {measure.gauge.name}",
    wanted: wording.figure(measure.wanted),
    found: wording.figure(measure.found),
    is_wrong: measure.error() > tolerance,
  })

  live table = data_table.table(@rows, row => row.name, columns)

  <data_table.Table table={@table} label="Measurements" cards={false} class="measurements">
    view cell(row, field) {
      <span class.wrong={row.is_wrong and field == "found"}>{@table.cell_text(row, field)}</span>
    }
  </data_table.Table>
}
