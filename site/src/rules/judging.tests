// Hands marks to the teacher, for tests. The marks are in dots, as hand.tests makes them.
import ./curves { Curve }
import ./forms { Glyph }
import ./hand
import ./teacher { Review }
import ./wording
import ./writing { NibWidth }

const usual_nib = 300

// Long stretches are filled in, so that no line is too quick to read.
pub fn judged(glyph: Glyph, marks: [Curve], nib: NibWidth = usual_nib) -> Review {
  judged_as_seen(glyph, marks.map(mark => hand.in_steps(mark, 1.2)), nib: nib)
}

// The pen is seen at the marks' own points alone.
pub fn judged_as_seen(glyph: Glyph, marks: [Curve], nib: NibWidth = usual_nib) -> Review {
  teacher.judge(glyph, hand.on_sheet(marks, nib), nib)
}

pub fn passes(glyph: Glyph, marks: [Curve]) -> Bool { judged(glyph, marks).verdict() != :again }

// The text of each note.
pub fn said(glyph: Glyph, marks: [Curve]) -> List<Text> {
  wording.notes(glyph, judged(glyph, marks)).map(note => note.text)
}
