// What the browser keeps of the sheet, from one visit to the next.
import json { Json }
import ./forms { Glyph }
import ./gradebook { Gradebook }
import ./ink { Numbered }
import ./progress { Stage }

pub data Sheet { glyph: Glyph, stage: Stage, marks: List<Numbered> }

// A tab that opens on a sheet holds the same marks as the tab that wrote it. So all tabs share one
// count, to number their marks by, and one gradebook, which outlasts the sheet.
pub data Kept { sheet: Sheet, marks_made: Int, graded: Gradebook }
pub Kept is Json { is_saved = true }

// Puts a tab's own sheet in place of the one that was kept before.
pub fn merged(before: Kept?, own: Kept) -> Kept {
  var graded = before?.graded else Gradebook()

  // Ink never moves to another stage, and only this one asks whether it's fresh.
  if own.sheet.stage == :recall { graded.copy_from(own.graded, own.sheet.marks) }
  Kept { sheet: own.sheet, marks_made: max(own.marks_made, before?.marks_made else 0), graded }
}

pub fn to_text(kept: Kept) -> Text { json.encode(kept) }

// Damage can leave good JSON with numbers that would overflow, and break the page at every visit.
pub fn from_text(text: Str) -> Kept? {
  kept = try json.try_decode<Kept>(text)
  if is_plausible(kept) { kept } else { none }
}

// No pen gets near these. The sheet reaches 8,000 from its middle.
const furthest = 100_000
const most_marks = 1_000_000_000_000

fn is_plausible(kept: Kept) -> Bool {
  0 <= kept.marks_made <= most_marks and kept.sheet.marks.all(mark => {
    mark.number <= kept.marks_made
      and mark.stroke.all(at => -furthest <= at.x <= furthest and -furthest <= at.y <= furthest)
  })
}
