// What the browser keeps of the sheet, from one visit to the next.
import json { Json }
import ./forms { Glyph }
import ./gradebook { Gradebook }
import ./ink { Numbered }
import ./progress { Stage }

pub data Sheet { glyph: Glyph, stage: Stage, marks: List<Numbered> }

// A tab that opens on a sheet holds the same marks as the tab that wrote it. So all tabs share one
// count, to number their marks by, and one gradebook, which outlasts the sheet.
pub data Kept { sheet: Sheet, marks_made: Int, graded: Gradebook }
pub Kept is Json { is_saved = true }

// Puts a tab's own sheet in place of the one that was kept before.
pub fn merged(before: Kept?, own: Kept) -> Kept {
  claim result.sheet == own.sheet
  claim result.marks_made >= own.marks_made
  claim if before is some(kept) { result.marks_made >= kept.marks_made }

  // No tab's grade is forgotten, and nothing else is taken to have been graded.
  claim every mark: Numbered {
    result.graded.has_graded(mark)
      == ((before is some(kept) and kept.graded.has_graded(mark))
        or (own.sheet.stage == :recall
          and own.graded.has_graded(mark)
          and any held in own.sheet.marks { held.number == mark.number }))
  }

  var graded = before?.graded else Gradebook()

  // Ink never moves to another stage, and only this one asks whether it's fresh.
  if own.sheet.stage == :recall { graded.copy_from(own.graded, own.sheet.marks) }
  Kept { sheet: own.sheet, marks_made: max(own.marks_made, before?.marks_made else 0), graded }
}

// A check doesn't change a sheet, so the one that was changed last stays, with the new grades.
pub fn after_check(before: Kept?, own: Kept) -> Kept {
  Kept { ..merged(before, own), sheet: before?.sheet else own.sheet }
}

pub fn to_text(kept: Kept) -> Text { json.encode(kept) }

// Damage can leave good JSON with numbers that would overflow, and break the page at every visit.
pub fn from_text(text: Str) -> Kept? {
  kept = try json.try_decode<Kept>(text)
  if is_plausible(kept) { kept } else { none }
}

// No pen gets near these. The sheet reaches 8,000 from its middle.
const furthest = 100_000
const most_marks = 1_000_000_000_000

fn is_plausible(kept: Kept) -> Bool {
  0 <= kept.marks_made <= most_marks and kept.sheet.marks.all(mark => {
    mark.number <= kept.marks_made
      and mark.stroke.all(at => -furthest <= at.x <= furthest and -furthest <= at.y <= furthest)
  })
}

// The same letter, form and stage come back, with every point of every mark, in order.
pub proof fn a_sheet_comes_back_as_it_was(kept: Kept) {
  require 0 <= kept.marks_made <= 1_000_000_000_000
  require every mark in kept.sheet.marks {
    mark.number <= kept.marks_made
      and every at in mark.stroke { -8000 <= at.x <= 8000 and -3500 <= at.y <= 2900 }
  }

  claim from_text(to_text(kept)) is some(back)
    and back.sheet == kept.sheet
    and back.marks_made == kept.marks_made
    and every mark: Numbered { back.graded.has_graded(mark) == kept.graded.has_graded(mark) }
}

// A tab that still takes a mark to be fresh can't wipe out the grade that another gave it.
pub proof fn graded_ink_stays_graded(before: Kept?, grader: Kept, other: Kept, mark: Numbered) {
  require grader.sheet.stage == :recall and grader.sheet.marks.has(mark)
  require grader.graded.has_graded(mark)
  claim if merged(before, grader) returns first and merged(first, other) returns second {
    second.graded.has_graded(mark)
  }
}
