// Judges a letter. Only this file can make a Review, so `judge` is the only way to a verdict.
import json { Json }
import ./body { Body, Fault, examine }
import ./dots { DotFault, dotting }
import ./forms { Form, Glyph }
import ./ink { Point, Stroke }
import ./measures { Quarters }
import ./pace
import ./right_body
import ./right_dots
import ./shapes { Join }
import ./writing { NibWidth, Writing }

// `other_form` is one that refused ink would have passed as.
pub type Review {
  pub readonly body: Body,
  pub readonly dot_fault: DotFault?,
  pub readonly other_form: Form? = none,
}

// The lines that have to be written again more slowly, measured in dots. This isn't a grade.
pub data TooQuick { lines: List<Stroke> }

// These are in order, from worst to best.
pub type Verdict = again | accepted | excellent
pub Verdict is Json

pub fn Review.verdict(self) -> Verdict {
  has_right_dots = @body.dot_place is not none and @dot_fault is none
  if not has_right_dots or not @body.faults.is_empty() { return :again }
  if @body.is_fine { :excellent } else { :accepted }
}

pub type Correction = other_form(Form) | in_body(Fault) | in_dots(DotFault)

// The notes and the red numbers both follow this list, so each number goes with its note.
pub fn Review.corrections(self) -> List<Correction> {
  var all = List<Correction>()
  if @other_form is some(form) { all.push(:other_form(form)) }
  for fault in @body.faults { all.push(:in_body(fault)) }
  if @dot_fault is some(fault) { all.push(:in_dots(fault)) }
  all
}

pub fn judge(glyph: Glyph, marks: [Stroke], nib: NibWidth) -> Review {
  claim succeeds == not pace.has_long_step(marks, nib)

  // The tolerances are in quarters of a dot. A letter that meets them is never refused, either.
  spec written = writing.read(marks, nib)
  claim if succeeds {
    (result.verdict() != :again) == is_right(glyph, written, result.body.dot_place, 2)
      and (result.verdict() == :excellent) == is_right(glyph, written, result.body.dot_place, 1)
  }

  claim if succeeds and result.verdict() != :again {
    right_body.are_shown_within(result.body.measures, 2)
  }

  claim if succeeds and result.verdict() == :excellent {
    right_body.are_shown_within(result.body.measures, 1)
  }

  // Another form is named just when the ink is refused, and would pass as one of this letter's.
  claim if succeeds and result.other_form is some(form) {
    result.verdict() == :again and any other: Glyph {
      (other.letter, other.form) == (glyph.letter, form)
        and other != glyph
        and passes(other, written)
    }
  }

  claim if succeeds and result.verdict() == :again and result.other_form is none {
    every other: Glyph {
      if other.letter == glyph.letter { not passes(other, written) }
    }
  }

  lines = pace.hurried_lines(marks, nib)
  if not lines.is_empty() { fail TooQuick { lines } }
  in_dots = writing.read(marks, nib)
  found = review(glyph, in_dots)
  if found.verdict() != :again { return found }
  meant = forms.of(glyph.letter).first_where(other => other != glyph and passes(other, in_dots))
  Review { ..found, other_form: meant?.form }
}

fn passes(glyph: Glyph, written: Writing) -> Bool { review(glyph, written).verdict() != :again }

fn review(glyph: Glyph, written: Writing) -> Review {
  claim (result.verdict() != :again) == is_right(glyph, written, result.body.dot_place, 2)
  claim (result.verdict() == :excellent) == is_right(glyph, written, result.body.dot_place, 1)
  claim if result.verdict() != :again { right_body.are_shown_within(result.body.measures, 2) }
  claim if result.verdict() == :excellent { right_body.are_shown_within(result.body.measures, 1) }
  claim result.other_form is none

  examined = examine(glyph, written.lines)
  Review { body: examined, dot_fault: dot_fault(glyph, written, examined) }
}

fn dot_fault(glyph: Glyph, written: Writing, examined: Body) -> DotFault? {
  wanted = dotting(glyph)
  if examined.dot_place is some(place) {
    return dots.find_fault(written, wanted.count, wanted.side, place)
  }

  // With no letter to place them by, the dots can still be counted.
  if written.dots.size == wanted.count { none } else { dots.miscount(written, wanted.count) }
}

spec fn is_right(glyph: Glyph, written: Writing, dot_place: Point?, allowed: Quarters) -> Bool {
  right_body.reads_as(glyph, written.lines, allowed)
    and dot_place is some(place)
    and right_dots.are_right(written, dotting(glyph).count, dotting(glyph).side, place)
}

pub proof fn wrong_dots_are_never_accepted(glyph: Glyph, marks: [Stroke], nib: NibWidth) {
  require judge(glyph, marks, nib) returns found and found.verdict() != :again
  claim writing.read(marks, nib).dots.size == dotting(glyph).count
  claim writing.all_in_dots(marks, nib).count(mark => writing.is_small(mark))
    == dotting(glyph).count
  claim judge(glyph, marks, nib).body.dot_place is some(place)
    and right_dots.are_right(
      writing.read(marks, nib),
      dotting(glyph).count,
      dotting(glyph).side,
      place,
    )
}

// An accepted form has ink for each of its joins, whose free end is on the baseline to within half
// a dot, or a quarter if it's excellent.
pub proof fn a_form_is_never_accepted_without_its_joins(
  glyph: Glyph,
  marks: [Stroke],
  nib: NibWidth,
  side: Join,
) {
  require judge(glyph, marks, nib) returns found and found.verdict() != :again
  require glyph.form == :medial or glyph.form == if side == :left { :initial } else { :final }

  spec allowed = if judge(glyph, marks, nib).verdict() == :excellent { 1 } else { 2 }
  claim body.match_lines(glyph, writing.read(marks, nib).lines) returns strokes
    and any part in strokes[0].parts { right_body.is_join_near_baseline(part, side, allowed) }

  matched = body.match_lines(glyph, writing.read(marks, nib).lines)
  right_body.joins_are_near_baseline(matched, glyph.shape().seat, side, allowed)
}

// Both have one dot above, so a reader has only the head to go by.
pub proof fn no_ink_passes_as_both_ghayn_and_fa(marks: [Stroke], nib: NibWidth) {
  spec (ghayn, fa) = (Glyph { letter: :ghayn, form: :medial }, Glyph { letter: :fa, form: :medial })
  claim if judge(ghayn, marks, nib) returns as_ghayn and judge(fa, marks, nib) returns as_fa {
    as_ghayn.verdict() == :again or as_fa.verdict() == :again
  }
}

pub proof fn large_and_small_writing_are_judged_alike(
  glyph: Glyph,
  large: [Stroke],
  small: [Stroke],
  wide: NibWidth,
  narrow: NibWidth,
  times: Int,
) {
  require writing.is_enlargement(large, small, times) and wide == narrow * times
  claim if judge(glyph, large, wide) returns first and judge(glyph, small, narrow) returns second {
    identical(first, second)
  }

  claim pace.has_long_step(large, wide) == pace.has_long_step(small, narrow)

  writing.size_is_forgotten(large, small, wide, narrow, times)
  pace.size_is_forgotten(large, small, wide, narrow, times)
}
