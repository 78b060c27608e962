// Works out what the teacher draws on the sheet for each fault.
import ../rules/body { Fault }
import ../rules/curves { Curve }
import ../rules/dots { dotting }
import ../rules/forms { Glyph }
import ../rules/measures { Gap, Measure }
import ../rules/teacher { Review }
import ../rules/vector { Vector }
import ../rules/writing { Writing }
import ./arrows
import ./nib
import ./rulers { Layout, Ruler }

// `spots` are red dots, `outlines` show where identifying dots belong, and `rings` go round the
// student's own. The correction's number is written near `anchor`.
pub data Mark {
  anchor: Vector,
  ruler: Ruler? = none,
  pen_line: Text? = none,
  spots: List<Vector> = [],
  outlines: List<Vector> = [],
  rings: List<Vector> = [],
}

// Returns a mark for each of the review's corrections, with the place for its number.
pub fn marks(glyph: Glyph, written: Writing, review: Review) -> List<(Mark, Vector)> {
  var layout = Layout(written)
  starts = glyph.shape().curves().map(curve => curve[0] + Vector { x: review.body.model_x })

  // The dots' outlines can't move, so the body's rulers have to keep clear of them.
  if review.dot_fault is not none { layout.reserve(dot_outlines(glyph, review)) }
  all = review.corrections().map(correction => match correction {
    :other_form(_) => Mark { anchor: vector.from_point(written.lines[0][0]) }
    :in_body(fault) => mark_fault(fault, starts, edit layout)
    :in_dots(_) => mark_dots(dot_outlines(glyph, review), written)
  })

  for mark in all {
    layout.reserve(mark.spots)
    if mark.ruler is some(ruler) { layout.reserve(rulers.footprint(ruler)) }
  }

  all.map(mark => (mark, layout.place_near(mark.anchor)))
}

// The rulers that show an accepted letter to be the right size.
pub fn confirmations(written: Writing, review: Review) -> List<Ruler> {
  var layout = Layout(written)
  review.body.measures
    .filter(measure => measure.gauge != :lean)
    .map(measure => layout.place(measure))
}

// `starts` are where the model's strokes begin.
fn mark_fault(fault: Fault, starts: [Vector], edit layout: Layout) -> Mark {
  match fault {
    :other_head(_, middle) => Mark { anchor: middle }
    :mismatch(_) => Mark { anchor: starts[0], spots: starts }
    :out_of_order(_, start) => Mark { anchor: start, spots: [start] }
    :backward(_, curve) => mark_way(curve)
    :wrong_way(_, stretch) => mark_way(stretch.reversed())
    :proportion(measure) if measure.gauge == :lean => mark_lean(measure)
    :proportion(measure) => ruled(layout.place(measure))
    :off_baseline(gap) | :misshapen(_, gap) | :adrift(_, gap) => ruled(rulers.spanning(gap))
    :missing_join(_, gap) | :join_off_baseline(_, gap) => ruled(rulers.spanning(gap))
    :extra_turn(_, curve) | :missing_turn(_, curve) => Mark {
      anchor: curve[curve.size / 2],
      pen_line: nib.polyline(curve),
    }
  }
}

// A dot and an arrow show the way that the pen should have gone along a curve.
fn mark_way(curve: Curve) -> Mark {
  Mark { anchor: curve[0], spots: [curve[0]], pen_line: arrows.setting_off(curve) }
}

fn ruled(ruler: Ruler) -> Mark { Mark { anchor: ruler.middle(), ruler } }

// An arrow shows the way that the stem should have gone, and dots measure how far off it ended.
fn mark_lean(measure: Measure) -> Mark {
  (start, end) = (measure.curve[0], measure.curve[measure.curve.size - 1])
  target = Vector { x: end.x + F64(measure.wanted - measure.found) / 4.0, y: end.y }
  Mark {
    ..ruled(rulers.spanning(Gap { from: end, to: target })),
    pen_line: arrows.along([start, target]),
  }
}

fn dot_outlines(glyph: Glyph, review: Review) -> List<Vector> {
  wanted = dotting(glyph)
  on_model = vector.from_point(wanted.place) + Vector { x: review.body.model_x }
  place = review.body.dot_place else on_model.to_point()
  dots.arranged(wanted.count, place).map(vector.from_point)
}

fn mark_dots(take outlines: List<Vector>, written: Writing) -> Mark {
  rings = written.dots.map(vector.from_point)

  // There's no fault unless a dot was wanted or made, so this list isn't empty.
  Mark { anchor: (outlines + rings)[0], outlines, rings }
}
