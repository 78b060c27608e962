// Finds the faults in a letter's body, which is all of it but the identifying dots.
import ./alphabet { Letter }
import ./curves { Curve }
import ./dots
import ./ink { Point, Stroke }
import ./matching { MatchedPart, MatchedStroke, Mismatch }
import ./measures { Gap, Measure, Quarters }
import ./vector { Vector }

// A letter may be out by half a dot, and an excellent one by a quarter.
pub const tolerance: Quarters = 2
const fine_tolerance: Quarters = 1

// A second stroke is placed by eye after lifting the pen, so it's allowed as much as a dot is.
const drift_tolerance: Quarters = 4

pub type Fault =
  | mismatch(Mismatch)
  | out_of_order(first_part: Text, start: Vector)
  | backward(first_part: Text, curve: Curve)
  | proportion(Measure)
  | off_baseline(Gap)
  | misshapen(part: Text, gap: Gap)
  | extra_turn(part: Text, curve: Curve)
  | adrift(part: Text, gap: Gap)

// `model_x` is how far to move the model sideways to lay it over the student's letter, and
// `dot_place` is where that letter's dots belong, if it could be made out.
pub data Body {
  faults: List<Fault>,
  measures: List<Measure> = [],
  is_fine: Bool = false,
  model_x: F64,
  dot_place: Point? = none,
}

pub fn examine(letter: Letter, lines: [Stroke]) -> Body {
  drawn = lines.map(curves.from_line)
  strokes = matching.match_shape(letter.shape, drawn) catch mismatch {
    middle = if drawn.first() is some(first) { curves.bounds(first).center().x } else { 0.0 }
    return Body {
      faults: [:mismatch(mismatch)],
      model_x: middle - letter.shape.bounds().center().x,
    }
  }

  parts = strokes.flat_map(stroke => stroke.parts)
  Body {
    faults: stroke_faults(strokes) + part_faults(parts, letter.shape.seat, tolerance),
    measures: parts.flat_map(part => measures.measure(part.model, part.written)),
    is_fine: part_faults(parts, letter.shape.seat, fine_tolerance).is_empty(),
    model_x: strokes[0].shift().x,
    dot_place: dot_place(letter, parts),
  }
}

fn stroke_faults(strokes: [MatchedStroke]) -> List<Fault> {
  var faults = List<Fault>()
  first = strokes[0]
  if first.turn != 0 {
    faults.push(:out_of_order(first.parts[0].model.name, first.written()[0]))
  }

  for stroke in strokes {
    name = stroke.parts[0].model.name
    if stroke.is_backward { faults.push(:backward(name, stroke.written())) }

    from = curves.bounds(stroke.written()).center()
    drift = Gap { from, to: from - stroke.shift() + first.shift() }
    if drift.error() > drift_tolerance { faults.push(:adrift(name, drift)) }
  }

  faults
}

fn part_faults(parts: [MatchedPart], seat: Str, allowed: Quarters) -> List<Fault> {
  var faults = parts.flat_map(part => shape_faults(part, allowed))
  seated = parts.first_where(part => part.model.name == seat) else panic("a shape has no seat")
  gap = measures.baseline_gap(seated)
  if gap.error() > allowed { faults.push(:off_baseline(gap)) }
  faults
}

// A part of the wrong size is bound to stray from the model, so that isn't said as well.
fn shape_faults(part: MatchedPart, allowed: Quarters) -> List<Fault> {
  wrong = measures.measure(part.model, part.written).filter(measure => measure.error() > allowed)
  if not wrong.is_empty() { return wrong.map(measure => :proportion(measure)) }
  if measures.has_extra_turn(part) { return [:extra_turn(part.model.name, part.written)] }
  gap = measures.widest_gap(part)
  if gap.error() > allowed { [:misshapen(part.model.name, gap)] } else { [] }
}

// The dots follow the part that they belong to, wherever the student has put it.
fn dot_place(letter: Letter, parts: [MatchedPart]) -> Point {
  wanted = dots.dotting(letter)
  owner = parts.first_where(part => part.model.name == wanted.part) else return wanted.place
  shift = owner.shift().to_point()
  Point { x: wanted.place.x + shift.x, y: wanted.place.y + shift.y }
}
