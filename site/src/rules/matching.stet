// Works out which stretch of the student's ink is which part of the model. It's lenient on
// purpose: a bowl that's twice too wide has to be found before it can be measured.
import ./curves { Curve }
import ./joins
import ./lifts
import ./pen_path { PenPath }
import ./shapes { Part, Shape }
import ./vector { Vector }
import ./warping { Warp }

// Where the pen was lifted, each line of the stroke has to go the model's way, to within about 45°,
// or a stray dash would be lost in the stroke that it lies beside. This is that angle's cosine.
const least_agreement = 0.7

// Past this, a stroke is too unlike the model for its measurements to mean anything. A very
// shaky letter costs about 0.7, and a nūn that's written as a V about 1.15.
const greatest_cost = 1.3

// What looks like a slip is kept only if the stroke costs this much less with it.
const least_saving = 0.1

// `written` runs in the model's direction, even if the student went the other way.
pub data MatchedPart { model: Part, written: Curve }

// `turn` is where the stroke came among the student's, from 0. `strays` is how many of its lines
// don't follow the model, and so are strokes of their own.
pub data MatchedStroke {
  parts: List<MatchedPart>,
  turn: Int,
  is_backward: Bool,
  cost: F64,
  strays: Size,
}

pub type Mismatch = stroke_count(found: Int) | unrecognized

// Returns the student's strokes in the model's order, or fails with a Mismatch.
pub fn match_shape(shape: Shape, lines: [Curve]) -> List<MatchedStroke> {
  // No part of the model is left out, where it would escape being measured.
  claim if succeeds {
    result.size == shape.strokes.size
      and result.size <= lines.size
      and every i, stroke in result { covers(stroke, shape.strokes[i]) }
  }

  strokes = lifts.strokes(lines, shape.strokes.size)
  if strokes.size != shape.strokes.size { fail Mismatch.stroke_count(strokes.size) }

  var matched = List<MatchedStroke>()
  for parts in shape.strokes {
    var candidates = List<MatchedStroke>()
    for turn, stroke in strokes {
      if matched.any(earlier => earlier.turn == turn) { continue }
      candidates.push(match_forward(parts, stroke, turn))
      candidates.push(match_stroke(parts, pen_path.backward(stroke), turn, true))
    }

    best = candidates.min_by(candidate => candidate.cost) else panic("no stroke is left")
    if best.cost > greatest_cost { fail Mismatch.unrecognized }
    matched.push(best)
  }

  strays = matched.sum(stroke => Int(stroke.strays))
  if strays > 0 { fail Mismatch.stroke_count(strokes.size + strays) }
  matched
}

pub spec fn covers(stroke: MatchedStroke, parts: [Part]) -> Bool {
  stroke.parts.size == parts.size
    and every i, part in parts { identical(stroke.parts[i].model, part) }
}

pub fn parts_of(strokes: [MatchedStroke]) -> List<MatchedPart> {
  strokes.flat_map(stroke => stroke.parts)
}

pub fn MatchedStroke.written(self) -> Curve { @parts.flat_map(part => part.written) }

// How far the student's stroke or part lies from the model's. A join of the wrong length doesn't
// move the letter, so a stroke's joins are left out.
pub fn MatchedStroke.shift(self) -> Vector {
  letter = @parts.filter(part => part.model.join is none)
  shift_between(letter.flat_map(part => part.model.curve), letter.flat_map(part => part.written))
}

pub fn MatchedPart.shift(self) -> Vector { shift_between(@model.curve, @written) }

fn shift_between(from: [Vector], to: [Vector]) -> Vector {
  curves.bounds(to).center() - curves.bounds(from).center()
}

// A pen that's lifted partway down a tooth looks as if it slipped, and only the model can tell.
fn match_forward(parts: [Part], lines: [Curve], turn: Int) -> MatchedStroke {
  as_written = match_stroke(parts, pen_path.as_written(lines), turn, false)
  tidied = match_stroke(parts, pen_path.without_slip(lines) else return as_written, turn, false)
  if as_written.cost < tidied.cost - least_saving { as_written } else { tidied }
}

fn match_stroke(parts: [Part], path: PenPath, turn: Int, is_backward: Bool) -> MatchedStroke {
  claim covers(result, parts)

  model: Curve = parts.filter(part => part.join is none).flat_map(part => samples(part))
  written = curves.resampled(path.whole(), parts.sum(part => sample_count(part.curve)))
  readings = joins.letter_spans(parts, written).map(((first, last)) => {
    overlaid = fitted(written[first..=last], model)
    Reading { first, overlaid, warp: warping.warp(model, overlaid) }
  })

  best = readings.min_by(reading => reading.warp.cost) else panic("there's no reading")
  var matched = List<MatchedPart>(), samples_done = 0, start = 0
  for part in parts {
    if part.join is none { samples_done += sample_count(part.curve) }
    end = match part.join {
      some(:right) => best.first
      some(:left) => written.size - 1
      none => best.first + best.warp.partners[samples_done - 1]
    }

    matched.push(MatchedPart { model: part, written: written[start..=end] })
    start = end
  }

  strays = count_strays(path, best.agreements(model, written))
  MatchedStroke { parts: matched, turn, is_backward, cost: best.warp.cost, strays }
}

// The letter without its joins, laid over the model's. It starts at point `first` of the stroke.
data Reading { first: Int, overlaid: Curve, warp: Warp }

// How nearly each point of the stroke heads the model's way, which in a join is to the left.
fn Reading.agreements(self, model: Curve, written: Curve) -> List<F64> {
  in_letter = @warp.agreements(model, @overlaid)
  List.filled_by(written.size, i => {
    if 0 <= i - @first < in_letter.size {
      in_letter[i - @first]
    } else {
      -curves.heading(written, i).x
    }
  })
}

// `agreements` are taken at even steps along the whole path. However badly its pieces follow the
// model, one of them is the stroke itself.
fn count_strays(path: PenPath, agreements: [F64]) -> Size {
  if path.pieces.size == 1 { return 0 }
  last = agreements.size - 1
  steps_in_a_dot = F64(last) / max(curves.length(path.whole()), curves.even_step)
  var strays = 0
  for i, piece in path.pieces {
    end = path.length_through(i) * steps_in_a_dot
    start = end - curves.length(piece) * steps_in_a_dot
    own = agreements[start.to_int_clamped(0, last)..=end.to_int_clamped(0, last)]
    if own.sum() < least_agreement * F64(own.size) { strays += 1 }
  }

  min(strays, path.pieces.size - 1)
}

fn samples(part: Part) -> Curve { curves.resampled(part.curve, sample_count(part.curve)) }
fn sample_count(curve: Curve) -> Int { (curves.length(curve) / curves.even_step).to_int_clamped(2) }

// Moves and stretches the student's stroke to lie over the model's.
fn fitted(written: [Vector], model: Curve) -> Curve {
  (from, to) = (curves.bounds(written), curves.bounds(model))
  zoom = (to.width() + to.height()) / max(from.width() + from.height(), curves.even_step)

  // The padding keeps the slight wobble of a stem from being stretched into a zigzag.
  padding = 2.0
  across = zoom * (to.width() + padding) / (from.width() * zoom + padding)
  down = zoom * (to.height() + padding) / (from.height() * zoom + padding)
  written.map(point => {
    offset = point - from.center()
    to.center() + Vector { x: offset.x * across, y: offset.y * down }
  })
}
