// What a model letter is made of, leaving aside its identifying dots.
import ./curves { Bounds, Curve }
import ./vector { Vector }

// What a teacher measures on a part. A depth is the height of a bowl, a length is the width of a
// join, and a lean is how far to the left of its end a part starts.
pub type Gauge = height | depth | width | length | lean

// The line that leads to the neighboring letter on one side. Writing runs from right to left, so a
// right join begins a stroke, and a left one ends it.
pub type Join = right | left

// A stretch of a stroke that has a name of its own, such as a head or a bowl.
pub data Part { name: Text, advice: Text, gauges: List<Gauge>, curve: Curve, join: Join? = none }

// Each stroke is written without lifting the pen. The lowest point of the part named `seat` says
// where the letter sits against the baseline.
pub data Shape { strokes: List<List<Part>>, seat: Text }

pub fn part(name: Str, gauges: [Gauge], advice: Str, path: Str) -> Part {
  Part { name, advice, gauges, curve: curves.from_path(path) else panic("a path is malformed") }
}

// The join on one side of a stroke's parts, which is two dots long.
pub fn join(side: Join, stroke: [Part]) -> Part {
  claim result.join == side

  (letter, span) = (whole_curve(stroke), Vector { x: 2.0 })
  (first, last) = (letter[0], letter[letter.size - 1])
  (from, to, advice) = match side {
    :right => (first + span, first, "Start on the line, and come in from the right.")
    :left => (last, last - span, "Carry on along the line, toward the next letter.")
  }

  curve = curves.resampled([from, to], 11)
  Part { name: "{side.name} join", advice, gauges: [:length], curve, join: side }
}

pub fn Gauge.read(self, curve: Curve) -> F64 {
  claim if curves.is_ordinary(curve) and self is :height | :depth {
    any top in curve {
      any bottom in curve {
        result == bottom.y - top.y and every point in curve { top.y <= point.y <= bottom.y }
      }
    }
  }

  claim if curves.is_ordinary(curve) and self is :width | :length {
    any left in curve {
      any right in curve {
        result == right.x - left.x and every point in curve { left.x <= point.x <= right.x }
      }
    }
  }

  match self {
    :height | :depth => curves.bounds(curve).height()
    :width | :length => curves.bounds(curve).width()
    :lean => curve[curve.size - 1].x - curve[0].x
  }
}

pub fn Shape.parts(self) -> List<Part> { @strokes.flat_map(stroke => stroke) }
pub fn Shape.curves(self) -> List<Curve> { @strokes.map(stroke => whole_curve(stroke)) }
pub fn Shape.bounds(self) -> Bounds { curves.bounds(whole_curve(@parts())) }

pub fn whole_curve(parts: [Part]) -> Curve { parts.flat_map(each_part => each_part.curve) }
