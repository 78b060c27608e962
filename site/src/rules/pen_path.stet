// Where the pen went in one stroke, worked out from the lines that it left.
import ./curves { Curve }
import ./retracing
import ./slips

// There's a piece for each line, with what fell between its samples put back.
pub data PenPath { pieces: List<Curve> }

pub fn as_written(lines: [Curve]) -> PenPath {
  PenPath { pieces: lines.map(line => retracing.retraced(line)) }
}

pub fn backward(lines: [Curve]) -> PenPath {
  as_written(lines.reversed().map(line => line.reversed()))
}

// Returns none if there's no slip to cut out. It's cut before the lines are retraced, or its turns
// would be drawn out into corners.
pub fn without_slip(lines: [Curve]) -> PenPath? { as_written(try slips.without_slip(lines)) }

pub fn PenPath.whole(self) -> Curve { @pieces.flat_map(piece => piece) }

// How far the pen had gone by the end of a piece, counting the lifts before it.
pub fn PenPath.length_through(self, last: Int) -> F64 {
  curves.length(@pieces[..=last].flat_map(piece => piece))
}
