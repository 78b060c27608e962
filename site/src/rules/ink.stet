// What the pen leaves on the sheet. A stroke records where the nib went and never when, so speed
// shows only in how closely the browser's samples lie.
import json { Json }

// y grows downward, and is 0 on the baseline. On the sheet, the unit is a hundredth of a
// millimeter.
pub data Point { x: Int, y: Int }
pub Point is Json

// The path of the nib's middle, from where it touched the sheet to where it was lifted.
pub type Stroke = List<Point> where it.size >= 1

// A mark keeps its number through Undo, Redo and a reload. One that's written afresh gets another,
// even if it goes through the very same places.
pub data Numbered { number: Int, stroke: Stroke }

// The stroke after the nib has moved on to `next`. Even the samples along a straight run are kept,
// since they're what tells the teacher that the pen was too slow to have cut the next corner.
pub fn extended(take stroke: Stroke, next: Point) -> Stroke {
  claim result == if old stroke.last() == next { old stroke } else { old stroke + [next] }

  if stroke.last() != next { stroke.push(next) }
  stroke
}

pub proof fn a_pause_leaves_no_trace(stroke: Stroke, at: Point) {
  claim extended(extended(stroke, at), at) == extended(stroke, at)
}
