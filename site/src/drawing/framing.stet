// The frame of a letter's small picture, in hundredths of a dot.
import ../rules/ink { Point }
import ../rules/writing { Writing }

pub data Frame { left: Int, right: Int, top: Int, bottom: Int }

// Every model fits this, but for the widest joined forms, so their pictures have one scale and one
// baseline.
const usual = Frame { left: -450, right: 450, top: -600, bottom: 480 }
const margin = 55

// The usual frame, moved sideways to the letter, and widened on any side that would cut it off.
pub fn round(written: Writing) -> Frame {
  claim every line in written.lines {
    every point in line { shows_ink_at(result, point) }
  }

  claim every dot in written.dots { shows_ink_at(result, dot) }

  points = written.lines.flat_map(line => line) + written.dots
  if points.is_empty() { return usual }
  (low, high) = writing.corners(points)
  middle = (low.x + high.x) / 2
  Frame {
    left: min(middle + usual.left, low.x - margin),
    right: max(middle + usual.right, high.x + margin),
    top: min(usual.top, low.y - margin),
    bottom: max(usual.bottom, high.y + margin),
  }
}

// Ink reaches furthest at the corner of a dot, which is a little over half a dot from its middle.
spec fn shows_ink_at(frame: Frame, point: Point) -> Bool {
  frame.left + 55 <= point.x <= frame.right - 55 and frame.top + 55 <= point.y <= frame.bottom - 55
}

pub fn Frame.view_box(self) -> Text {
  [@left, @top, @right - @left, @bottom - @top].map(length => "{F64(length) / 100.0}").join(" ")
}
