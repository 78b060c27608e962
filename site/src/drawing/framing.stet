// The frame of a letter's small picture, in hundredths of a dot.
import ../rules/ink { Point }
import ../rules/writing { Writing }

pub data Frame { left: Int, right: Int, top: Int, bottom: Int }

pub fn round(written: Writing) -> Frame {
  claim every line in written.lines {
    every point in line { shows_ink_at(result, point) }
  }

  claim every dot in written.dots { shows_ink_at(result, dot) }

  (low, high) = writing.corners(written.lines.first() else [Point { x: 0, y: 0 }])
  middle = (low.x + high.x) / 2
  Frame { left: middle - 450, right: middle + 450, top: -600, bottom: 480 }
}

// Ink reaches furthest at the corner of a dot, which is a little over half a dot from its middle.
spec fn shows_ink_at(frame: Frame, point: Point) -> Bool {
  frame.left + 55 <= point.x <= frame.right - 55 and frame.top + 55 <= point.y <= frame.bottom - 55
}

pub fn Frame.view_box(self) -> Text {
  [@left, @top, @right - @left, @bottom - @top].map(length => "{F64(length) / 100.0}").join(" ")
}
