// The help that's printed on the sheet, in dots.
import ../drawing/arrows
import ../drawing/nib
import ../drawing/performance { Frame }
import ../drawing/rulers { Ruler }
import ../rules/forms { Glyph }
import ../rules/model
import ../rules/vector { Vector }
import ../rules/writing
import ../state/lesson
import ../state/pen
import ./strokes { DotRuler, Ink, Reed }

// In the sheet's units. It's inside the edge of even a phone's sheet.
const margin = 2700.0

pub view Guides(strokes_made: Int) {
  // Five dots in the margin give the scale, even when there's no other help.
  x = margin / writing.dot_on_sheet(pen.width)

  <DotRuler
    class="scale"
    ruler={Ruler { from: Vector { x }, to: Vector { x, y: -5.0 }, quarters: 20 }}
  />
  <text class="scale-label" transform="translate({x} 0.55) scale(0.03)">"5 dots"</text>
  if lesson.stage != :recall {
    for level in -6..=5 { <path class="ruling" d="M-40 {level} h80"/> }
  }
  if lesson.stage == :trace and not lesson.shows_red_ink {
    <g transform="translate({model.centering(lesson.glyph)})">
      <Ink class="pale" written={model.written(lesson.glyph)} angle={pen.angle}/>
      <Starts glyph={lesson.glyph} strokes_made={strokes_made}/>
    </g>
  }
}

view Starts(glyph: Glyph, strokes_made: Int) {
  for i, curve in glyph.shape().curves() key i {
    if i < strokes_made { continue }
    <path class="path" d={nib.polyline(curve)}/>
    <path class="arrow" d={arrows.setting_off(curve)}/>
    <g class="start" transform="translate({curve[0].x} {curve[0].y}) scale(0.03)">
      <circle r="10"/>
      <text y="4.5">"{i + 1}"</text>
    </g>
  }
}

pub view Demonstration(frame: Frame) {
  <g transform="translate({model.centering(lesson.glyph)})">
    <Ink class="demonstration" written={frame.written} angle={pen.angle}/>
    <Reed at={frame.pen} angle={pen.angle}/>
  </g>
}
