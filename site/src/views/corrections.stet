// What the teacher draws over a checked letter, in dots.
import ../drawing/nib
import ../drawing/red_ink { Mark }
import ../rules/forms { Glyph }
import ../rules/teacher { Review }
import ../rules/vector { Vector }
import ../rules/writing { Writing }
import ../state/pen
import ./strokes { DotRuler }

pub view Corrections(glyph: Glyph, written: Writing, review: Review) {
  if review.verdict() != :again {
    for i, ruler in red_ink.confirmations(written, review) key i {
      <DotRuler class="confirmed" ruler={ruler}/>
    }
  }
  if not review.body.faults.is_empty() {
    <g class="red-model" transform="translate({review.body.model_x})">
      for i, curve in glyph.shape().curves() key i { <path d={nib.polyline(curve)}/> }
    </g>
  }
  for i, (mark, label) in red_ink.marks(glyph, written, review) key i {
    <RedMark mark={mark} number={i + 1} label={label}/>
  }
}

view RedMark(mark: Mark, number: Int, label: Vector) {
  <g class="red">
    if mark.pen_line is some(path) { <path class="pen-line" d={path}/> }
    if mark.ruler is some(ruler) { <DotRuler ruler={ruler}/> }
    for i, spot in mark.spots key i { <path class="spot" d={nib.dot(spot, pen.angle)}/> }
    for i, spot in mark.outlines key i { <path class="outline" d={nib.dot(spot, pen.angle)}/> }
    for i, spot in mark.rings key i { <circle class="ring" cx={spot.x} cy={spot.y} r="0.66"/> }
    <g class="label" transform="translate({label.x} {label.y}) scale(0.034)">
      <circle r="10"/>
      <text y="4.5">"{number}"</text>
    </g>
  </g>
}
