// The help that's printed on the sheet, in dots.
import ../drawing/arrows
import ../drawing/nib
import ../rules/alphabet { Letter }
import ../rules/model
import ../state/lesson
import ../state/pen
import ./strokes { Ink }

pub view Guides() {
  if lesson.stage != :recall {
    for level in -6..=5 { <path class="ruling" d="M-40 {level} h80"/> }
  }
  if lesson.stage == :trace {
    <g transform="translate({model.centering(lesson.letter)})">
      <Ink class="pale" written={model.written(lesson.letter)} angle={pen.angle}/>
      <Starts letter={lesson.letter}/>
    </g>
  }
}

view Starts(letter: Letter) {
  for i, curve in letter.shape.curves() key i {
    <path class="path" d={nib.polyline(curve)}/>
    <path class="arrow" d={arrows.setting_off(curve)}/>
    <g class="start" transform="translate({curve[0].x} {curve[0].y}) scale(0.03)">
      <circle r="10"/>
      <text y="4.5">"{i + 1}"</text>
    </g>
  }
}
