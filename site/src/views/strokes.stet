// Ink, the reed pen and rows of dots, for any picture that's measured in dots.
import ../drawing/framing
import ../drawing/nib { Angle }
import ../drawing/rulers { Ruler }
import ../rules/curves
import ../rules/vector { Vector }
import ../rules/writing { Writing }

pub view Ink(written: Writing, angle: Angle, ...g) {
  <g ...>
    for i, line in written.lines key i {
      <path class="line" d={nib.sweep(curves.steadied(curves.from_line(line)), angle)}/>
    }
    for i, dot in written.dots key i {
      <path class="dot" d={nib.dot(vector.from_point(dot), angle)}/>
    }
  </g>
}

// The reed is drawn lying along the x axis, with its nib upright at the origin, and then turned.
pub view Reed(at: Vector, angle: Angle) {
  <g class="reed" transform="translate({at.x} {at.y}) rotate({90 - angle})">
    <path class="shadow" d="M0 0.3 L2.4 0.9 L6.6 1.5 L6.9 0.5 Z"/>
    <path
      class="cane"
      d="M0 -0.36 C1 -0.36 1.4 -0.52 2.4 -0.52 H7 Q7.3 0 7 0.52 H2.4 C1.4 0.52 1 0.36 0 0.36 Z"
    />
    <path
      class="cut"
      d="M0 -0.33 C1 -0.33 1.4 -0.46 2.2 -0.44 Q3.3 0 2.2 0.44 C1.4 0.46 1 0.33 0 0.33 Z"
    />
    <path class="shine" d="M3 -0.27 H6.8"/>
    <path class="grain" d="M0 0 H1.7 M5.2 -0.52 Q5.4 0 5.2 0.52 M5.4 -0.52 Q5.6 0 5.4 0.52"/>
    <path class="tip" d="M0 -0.36 L0.6 -0.38 Q0.35 0 0.7 0.39 L0 0.36 Z"/>
  </g>
}

pub view DotRuler(ruler: Ruler, ...g) {
  <g ...>
    <path class="bracket" d={ruler.bracket()}/>
    for i, diamond in ruler.diamonds() key i {
      <path class="diamond" d={diamond} style.animation-delay="{i * 80}ms"/>
    }
  </g>
}

// A letter in the middle of a small picture of its own.
pub view Miniature(written: Writing, angle: Angle, ...svg) {
  <svg viewBox={framing.round(written).view_box()} aria-hidden="true" ...>
    <Ink written={written} angle={angle}/>
  </svg>
}
