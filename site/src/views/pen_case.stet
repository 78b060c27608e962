import ../drawing/nib
import ../rules/curves
import ../rules/vector { Vector }
import ../state/pen
import ./strokes { Reed }

const flourish = curves.from_path("M-5 0.2 C-4.4 -1.6 -3.1 -1.4 -2.6 0 C-2.1 1.3 -0.7 1.2 0 -0.6")
  else panic("a path is malformed")

pub view PenCase() {
  live millimeters = (F64(pen.width) / 100.0).to_fixed(1)

  <section class="panel pen-case" aria-label="Your pen">
    <h2>"Your pen"</h2>
    <svg viewBox="-2400 -560 4400 1120" aria-hidden="true">
      <g transform="scale({pen.width})">
        <path d={nib.sweep(flourish, pen.angle) + nib.dot(Vector { x: -6.0 }, pen.angle)}/>
        <Reed at={flourish[flourish.size - 1]} angle={pen.angle}/>
      </g>
    </svg>
    <div class="setting">
      <label for="angle">"Nib angle"</label>
      <input
        id="angle"
        type="range"
        min="30"
        max="80"
        step="5"
        value={pen.angle}
        on.input={pen.set_angle(value)}
      />
      <span class="number">"{pen.angle}°"</span>
      <label for="width">"Nib width"</label>
      <input
        id="width"
        type="range"
        min="160"
        max="360"
        step="20"
        aria-valuetext="{@millimeters} mm"
        value={pen.width}
        on.input={pen.set_width(value)}
      />
      <span class="number">"{@millimeters} mm"</span>
    </div>
  </section>
}
