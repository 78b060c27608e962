import ../rules/curves { Curve }
import ../rules/vector { Vector }
import ./nib { polyline }

// An arrow along the first two dots of a curve, as an SVG path.
pub fn setting_off(curve: Curve) -> Text {
  tenths = curves.resampled(curve, (curves.length(curve) * 10.0).to_int_clamped(2))
  along(tenths[..min(20, tenths.size)])
}

pub fn along(shaft: [Vector]) -> Text {
  tip = shaft[shaft.size - 1]
  back = curves.heading(shaft, shaft.size - 1) * -0.3
  aside = Vector { x: back.y, y: -back.x } * 0.6
  polyline(shaft) + polyline([tip + back + aside, tip, tip + back - aside])
}
