import ./body
import ./forms { Glyph }
import ./hand
import ./measures { Measure }
import ./writing

fn measured(glyph: Glyph, marks: [Curve]) -> List<Measure> {
  body.examine(glyph, writing.read(hand.on_sheet(hand.unhurried(marks), 300), 300).lines).measures
}

test "a join of any length is measured to a quarter of a dot, and the letter is no different" {
  set_time_limit(120s)
  glyph = each(forms.joined)
  side = each(Join.all.filter(either => forms.has_join(glyph.form, either)))
  for quarters in [0, 2, 4, 6, 8, 10, 12, 16] {
    found = measured(glyph, hand.with_join(glyph, side, [(F64(quarters) / 4.0, 0.0)]))
    expect found.count(measure => measure.part == "{side.name} join") == 1
    for measure in found {
      wanted = if measure.part == "{side.name} join" { quarters } else { measure.wanted }
      expect (measure.found - wanted).abs() <= 1
    }
  }
}

test "a join that climbs, falls or curls at its end is still found" {
  set_time_limit(120s)
  glyph = each(forms.joined)
  side = each(Join.all.filter(either => forms.has_join(glyph.form, either)))
  for y in [-2.0, -1.0, -0.5, 0.5, 1.0, 2.0] {
    for bend in [0.0, 1.2, 2.0] {
      found = measured(glyph, hand.with_join(glyph, side, [(bend, 0.0), (2.0, y)]))
      expect not found.is_empty() and found.all(measure => measure.error() <= 1)
    }
  }
}
