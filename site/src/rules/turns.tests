// Letters in which a turn of the model has been smoothed away.
import ./forms { Glyph, alone }
import ./hand { through }
import ./judging { judged, said }

const bowl = [(3.5, 0.5), (2.8, 1.7), (1.5, 2.0), (0.3, 1.7), (0.0, 0.8), (0.3, -0.4)]

test "a sin with a flat line in place of its teeth is refused" {
  flat = through([(6.5, -1.05), (6.6, -0.5), (3.3, -0.5)] + bowl)
  expect said(alone(:sin), [flat]) == ["The row of teeth is missing a turn. Follow the red line."]
}

test "a sin whose teeth are only low has no fault" {
  teeth = [(6.5, -1.3), (6.6, -0.1), (5.6, -0.1), (5.15, -0.65), (4.7, -0.1), (3.7, -0.1)]
  expect judged(alone(:sin), [through(teeth + [(3.2, -0.65)] + bowl)]).body.faults == []
}

test "a sin or a shin is never accepted without its middle tooth, its last one or both" {
  set_time_limit(120s)
  glyph = each(alone(:sin), alone(:shin))
  (has_middle, has_last) = each((false, true), (true, false), (false, false))
  for cups in [0.0, -0.2, -0.35, -0.5, -0.6] {
    for tips in [-0.9, -1.05, -1.2, -1.5] {
      middle = if has_middle { tips } else { cups }
      last = if has_last { tips } else { cups }
      teeth = [(6.5, tips), (6.6, cups), (5.6, cups), (5.15, middle), (4.7, cups), (3.7, cups)]
      marks = [through(teeth + [(3.2, last)] + bowl)] + hand.model_dots(glyph)
      expect judged(glyph, marks).verdict() == :again
    }
  }
}

test "a sad or a dad is never accepted without the tooth after its loop" {
  glyph = each(alone(:sad), alone(:dad))
  for level in [0.0, -0.2, -0.35, -0.5, -0.6] {
    for top in [-1.8, -2.1, -2.4] {
      arch = [(3.9, level), (5.2, top + 0.4), (6.2, top), (7.1, top + 0.8), (6.6, level - 0.3)]
      marks = [through(arch + [(5.4, level), (3.2, level)] + bowl)] + hand.model_dots(glyph)
      expect judged(glyph, marks).verdict() == :again
    }
  }
}

test "a kaf is never accepted with a dash or a plain curve in place of its zigzag" {
  for lean in [0.0, 0.2, 0.4, 0.6] {
    for bow in [-0.3, -0.15, 0.0, 0.15, 0.3] {
      sign = through([(2.4 + lean, -4.0), (2.4 + bow, -3.1), (2.4 - lean, -2.2)])
      expect judged(alone(:kaf), hand.model(alone(:kaf))[..1] + [sign]).verdict() == :again
    }
  }
}
