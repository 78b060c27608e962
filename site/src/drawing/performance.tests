import ../rules/forms { alone }

test "half a second into alif's stem, the pen has come down two dots" {
  expect frame(alone(:alif), 1.0) is some(moment) and moment.pen.y.is_near(-3.0, 0.02)
}

test "every performance ends with the whole model on the sheet" {
  glyph = each(forms.all)
  frames = List.filled_by(30, half => frame(glyph, F64(half) / 2.0))
  expect frames[29] is none
  expect frames.filter_map(it => it).last()?.written == model.written(glyph)
}
