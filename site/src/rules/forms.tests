expect (all.size, standing_alone.size, joined.size) == (100, 28, 72)
expect of(:ba).map(glyph => glyph.title()) == ["Bāʾ", "Initial Bāʾ", "Medial Bāʾ", "Final Bāʾ"]

test "six letters have only Alone and Final" {
  few = Letter.all.filter(letter => of(letter).map(glyph => glyph.form) == [:alone, :final])
  expect few.map(letter => letter.symbol).join("") == "ادذرزو"
}

test "a model starts with its right join and ends with its left, each free on the baseline" {
  glyph = each(all)
  wanted: List<Join> = match glyph.form {
    :alone => []
    :initial => [:left]
    :medial => [:right, :left]
    :final => [:right]
  }

  (shape, stroke) = (glyph.shape(), glyph.shape().strokes[0])
  expect shape.parts().filter_map(part => part.join) == wanted
  expect Join.all.filter(side => has_join(glyph.form, side)) == wanted
  (start, end) = (shape.curves()[0][0], shape.curves()[0].reversed()[0])
  if wanted.has(:right) {
    expect stroke[0].join == :right and (start.x, start.y) == (shape.bounds().right, 0.0)
  }

  if wanted.has(:left) {
    expect stroke.last()?.join == :left and (end.x, end.y) == (shape.bounds().left, 0.0)
  }
}
