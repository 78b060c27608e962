// Letters that have the same dots, and so can be told apart only by their bodies.
import ./dots { dotting }
import ./hand { model }
import ./judging { judged, passes, said }
import ./shapes

const ghayn = Glyph { letter: :ghayn, form: :medial }
const fa = Glyph { letter: :fa, form: :medial }

fn is_named(letter: Glyph, asked: Glyph, marks: [Curve]) -> Bool {
  said(asked, marks).first() is some(note)
    and note.starts_with("This head reads as {letter.letter.title}.")
}

fn widened(marks: [Curve], width: F64) -> List<Curve> { hand.bent(marks, (x, y) => (x * width, y)) }

fn has_same_dots(one: Glyph, other: Glyph) -> Bool {
  (dotting(one).count, dotting(one).side) == (dotting(other).count, dotting(other).side)
}

test "no model passes as another letter in the same form, however narrow or wide it's written" {
  set_time_limit(120s)
  glyph = each(forms.all)
  for other in forms.all {
    if other == glyph or other.form != glyph.form or not has_same_dots(glyph, other) { continue }
    for width in [0.7, 0.85, 1.2, 1.4] { expect not passes(other, widened(model(glyph), width)) }
  }
}

test "a ghayn or a fa of any width is named when the other is asked for, and never when it is" {
  set_time_limit(120s)
  (glyph, other) = each((ghayn, fa), (fa, ghayn))
  for percent in 40..=200 by 5 {
    marks = widened(model(glyph), F64(percent) / 100.0)
    expect is_named(glyph, other, marks) and not is_named(other, glyph, marks)
  }
}

test "so is one of an in-between width that's unsteady, leans, slips or is written in two pieces" {
  set_time_limit(120s)
  (glyph, other, width) = each((ghayn, fa, 0.85), (fa, ghayn, 1.2))
  marks = widened(model(glyph), width)
  path = curves.resampled(marks[0], 120)
  tries = List.filled_by(24, step => hand.shaky(marks, F64(step) * 0.27))
    + [-0.2, 0.2].map(lean => hand.bent(marks, (x, y) => (x + lean * y, y)))
    + [0.3, 0.5, 0.7].map(share => hand.lifted(marks, 0, share))
    + List.filled_by(11, i => hand.replaced(marks, 0, [hand.slipped(path, 10 + 10 * i, 8)]))

  for tried in tries {
    expect is_named(glyph, other, tried) and not is_named(other, glyph, tried)
  }
}

// A head that's `share` of the way from ghayn's shape to fāʾ's, with joins of two dots and its dot.
fn between(share: F64, width: F64) -> List<Curve> {
  [from, to] = [ghayn, fa].map(glyph => {
    head = shapes.whole_curve(glyph.shape().parts().filter(part => part.join is none))
    box = curves.bounds(head)
    curves.resampled(hand.bent([head], (x, y) => ((x - box.left) / box.width() * width, y))[0], 80)
  }) else panic("there are two heads")

  head = List.filled_by(80, i => from[i].toward(to[i], share))
  stroke: Curve = hand.through([(width + 2.0, 0.0)]) + head + hand.through([(-2.0, 0.0)])
  [stroke] + hand.taps([(width / 2.0, -3.65)])
}

// A head of 2.2 dots is on the edge of being too narrow for ghayn, whatever its shape.
test "a head between the two passes only as the one that it reads as, which is the nearer" {
  width = each(2.2, 2.3)
  for tenths in 0..=10 {
    marks = between(F64(tenths) / 10.0, width)
    reads_as_ghayn = is_named(ghayn, fa, marks)
    expect is_named(fa, ghayn, marks) != reads_as_ghayn and passes(fa, marks) != reads_as_ghayn
    is_wide_enough = width == 2.3 or judged(ghayn, marks).body.measures.all(row => row.error() <= 2)
    expect passes(ghayn, marks) == (reads_as_ghayn and is_wide_enough)
    if tenths <= 3 or tenths >= 7 { expect passes(fa, marks) == (tenths >= 7) }
  }
}

test "ink that has no such head isn't said to read as either" {
  written = each(Glyph { letter: :nun, form: :medial }, forms.alone(:alif), forms.alone(:ghayn))
  expect not is_named(ghayn, fa, model(written)) and not is_named(fa, ghayn, model(written))
}
