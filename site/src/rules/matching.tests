import ./forms
import ./naskh
import ./hand { through }

test "each model is cut into its own parts, wherever it's written" {
  shape = each(forms.all).shape()
  shift = Vector { x: -7.0, y: 2.0 }
  for turn, stroke in match_shape(shape, shape.curves().map(curve => curves.moved(curve, shift))) {
    expect stroke.turn == turn and not stroke.is_backward
    for part in stroke.parts {
      expect part.written[0].distance(part.model.curve[0] + shift) < 0.15
    }
  }
}

test "a stroke that's written backward is still found" {
  shape = each(forms.all).shape()
  backward: List<Curve> = shape.curves().map(curve => curve.reversed())
  expect match_shape(shape, backward).all(stroke => stroke.is_backward)
}

test "the corner of a dal is found though its foot is twice too long" {
  dal = through([(4.0, -3.0), (5.0, -0.5), (2.5, 0.0), (0.0, -0.2)])
  foot = match_shape(naskh.dal, [dal])[0].parts[1]
  expect foot.written[0].distance(Vector { x: 5.0, y: -0.5 }) < 0.2
}

test "strokes are found in either order" {
  shape = each(naskh.tah, naskh.kaf)
  expect match_shape(shape, shape.curves().reversed()).map(stroke => stroke.turn) == [1, 0]
}

test "the pen may be lifted partway, if it's put back where it was" {
  upper = through([(0.0, -5.0), (0.0, -3.0)])
  expect match_shape(naskh.alif, [upper, through([(0.1, -2.8), (0.0, 0.0)])]).size == 1
  expect match_shape(naskh.alif, [
    upper,
    through([(0.0, -2.0), (0.0, 0.0)]),
  ]) fails Mismatch.stroke_count(2)
}

test "a stroke goes on from within 0.6 dots, and not at a steep angle" {
  upper = through([(0.0, -5.0), (0.0, -1.5)])
  onward = each([(0.0, -0.91), (0.0, 0.5)], [(0.0, -1.5), (0.9, 0.0)])
  expect match_shape(naskh.alif, [upper, through(onward)]).size == 1
  apart = each([(0.0, -0.89), (0.0, 0.5)], [(0.0, -1.5), (1.2, -1.0)])
  expect match_shape(naskh.alif, [upper, through(apart)]) fails Mismatch.stroke_count(2)
}

test "a second stroke that starts where the first ended is still a second stroke" {
  [first, second] = naskh.tah.curves() else panic("a tah has two strokes")
  touching = curves.moved(second, first[first.size - 1] - second[0])
  expect match_shape(naskh.tah, [first, touching]).size == 2
}

test "nothing, a quite different shape and a scribble don't match" {
  expect match_shape(naskh.alif, []) fails Mismatch.stroke_count(0)
  expect match_shape(naskh.sin, naskh.jim.curves()) fails Mismatch.unrecognized
  scribble = through([(0.0, -5.0), (0.0, 0.0), (0.1, -5.0), (0.1, 0.0)])
  expect match_shape(naskh.alif, [scribble]) fails Mismatch.unrecognized
}
