import ./forms

expect Letter.all.map(letter => letter.symbol).join("") == "ابتثجحخدذرزسشصضطظعغفقكلمنهوي"

test "each part of a stroke starts where the last one ended" {
  for stroke in each(forms.all).shape().strokes {
    for i in 1..stroke.size { expect stroke[i - 1].curve.last() == stroke[i].curve[0] }
  }
}

test "a letter's parts have different names, and one of them is its seat" {
  shape = each(forms.all).shape()
  names = shape.parts().map(part => part.name)
  expect Set.of(names).size == names.size and names.has(shape.seat)
}

test "the models are drawn to whole quarters of a dot" {
  for part in each(forms.all).shape().parts() {
    for gauge in part.gauges {
      quarters = gauge.read(part.curve) * 4.0
      expect (quarters - quarters.round()).abs() < 0.1
    }
  }
}
