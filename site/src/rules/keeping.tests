import ./ink { Point }

const one_dot = `{"sheet":{"glyph":{"letter":"dal","form":"final"},"stage":"recall",`
  + `"marks":[{"number":7,"stroke":[{"x":-8000,"y":2900}]}]},`
  + `"marks_made":9,"graded":{"numbers":[7]}}`

test "a mark in the sheet's far corner is read back" {
  kept = from_text(one_dot) else panic("it couldn't be read")
  expect kept.sheet.marks == [Numbered { number: 7, stroke: [Point { x: -8000, y: 2900 }] }]
  expect to_text(kept) == one_dot
}

test "a damaged sheet isn't read, even if it's still JSON" {
  (good, bad) = each(
    ("final", "medial"),
    ("recall", "recal"),
    (`{"x":-8000,"y":2900}`, ""),
    ("-8000", "-9223372036854775808"),
    ("2900", "290000"),
    (":9,", ":6,"),
    (":9,", ":9223372036854775807,"),
    ("graded", "grade"),
    ("numbers", "number"),
  )

  expect from_text(one_dot.replace(good, bad)) is none
}
