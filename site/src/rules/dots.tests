fn points(places: [(Int, Int)]) -> List<Point> { places.map(((x, y)) => Point { x, y }) }

// The letter is a flat line on the baseline, and the dots belong two dots over its middle.
fn fault_above(count: Int, places: [(Int, Int)]) -> DotFault? {
  written = Writing { lines: [points([(600, 0), (0, 0)])], dots: points(places) }
  find_fault(written, count, :above, Point { x: 300, y: -200 })
}

fn letters_with(count: Int, side: Side) -> Text {
  found = Letter.all.filter(
    letter => (dotting_alone(letter).count, dotting_alone(letter).side) == (count, side)
  )
  found.map(letter => letter.symbol).join("")
}

test "the letters have the dots that Arabic gives them" {
  expect letters_with(1, :above) == "خذزضظغفن"
  expect letters_with(2, :above) == "تق"
  expect letters_with(3, :above) == "ثش"
  expect letters_with(1, :below) == "ب"
  expect letters_with(2, :below) == "ي"
  expect letters_with(1, :inside) == "ج"
  expect Letter.all.count(letter => dotting_alone(letter).count == 0) == 13
}

test "the part that a letter's dots belong to is one of its own" {
  glyph = each(forms.all.filter(dotted_glyph => dotting(dotted_glyph).count > 0))
  expect glyph.shape().parts().any(part => part.name == dotting(glyph).part)
}

test "a dot too few or too many is a fault" {
  expect fault_above(0, []) is none
  expect fault_above(1, []) == :wrong_number(0)
  expect fault_above(0, [(300, -200)]) == :wrong_number(1)
  expect fault_above(1, [(300, -200), (300, -200)]) == :wrong_number(2)
}

test "a dot under the letter, in its ink or beside it isn't above it" {
  expect fault_above(1, [each((300, 200), (300, -59), (601, -200))]) == :wrong_side
}

test "a dot may be up to one dot from its place" {
  expect fault_above(1, [each((400, -200), (240, -280))]) is none
  expect fault_above(1, [each((401, -200), (239, -280), (300, -60))]) == :wrong_place
}

test "two dots go side by side, and not in a column, in a heap or far apart" {
  expect fault_above(2, [(250, -200), (350, -210)]) is none
  expect fault_above(2, [(250, -200), each((250, -300), (260, -200), (460, -200))])
    == :wrong_pattern
}

test "three dots make a triangle that points up, in whatever order they're made" {
  a = (250, -170)
  b = (350, -170)
  top = (300, -260)
  expect fault_above(3, each([a, b, top], [top, a, b], [b, top, a])) is none
  expect fault_above(3, [a, b, each((300, -80), (450, -170), (400, -260))]) == :wrong_pattern
}

test "the top dot of three can't be heaped on one of the others" {
  expect fault_above(3, [(260, -180), (340, -180), (each(260, 340), -230)]) == :wrong_pattern
  expect fault_above(3, [(260, -180), (340, -180), (300, -231)]) == :wrong_pattern
  expect fault_above(3, [(260, -180), (340, -180), (300, -232)]) is none
}

test "the plumb line meets a slope where it passes the dot" {
  wedge: Stroke = points([(400, -400), (0, 0), (400, 400)])
  expect crossings([wedge], 100) == [-100, 100]
  expect side_of(Point { x: 100, y: -200 }, [wedge]) == :above
  expect side_of(Point { x: 300, y: -200 }, [wedge]) == :inside
  expect side_of(Point { x: 100, y: 200 }, [wedge]) == :below
}

test "a dot has to be clear of the line all round, and not just above and below" {
  corner: Stroke = points([(0, -500), (0, 0), (600, 0)])
  expect side_of(Point { x: 60, y: -200 }, [corner]) == :above
  expect side_of(Point { x: each(0, 1, 59), y: -200 }, [corner]) is none
  expect side_of(Point { x: 36, y: -548 }, [corner]) == :above
  expect side_of(Point { x: 36, y: -547 }, [corner]) is none
}

test "a dot of a pair or a triangle may overhang either end by half a dot, and a single one can't" {
  (count, side) = (each(1, 2, 3), each(Side.above, :below))
  (end, outward) = each((0, -1), (600, 1))
  y = if side == :above { -200 } else { 200 }
  for beyond in [0, 1, 50, 51] {
    x = end + outward * beyond
    group = points([(x, y), (x - outward * 100, y), (x - outward * 50, y - 90)])[..count]
    written = Writing { lines: [points([(600, 0), (0, 0)])], dots: group }
    is_allowed = beyond <= if count == 1 { 0 } else { 50 }
    for wanted in Side.all {
      found = find_fault(written, count, wanted, Point { x: x - outward * 50, y })
      expect found == if is_allowed and wanted == side { none } else { some(:wrong_side) }
    }
  }
}

// The pen is lifted at x = 330 on the flat line, and the dot is over the gap.
fn fault_over_gap(width: Int, y: Int) -> DotFault? {
  lines: List<Stroke> = [points([(600, 0), (330, 0)]), points([(330 - width, 0), (0, 0)])]
  find_fault(Writing { lines, dots: points([(300, y)]) }, 1, :above, Point { x: 300, y: -100 })
}

test "a gap is part of the letter if it's no wider than 0.6 dots, though it isn't ink" {
  expect fault_over_gap(60, each(-100, -52)) is none
  expect fault_over_gap(60, each(100, -51)) == :wrong_side
  expect fault_over_gap(61, -100) == :wrong_side
}
