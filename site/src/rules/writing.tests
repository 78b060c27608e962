fn mark(from: (Int, Int), to: (Int, Int)) -> Stroke {
  [Point { x: from.0, y: from.1 }, Point { x: to.0, y: to.1 }]
}

test "a line of seven nib widths is five dots long, whatever the nib" {
  five_dots = Writing { lines: [mark((0, -500), (0, 0))] }
  expect read([mark((0, -1400), (0, 0))], 200) == five_dots
  expect read([mark((0, -2100), (0, 0))], 300) == five_dots
  expect dot_on_sheet(300) * 5.0 == 2100.0
}

test "a tap and a short pull are dots, and a dash is a line" {
  tap: Stroke = [Point { x: 140, y: -280 }]
  writing = read([tap, mark((0, 0), (70, 70)), mark((0, 0), (168, 0))], 100)
  expect writing.dots == [Point { x: 100, y: -200 }, Point { x: 25, y: 25 }]
  expect writing.lines == [mark((0, 0), (120, 0))]
}

test "a dot may be 1.1 dots each way, and no more" {
  expect read([mark((154, 0), (0, 154))], 100).dots == [Point { x: 55, y: 55 }]
  expect read([mark((0, 0), each((156, 0), (0, 156), (-156, 0), (0, -156)))], 100).dots == []
}
