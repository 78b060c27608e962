import ../rules/forms
import ../rules/model

test "every letter alone is pictured at one scale, on one baseline" {
  frame = round(model.written(each(forms.standing_alone)))
  expect (frame.right - frame.left, frame.top, frame.bottom) == (900, -600, 480)
}

test "every joined form is pictured at that height too, and a wide one is given room" {
  frame = round(model.written(each(forms.joined)))
  expect (frame.top, frame.bottom) == (-600, 480) and 900 <= frame.right - frame.left <= 1050
}

expect round(Writing { dots: [Point { x: 100, y: -700 }] }).view_box() == "-3.5 -7.55 9 12.35"
