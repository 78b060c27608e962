// What it means for identifying dots to be right, and what follows from that. dots.stet is proved
// to agree with it. It calls none of that file's checks, and spells out its own numbers, in
// hundredths of a dot, so that one slip can't change both.
import ./dots { Side, dotting }
import ./forms { Glyph }
import ./ink { Point, Stroke }
import ./writing { Writing }

pub spec fn are_right(written: Writing, count: Int, side: Side, place: Point) -> Bool {
  may_overhang = count >= 2 and side != :inside
  written.dots.size == count
    and make_their_pattern(written.dots)
    and are_round(written.dots, place)
    and every dot in written.dots { is_on_side(dot, written.lines, side, may_overhang) }
}

pub spec fn make_their_pattern(group: [Point]) -> Bool {
  (if group.size == 2 {
    any left in group {
      any right in group { are_abreast(left, right) }
    }
  })
    and if group.size == 3 {
      any left in group {
        any right in group {
          are_abreast(left, right) and any top in group { is_over(top, left, right) }
        }
      }
    }
}

spec fn are_abreast(left: Point, right: Point) -> Bool {
  left.x + 70 <= right.x <= left.x + 200 and left.y - 50 <= right.y <= left.y + 50
}

spec fn is_over(top: Point, left: Point, right: Point) -> Bool {
  left.x <= top.x <= right.x
    and top.y <= left.y - 50
    and top.y <= right.y - 50
    and (top.y >= left.y - 180 or top.y >= right.y - 180)
    and square(top.x - left.x) + square(top.y - left.y) >= square(65)
    and square(top.x - right.x) + square(top.y - right.y) >= square(65)
}

// The dots' average is within one dot of `place`.
pub spec fn are_round(group: [Point], place: Point) -> Bool {
  across = group.sum(dot => dot.x) - group.size * place.x
  down = group.sum(dot => dot.y) - group.size * place.y
  across * across + down * down <= (100 * group.size) * (100 * group.size)
}

pub spec fn is_on_side(dot: Point, lines: [Stroke], side: Side, may_overhang: Bool) -> Bool {
  has_letter_over = any y: Int { y < dot.y and has_letter_at(lines, dot.x, y, may_overhang) }
  has_letter_under = any y: Int { y > dot.y and has_letter_at(lines, dot.x, y, may_overhang) }
  is_in_ink = any y: Int { dot.y - 60 < y < dot.y + 60 and has_ink_at(lines, dot.x, y) }
  has_letter_over == (side != :above)
    and has_letter_under == (side != :below)
    and not is_in_ink
    and every line in lines { is_clear_of(dot, line) }
}

pub spec fn has_letter_at(lines: [Stroke], x: Int, y: Int, may_overhang: Bool) -> Bool {
  has_ink_at(lines, x, y) or has_gap_at(lines, x, y) or (may_overhang and has_end_near(lines, x, y))
}

// The pen was lifted on one side of this place, and put back within 0.6 dots, on the other.
pub spec fn has_gap_at(lines: [Stroke], x: Int, y: Int) -> Bool {
  any i in 1..lines.size {
    is_in_gap(lines[i - 1][lines[i - 1].size - 1], lines[i][0], x, y)
  }
}

pub spec fn is_in_gap(lifted: Point, put_back: Point, x: Int, y: Int) -> Bool {
  square(lifted.x - put_back.x) + square(lifted.y - put_back.y) <= square(60)
    and passes(lifted, put_back, x, y)
}

// The path's left or right end is at this height, and falls short of x by half a dot at most.
pub spec fn has_end_near(lines: [Stroke], x: Int, y: Int) -> Bool {
  path = lines.flat_map(line => line)
  any end in path {
    is_left_end = x < end.x <= x + 50 and every point in path { point.x >= end.x }
    is_right_end = x - 50 <= end.x < x and every point in path { point.x <= end.x }
    end.y == y and (is_left_end or is_right_end)
  }
}

pub spec fn has_ink_at(lines: [Stroke], x: Int, y: Int) -> Bool {
  any line in lines {
    any i in 1..line.size { passes(line[i - 1], line[i], x, y) }
  }
}

// An upright run counts by its two ends.
pub spec fn passes(from: Point, to: Point, x: Int, y: Int) -> Bool {
  if from.x == to.x { return x == from.x and (y == from.y or y == to.y) }
  (from.x <= x <= to.x or to.x <= x <= from.x)
    and y - from.y == (to.y - from.y) * (x - from.x) / (to.x - from.x)
}

pub spec fn is_clear_of(dot: Point, line: Stroke) -> Bool {
  (every point in line {
    square(point.x - dot.x) + square(point.y - dot.y) >= square(60)
  }) and every i in 1..line.size { is_clear_between(dot, line[i - 1], line[i]) }
}

// The dot is beyond an end of the run, or the triangle that it makes with the run is 0.6 dots tall.
pub spec fn is_clear_between(dot: Point, from: Point, to: Point) -> Bool {
  (x, y, across, down) = (dot.x - from.x, dot.y - from.y, to.x - from.x, to.y - from.y)
  x * across + y * down <= 0
    or x * across + y * down >= square(across) + square(down)
    or square(x * down - y * across) >= square(60) * (square(across) + square(down))
}

spec fn square(number: Int) -> Int { number * number }

// A dot can't be lost in the letter's ink: it's 0.6 dots from the place that's `part / whole` of
// the way from any of a line's points to the next.
pub proof fn no_right_dot_is_hidden(
  dot: Point,
  lines: [Stroke],
  side: Side,
  may_overhang: Bool,
  line: Stroke,
  i: Int,
  part: Int,
  whole: Int,
) {
  require is_on_side(dot, lines, side, may_overhang) and lines.has(line) and 1 <= i < line.size
  require 0 <= part <= whole

  spec (from, to) = (line[i - 1], line[i])
  claim square((dot.x - from.x) * whole - (to.x - from.x) * part)
      + square((dot.y - from.y) * whole - (to.y - from.y) * part)
    >= square(60 * whole)

  clear_all_along(dot, from, to, part, whole)
}

proof fn clear_all_along(dot: Point, from: Point, to: Point, part: Int, whole: Int) {
  require is_clear_between(dot, from, to) and 0 <= part <= whole
  require square(from.x - dot.x) + square(from.y - dot.y) >= square(60)
  require square(to.x - dot.x) + square(to.y - dot.y) >= square(60)

  spec (x, y, across, down) = (dot.x - from.x, dot.y - from.y, to.x - from.x, to.y - from.y)
  spec apart = square(x * whole - across * part) + square(y * whole - down * part)
  claim apart >= square(60 * whole)

  spare = square(x) + square(y) - square(60)
  (along, run) = (x * across + y * down, square(across) + square(down))
  parabola_stays_up(spare, along, run, part, whole)
}

// A parabola that isn't negative at its ends, or at a lowest point between them, never is.
proof fn parabola_stays_up(spare: Int, along: Int, run: Int, part: Int, whole: Int) {
  require 0 <= part <= whole and run >= 0 and spare >= 0 and spare - 2 * along + run >= 0
  require along <= 0 or along >= run or spare * run >= square(along)

  spec height = spare * whole * whole - 2 * along * whole * part + run * part * part
  claim height >= 0

  // Wherever its lowest point is, the height is a sum of terms that can't be negative.
  if along <= 0 {
    prove along * whole * part <= 0
  } else if along >= run {
    rest = whole - part
    prove height
      == (spare - 2 * along + run) * whole * whole
        + 2 * (along - run) * whole * rest
        + run * rest * rest
  } else {
    prove height * run
      == square(along * whole - run * part) + (spare * run - square(along)) * whole * whole
  }
}

// A reader couldn't tell which letter a dot belonged to, if it were out beside its own.
pub proof fn no_right_dot_is_beside_the_letter(
  dot: Point,
  lines: [Stroke],
  side: Side,
  may_overhang: Bool,
) {
  require is_on_side(dot, lines, side, may_overhang)

  spec reach = if may_overhang { 50 } else { 0 }
  claim any line in lines {
    any point in line { point.x <= dot.x + reach }
  }

  claim any line in lines {
    any point in line { point.x >= dot.x - reach }
  }
}

// Tapping twice on one spot can't pass for the two dots of ت, since a reader would see only one.
// Each is drawn as a diamond with a side of 71, and any two are nine tenths of that apart.
pub proof fn right_dots_can_be_counted(written: Writing, glyph: Glyph, place: Point) {
  require are_right(written, dotting(glyph).count, dotting(glyph).side, place)
  claim every i, a in written.dots {
    every j, b in written.dots {
      i == j or square(a.x - b.x) + square(a.y - b.y) >= square(65)
    }
  }
}

// Only the dots' middle is held to its place, so one stray dot mustn't be able to balance another.
pub proof fn no_right_dot_is_far_away(written: Writing, glyph: Glyph, place: Point) {
  require are_right(written, dotting(glyph).count, dotting(glyph).side, place)

  spec reach = if written.dots.size == 1 { 100 } else { 250 }
  claim every dot in written.dots {
    (dot.x - place.x).abs() <= reach and (dot.y - place.y).abs() <= reach
  }

  group = written.dots
  each_way_within(
    group.sum(dot => dot.x) - group.size * place.x,
    group.sum(dot => dot.y) - group.size * place.y,
    100 * group.size,
  )
  group_stays_near(group, place)
}

proof fn each_way_within(across: Int, down: Int, reach: Int) {
  require reach >= 0 and across * across + down * down <= reach * reach
  claim across.abs() <= reach and down.abs() <= reach
}

proof fn group_stays_near(group: [Point], place: Point) {
  require group.size <= 3 and make_their_pattern(group)
  require (group.sum(dot => dot.x) - group.size * place.x).abs() <= 100 * group.size
  require (group.sum(dot => dot.y) - group.size * place.y).abs() <= 100 * group.size

  spec reach = if group.size == 1 { 100 } else { 250 }
  claim every dot in group {
    (dot.x - place.x).abs() <= reach and (dot.y - place.y).abs() <= reach
  }

  // Spelling out a pair or a triangle lets its sums be worked out.
  prove if group.size == 2 { group == [group[0], group[1]] }
  prove if group.size == 3 { group == [group[0], group[1], group[2]] }
}
