// The identifying dots, which are all that tells ب from ت and ث. Everything here is in hundredths
// of a dot.
import ./alphabet { Letter }
import ./forms { Form, Glyph }
import ./ink { Point, Stroke }
import ./right_dots
import ./writing { Writing, one_dot, widest_lift }

// How far a dot's middle has to be from the path of a line, to be seen apart from it.
const clearance = 60

// How far a dot of a pair or a triangle may be beyond the letter's left or right end.
const longest_overhang = 50

pub type Side = above | below | inside

// The dots belong to the part named `part`, and `place` is their middle in the model.
pub data Dotting { count: Int, side: Side, part: Text, place: Point }

// `short_piece` is a wrong number too, in which the extra dot may have been meant as part of a
// stroke.
pub type DotFault =
  | wrong_number(found: Int)
  | short_piece(found: Int)
  | wrong_side
  | wrong_pattern
  | wrong_place

pub fn dotting(glyph: Glyph) -> Dotting {
  spec is_bowlless_jim = glyph.letter == :jim and glyph.form is :initial | :medial
  claim result.count == dotting_alone(glyph.letter).count
  claim result.side == if is_bowlless_jim { :below } else { dotting_alone(glyph.letter).side }

  own = dotting_alone(glyph.letter)
  (part, x, y) = joined_place(glyph.letter, glyph.form) else return own

  // A jīm that's joined on its left has no bowl to hold its dot.
  side = if own.side == :inside and forms.has_join(glyph.form, :left) { :below } else { own.side }
  dotted(own.count, side, part, x, y)
}

table dotting_alone(letter: Letter) -> Dotting {
  :ba    => dotted(1, :below, "dish", 290, 140)
  :ta    => dotted(2, :above, "dish", 290, -220)
  :tha   => dotted(3, :above, "dish", 290, -240)
  :jim   => dotted(1, :inside, "bowl", 250, 130)
  :kha   => dotted(1, :above, "brow", 190, -330)
  :dhal  => dotted(1, :above, "back", 130, -440)
  :zay   => dotted(1, :above, "curve", 220, -290)
  :shin  => dotted(3, :above, "row of teeth", 500, -300)
  :dad   => dotted(1, :above, "loop", 560, -330)
  :zah   => dotted(1, :above, "loop", 360, -340)
  :ghayn => dotted(1, :above, "head", 150, -440)
  :fa    => dotted(1, :above, "head", 510, -460)
  :qaf   => dotted(2, :above, "head", 280, -340)
  :nun   => dotted(1, :above, "bowl", 160, -170)
  :ya    => dotted(2, :below, "bowl", 190, 340)
  else   => dotted(0, :above, "", 0, 0)
}

// A form that isn't here has its dots just where the letter has them when it's alone.
table joined_place(letter: Letter, form: Form) -> (Str, Int, Int)? {
  :ba or :ya  | :initial                      => ("tooth", 70, 140)
  :ba or :ya  | :medial                       => ("tooth", 100, 140)
  :ya         | :final                        => ("bowl", 200, 390)
  :ta or :nun | :initial                      => ("tooth", 70, -330)
  :ta or :nun | :medial                       => ("tooth", 100, -290)
  :tha        | :initial                      => ("tooth", 70, -350)
  :tha        | :medial                       => ("tooth", 100, -310)
  :nun        | :final                        => ("bowl", 160, -150)
  :jim        | :initial or :medial           => ("foot", 200, 130)
  :jim        | :final                        => ("bowl", 250, 170)
  :kha        | :initial or :medial or :final => ("brow", 190, -330)
  :dhal       | :final                        => ("back", 160, -440)
  :zay        | :final                        => ("curve", 240, -265)
  :ghayn      | :initial                      => ("head", 160, -415)
  :ghayn      | :medial or :final             => ("head", 210, -365)
  :fa or :qaf | :initial                      => ("head", 500, -460)
  :fa or :qaf | :medial                       => ("head", 510, -365)
  :fa         | :final                        => ("head", 510, -365)
  _           | _                             => none
}

fn dotted(count: Int, side: Side, part: Str, x: Int, y: Int) -> Dotting {
  Dotting { count, side, part, place: Point { x, y } }
}

// Where the teacher would put each of `count` dots, round their middle.
pub fn arranged(count: Int, middle: Point) -> List<Point> {
  offsets: List<(Int, Int)> = match count {
    1 => [(0, 0)]
    2 => [(53, -5), (-53, 5)]
    3 => [(55, 25), (-51, 35), (-4, -60)]
    else => []
  }

  offsets.map(((x, y)) => Point { x: middle.x + x, y: middle.y + y })
}

// `place` is where the dots' middle belongs on the letter as the student wrote it.
pub fn find_fault(written: Writing, count: Int, side: Side, place: Point) -> DotFault? {
  claim (result is none) == right_dots.are_right(written, count, side, place)

  if written.dots.size != count { return miscount(written, count) }
  may_overhang = count >= 2 and side != :inside
  if written.dots.any(dot => side_of(dot, written.lines, may_overhang) != side) {
    return :wrong_side
  }

  if not is_in_pattern(written.dots) { return :wrong_pattern }
  if not is_centered_near(written.dots, place) { return :wrong_place }
  none
}

// A pen that's lifted near the start or the end of a stroke leaves a piece as small as a dot. No
// one could tell that from an extra dot, so it's refused all the same, and only the advice differs.
pub fn miscount(written: Writing, count: Int) -> DotFault {
  found = written.dots.size
  ends: List<Point> = written.lines.flat_map(line => [line[0], line[line.size - 1]])
  is_at_an_end =
    written.dots.any(dot => ends.any(end => is_within(dot.x - end.x, dot.y - end.y, one_dot)))
  if found > count and is_at_an_end { :short_piece(found) } else { :wrong_number(found) }
}

// Hangs a plumb line through the dot, and sees where that meets the letter. A dot that's beside
// the letter, or lost in its ink, is on no side.
fn side_of(dot: Point, lines: [Stroke], may_overhang: Bool = false) -> Side? {
  claim every side: Side {
    (result == side) == right_dots.is_on_side(dot, lines, side, may_overhang)
  }

  in_ink = crossings(lines, dot.x)
  if lines.any(line => touches(dot, line)) or in_ink.any(y => (y - dot.y).abs() < clearance) {
    return none
  }

  var heights = in_ink + gap_crossings(lines, dot.x)
  if may_overhang { heights.append(overhung_ends(lines, dot.x)) }
  side_between(heights.any(y => y < dot.y), heights.any(y => y > dot.y))
}

table side_between(has_letter_over: Bool, has_letter_under: Bool) -> Side? {
  false | true  => :above
  true  | false => :below
  true  | true  => :inside
  false | false => none
}

// A plumb line can just miss an upright stem that the dot is lying on, so this looks all round.
fn touches(dot: Point, line: Stroke) -> Bool {
  claim result != right_dots.is_clear_of(dot, line)

  for i in 1..line.size {
    if is_close_beside(dot, line[i - 1], line[i]) { return true }
  }

  line.any(point => distance_squared(dot, point) < clearance * clearance)
}

// Whether the dot is level with the run from `from` to `to`, and too near it. `along` and `across`
// are multiplied by the run's length, which keeps them whole numbers.
fn is_close_beside(dot: Point, from: Point, to: Point) -> Bool {
  claim result != right_dots.is_clear_between(dot, from, to)

  along = (dot.x - from.x) * (to.x - from.x) + (dot.y - from.y) * (to.y - from.y)
  across = (dot.x - from.x) * (to.y - from.y) - (dot.y - from.y) * (to.x - from.x)
  run = distance_squared(from, to)
  0 < along < run and across * across < clearance * clearance * run
}

fn distance_squared(a: Point, b: Point) -> Int {
  (a.x - b.x) * (a.x - b.x) + (a.y - b.y) * (a.y - b.y)
}

// The y of each place where the lines meet the vertical through x.
fn crossings(lines: [Stroke], x: Int) -> List<Int> {
  claim every y: Int { result.has(y) == right_dots.has_ink_at(lines, x, y) }

  var heights = List<Int>()
  for line in lines {
    spec before = heights
    for i in 1..line.size {
      invariant every y: Int {
        heights.has(y)
          == (before.has(y) or any j in 1..i { right_dots.passes(line[j - 1], line[j], x, y) })
      }

      (from, to) = (line[i - 1], line[i])
      if from.x == x and to.x == x {
        heights.extend([from.y, to.y])
      } else if min(from.x, to.x) <= x <= max(from.x, to.x) {
        heights.push(from.y + (to.y - from.y) * (x - from.x) / (to.x - from.x))
      }
    }
  }

  heights
}

// The same for the gaps that are left where the pen was lifted and put back.
fn gap_crossings(lines: [Stroke], x: Int) -> List<Int> {
  claim every y: Int { result.has(y) == right_dots.has_gap_at(lines, x, y) }

  var heights = List<Int>()
  for i in 1..lines.size {
    (lifted, put_back) = (lines[i - 1][lines[i - 1].size - 1], lines[i][0])
    if distance_squared(lifted, put_back) <= widest_lift * widest_lift {
      heights.append(crossings([[lifted, put_back]], x))
    }
  }

  heights
}

// The y of the letter's left or right end, if x is just beyond it.
fn overhung_ends(lines: [Stroke], x: Int) -> List<Int> {
  claim every y: Int { result.has(y) == right_dots.has_end_near(lines, x, y) }

  if lines.is_empty() { return [] }
  path: Stroke = lines.flat_map(line => line)
  (low, high) = writing.corners(path)
  end = x.clamp(low.x, high.x)
  if not (0 < (x - end).abs() <= longest_overhang) { return [] }
  path.filter(point => point.x == end).map(point => point.y)
}

fn is_in_pattern(dots: [Point]) -> Bool {
  claim result == right_dots.make_their_pattern(dots)

  match dots {
    [a, b] => is_pair(a, b)
    [a, b, c] => is_triangle(a, b, c) or is_triangle(b, c, a) or is_triangle(c, a, b)
    else => true
  }
}

// Two dots that were any closer would read as one.
fn is_pair(a: Point, b: Point) -> Bool {
  70 <= (a.x - b.x).abs() <= 200 and (a.y - b.y).abs() <= 50
}

// The top dot is tucked in beside two others, so it may just touch one.
fn is_triangle(a: Point, b: Point, top: Point) -> Bool {
  is_pair(a, b)
    and min(a.x, b.x) <= top.x <= max(a.x, b.x)
    and 50 <= min(a.y, b.y) - top.y <= 180
    and min(distance_squared(top, a), distance_squared(top, b)) >= 65 * 65
}

// Adding up the offsets, in place of averaging them, keeps this exact.
fn is_centered_near(dots: [Point], place: Point) -> Bool {
  claim result == right_dots.are_round(dots, place)

  x = dots.sum(dot => dot.x) - place.x * dots.size
  y = dots.sum(dot => dot.y) - place.y * dots.size
  is_within(x, y, one_dot * dots.size)
}

fn is_within(x: Int, y: Int, reach: Int) -> Bool {
  claim if result and reach >= 0 { -reach <= x <= reach and -reach <= y <= reach }

  x * x + y * y <= reach * reach
}
