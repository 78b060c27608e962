// Works out which lines make one stroke. In a lift, the pen leaves the sheet partway through a
// stroke, and is put back to carry on with it.
import ./curves { Curve }
import ./slips
import ./vector { Vector }
import ./writing

// A `Writing` is measured in hundredths of a dot, and a curve in dots.
const widest_lift = F64(writing.widest_lift) / F64(writing.one_dot)

// Groups the lines into strokes, across each lift, for as long as there are more than `wanted`.
pub fn strokes(lines: [Curve], wanted: Int) -> List<List<Curve>> {
  claim result.size <= lines.size

  var found = List<List<Curve>>(), spare = lines.size - wanted
  for line in lines {
    if spare > 0 and found.last()?.last() is some(before) and is_carried_on(before, line[0]) {
      found[found.size - 1].push(line)
      spare -= 1
    } else {
      found.push([line])
    }
  }

  found
}

fn is_carried_on(line: Curve, put_back: Vector) -> Bool {
  slips.reached(line).any(end => end.distance(put_back) <= widest_lift)
}
