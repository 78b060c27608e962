// Pairs off the points of two curves in order, as cheaply as it can. The method is known as dynamic
// time warping, though here it runs over distance along the curves, and never over time.
import ./curves { Curve }

// `partners` has, for each point of the model, the last point of the other curve that's paired
// with it. `cost` is roughly how many dots apart a pair is, plus how much their headings differ.
pub data Warp { partners: List<Int>, cost: F64 }

pub fn warp(model: Curve, written: Curve) -> Warp {
  totals = cheapest_totals(model, written)
  var partners = List.filled(model.size, 0), i = model.size, j = written.size
  while i > 0 and j > 0 {
    partners[i - 1] = max(partners[i - 1], j - 1)
    if totals[i - 1][j - 1] <= min(totals[i - 1][j], totals[i][j - 1]) {
      (i, j) = (i - 1, j - 1)
    } else if totals[i - 1][j] <= totals[i][j - 1] {
      i -= 1
    } else {
      j -= 1
    }
  }

  Warp { partners, cost: totals[model.size][written.size] / F64(model.size) }
}

// How nearly each written point heads the way that its partner in the model does: 1 for the same
// way, 0 for across it and -1 for against it.
pub fn Warp.agreements(self, model: Curve, written: Curve) -> List<F64> {
  List.filled_by(written.size, j => {
    partner = @partners.partition_point(last_paired => last_paired < j)
    curves.heading(model, partner).along(curves.heading(written, j))
  })
}

// Row i, column j has the least cost of pairing off the first i and the first j points.
fn cheapest_totals(model: Curve, written: Curve) -> List<List<F64>> {
  headings = List.filled_by(written.size, j => curves.heading(written, j))
  var totals = List.filled(model.size + 1, List.filled(written.size + 1, F64.infinity()))
  totals[0][0] = 0.0
  for i, point in model {
    heading = curves.heading(model, i)
    for j, other in written {
      before = min(totals[i][j], min(totals[i][j + 1], totals[i + 1][j]))
      totals[i + 1][j + 1] = before + point.distance(other) + heading.distance(headings[j])
    }
  }

  totals
}
