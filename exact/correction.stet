// Corrects the quantities that were estimated along with the counts, once some counts are fixed.
//
// Eliminating the fixed counts' levels from this table leaves the corrected covariance in place of
// P, and the corrected quantities in place of b:
//
//     Q      Cᵀ  a - z
//     C      P   b
//     a - z  b   0

import big { Integer }
import ./factors
import ./fraction { Fraction }
import ./table

pub data Correction { quantities: List<Fraction>, covariance: List<List<Fraction>> }

// Takes a valid table and its estimates. The first of those are for the `counts`, of which the open
// ones are none.
pub fn Correction.of(estimates: [F64], rows: [List<F64>], counts: [Int?]) -> Correction {
  if counts.size == rows.size { return Correction { quantities: [], covariance: [] } }

  kept = List.filled_by(rows.size, i => i).filter(i => i >= counts.size or counts[i] is not none)
  correct(kept.map(i => estimates[i]), table.block(rows, kept), counts.filter_map(count => count))
}

// Does the same where every count is fixed.
fn correct(estimates: [F64], rows: [List<F64>], counts: [Int]) -> Correction {
  table.BalancedTable { entries, places } = table.read_balanced(rows)
  (fixed, size, last_places) = (counts.size, rows.size, fraction.binary_places(estimates))
  var last = estimates.map(x => fraction.scaled(x, last_places))
  for i, count in counts {
    last[i] = last[i].sub(Integer.from_int(count).shl(last_places))
  }

  for i, edit entry in last { entry = entry.shl(places[i]) }

  var lower = List.filled_by(size, i => copy entries[i][..i + 1])
  lower.push(last + [Integer.from_int(0)])
  var minor = Integer.from_int(1)
  for k in 0..fixed {
    pivot = lower[k].remove(k)
    factors.eliminate(edit lower[k + 1..], k, pivot, minor)
    minor = pivot
  }

  others = List.filled_by(size - fixed, at => fixed + at)
  Correction {
    quantities: others.map(j => {
      Fraction { numerator: lower[size][j], denominator: minor.shl(last_places + places[j]) }
    }),
    covariance: others.map(i => others.map(j => {
      Fraction {
        numerator: lower[max(i, j)][min(i, j)],
        denominator: minor.shl(places[i] + places[j]),
      }
    })),
  }
}
