// Corrects the quantities that were estimated along with the counts, once some counts are fixed.
//
// Eliminating the fixed counts' levels from this table leaves the corrected covariance in place of
// P, and the corrected quantities in place of b:
//
//     Q      Cᵀ  a - z
//     C      P   b
//     a - z  b   0

import big { Integer }
import ../modular/minors { Left, Place }
import ../numbers/fraction { Fraction }
import ./table

pub data Correction { quantities: List<Fraction>, covariance: List<List<Fraction>> }

// Takes a valid table and its estimates. The first of those are for the `counts`, of which the open
// ones are none.
pub fn Correction.of(estimates: [F64], rows: [List<F64>], counts: [Int?]) -> Correction {
  require estimates.size == rows.size, rows.all(row => row.size == rows.size)

  // It's worked out from the fixed counts and the other quantities, and from nothing else.
  claim before correct(used_estimates, used_rows, used_counts) {
    last all_but_open returned kept
      and (every i in kept { 0 <= i < rows.size and not is_open(counts, i) })
      and identical(used_estimates, kept.map(i => estimates[i]))
      and identical(used_rows, kept.map(i => kept.map(j => rows[i][j])))
      and used_counts == counts.filter_map(count => count)
  }

  claim if counts.size != rows.size { last correct returned found and found == result }

  if counts.size == rows.size { return Correction { quantities: [], covariance: [] } }

  kept = all_but_open(rows.size, counts)
  correct(kept.map(i => estimates[i]), table.block(rows, kept), counts.filter_map(count => count))
}

spec fn is_open(counts: [Int?], i: Int) -> Bool { 0 <= i < counts.size and counts[i] is none }

// Returns the rows of the fixed counts and of the other quantities.
fn all_but_open(size: Size, counts: [Int?]) -> List<Int> {
  claim every i in result { 0 <= i < size and not is_open(counts, i) }
  claim every i in 0..size { is_open(counts, i) or result.has(i) }

  var kept = List<Int>()
  for i in 0..size {
    if i >= counts.size or counts[i] is not none { kept.push(i) }
  }

  kept
}

// Does what Correction.of does, where every count is fixed.
fn correct(estimates: [F64], rows: [List<F64>], counts: [Int]) -> Correction {
  table.BalancedTable { entries, places } = table.read_balanced(rows)
  (fixed, size, last_places) = (counts.size, rows.size, fraction.binary_places(estimates))
  var last = estimates.map(x => fraction.scaled(x, last_places))
  for i, count in counts {
    last[i] = last[i].sub(Integer.from_int(count).shl(last_places))
  }

  for i, edit entry in last { entry = entry.shl(places[i]) }

  var lower = List.filled_by(size, i => copy entries[i][..i + 1])
  lower.push(last + [Integer.from_int(0)])

  // Past the fixed counts, there's a triangle in place of P, and then a row in place of b.
  others = size - fixed
  wanted = List.filled_by(others + 1, i => {
    List.filled_by(min(i + 1, others), j => Place { row: fixed + i, column: fixed + j })
  })

  Left { determinant, entries: left } = minors.left_after(lower, fixed, wanted)
  Correction {
    quantities: List.filled_by(others, j => {
      Fraction {
        numerator: left[others][j],
        denominator: determinant.shl(last_places + places[fixed + j]),
      }
    }),
    covariance: List.filled_by(others, i => List.filled_by(others, j => {
      Fraction {
        numerator: left[max(i, j)][min(i, j)],
        denominator: determinant.shl(places[fixed + i] + places[fixed + j]),
      }
    })),
  }
}
