// The factors of a reduced table in floats, with a certificate of how near the truth they are.
//
// Let Q be the exact reduced table, and F = L D Lᵀ for the floats L and D. Say that one table is
// *above* another if their difference is positive semidefinite. If rounding keeps each entry of
// F - Q within e, then F - Q is between -E and E, where E is size * e times the identity.
//
// If the table can still be factored once S + E is taken from its diagonal, then Q is above S, and
// so is positive definite. S is chosen to be at least E / t, which puts F between (1 - t) Q and
// (1 + t) Q. So no distance by F is off by more than about the share t.

import ./change { Change }
import ./grid { Factors, Grid, roundoff }

// If a table's largest entry is in this range, nothing overflows, and underflow is far below the
// other errors.
const least_entry = 1e-100
const most_entry = 1e100

// A search looks past its radius by at most this share, and so does about 2% more work.
const widest_margin_bits = 9

// A table whose variances are so far apart that it needs a narrower margin isn't for floats.
const narrowest_margin_bits = 24

pub type Metric {
  pub readonly change: Change,
  pub readonly factors: Factors,
  // If one vector's distance by the factors is more than 1 + 2^-margin_bits times that of the
  // farther of two others, it's truly farther than both. That allows for a walk's rounding too.
  pub readonly margin_bits: Size,
}

// Takes a symmetric table, and a change that reduces it. Returns none unless the table is certainly
// positive definite, and floats can follow it closely enough.
pub fn Metric.certify(table: Grid, take change: Change) -> Metric? {
  if not (least_entry <= table.largest() <= most_entry) { return none }
  var (reduced, table_error) = change.reduced_table(table)
  factors = try reduced.factor()
  if not is_reduced(factors) { return none }

  // The margin is kept below the cost of moving the least certain level by one count, or else
  // there could be any number of vectors within it.
  largest = try factors.variances.max()
  spread = factors.variances.sum(variance => largest / variance)
  if not (spread < F64(1 << narrowest_margin_bits)) { return none }
  margin_bits = max(spread.frexp().1, widest_margin_bits)

  // Two distances may be off in opposite directions, and a third of the margin is for the walk.
  tolerance = (1.0 / 3.0).ldexp(-margin_bits)
  size = F64(table.size)
  var diagonal = 0.0
  for i in 0..table.size { diagonal = max(diagonal, reduced.at(i, i)) }
  error = size * (table_error + (size + 4.0) * roundoff * diagonal)

  // The extra hundredth is for E itself, and for the rounding in all of these limits.
  shift = 1.01 * max(error / tolerance, least_shift_for_walk(change, size, largest, tolerance))
  for i in 0..table.size { reduced.at(i, i) -= shift }
  _ = try reduced.factor()
  Metric { change, factors, margin_bits }
}

// A reduction that lost track would make for a long search. And a walk's rounding is only bounded
// if L is within ±1.
simd fn is_reduced(factors: Factors) -> Bool {
  variances = factors.variances[..]
  factors.columns.cells.count(x => not (x.abs() <= 0.51)) == 0
    and every i in 1..variances.size { variances[i] >= 0.6 * variances[i - 1] }
}

// A walk's rounding is as if it had moved each reduced estimate, by at most u (c + 3 Σ |miss|).
// There c is for the product with Z, and for the subtraction at each level. The misses of a vector
// at distance d add up to at most sqrt(d size largest), and d is at least 1 / (4 largest) for any
// but the closest vector. If Q is above the shift that this returns, such a move changes sqrt(d) by
// less than an eighth of the tolerance.
fn least_shift_for_walk(change: Change, size: F64, largest: F64, tolerance: F64) -> F64 {
  c = change.most_terms * change.most_weight + size
  move = roundoff * (2.0 * c + 3.0 * size.sqrt()) * 8.0 / tolerance
  size * largest * move * move
}

// Returns an exponent such that the table's determinant is below 2^exponent.
pub fn Metric.determinant_exponent(self) -> Int {
  // Each variance is off by less than 1 / (3 size), so their product is by less than double.
  var product = 1.0, exponent = 1
  for variance in @factors.variances {
    (fraction, shift) = (product * variance).frexp()
    (product, exponent) = (fraction, exponent + shift)
  }

  exponent
}
