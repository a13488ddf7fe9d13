// The factors of a reduced table in floats, with a certificate of how near the truth they are.
//
// Let Q be the exact reduced table, and F = L D Lᵀ for the floats L and D. Say that one table is
// *above* another if their difference is positive semidefinite. If rounding keeps each entry of
// F - Q within e, then F - Q is between -E and E, where E is size * e times the identity.
//
// If the table can still be factored once S + E is taken from its diagonal, then Q is above S, and
// so is positive definite. S is chosen to be at least E / t, which puts F between (1 - t) Q and
// (1 + t) Q. So no distance by F is off by more than about the share t.

import ./change { Change }
import ./grid { FloatFactors, Grid, roundoff }

// If a table's largest entry is in this range, nothing overflows, and underflow is far below the
// other errors.
const least_entry = 1e-100
const most_entry = 1e100

// A search looks past its radius by at most this share, and so does about 2% more work.
const widest_margin_bits = 9

// A table whose variances are so far apart that it needs a narrower margin isn't for floats.
const narrowest_margin_bits = 24

pub type Metric {
  pub readonly change: Change,
  pub readonly factors: FloatFactors,
  // If one vector's distance by the factors is more than 1 + 2^-margin_bits times that of the
  // farther of two others, it's truly farther than both. That allows for a walk's rounding too.
  pub readonly margin_bits: Size,
}

// Takes a symmetric table, and a change that reduces it. Returns none unless the table is certainly
// positive definite, and floats can follow it closely enough. If its entries are rounded means, the
// certificate is for the exact ones, which have half of the `rests` added.
pub fn Metric.certify(table: Grid, take change: Change, rests: [List<F64>] = []) -> Metric? {
  claim if result is not none { last is_above returned true }

  if not (least_entry <= table.largest() <= most_entry) { return none }
  (reduced, table_error) = change.reduced_table(table, rests)
  factors = try reduced.factor()
  if not is_reduced(factors) { return none }

  // The margin is kept below the cost of moving the least certain level by one count, or else
  // there could be any number of vectors within it.
  largest = try factors.variances.max()
  spread = factors.variances.sum(variance => largest / variance)
  if not (spread < F64(1 << narrowest_margin_bits)) { return none }
  margin_bits = max(spread.frexp().1, widest_margin_bits)

  size = F64(table.size)
  error = entry_error(reduced, table_error) / largest
  shift =
    largest * least_shift(size, error, estimate_error(change, size), tolerance_for(margin_bits))
  if is_above(reduced, shift) { Metric { change, factors, margin_bits } } else { none }
}

pub fn Metric.margin(self) -> F64 { (1.0).ldexp(-@margin_bits) }

// Returns t. Two distances may be off in opposite directions, and a third of the margin is for the
// walk.
fn tolerance_for(margin_bits: Size) -> F64 { (1.0 / 3.0).ldexp(-margin_bits) }

// Returns e, from the error that the reduced table had before it was factored.
fn entry_error(reduced: Grid, table_error: F64) -> F64 {
  var diagonal = 0.0
  for i in 0..reduced.size { diagonal = max(diagonal, reduced.at(i, i)) }
  table_error + (F64(reduced.size) + 4.0) * roundoff * diagonal
}

// A walk's rounding is as if it had moved each reduced estimate, by at most u (c + 3 Σ |miss|).
// This returns c, which is for the product with Z, and for the subtraction at each level.
fn estimate_error(change: Change, size: F64) -> F64 {
  change.most_terms * change.most_weight + size
}

// Returns S + E. That and the entries' `error` are shares of the largest variance.
fn least_shift(size: F64, error: F64, c: F64, tolerance: F64) -> F64 {
  // A table whose error is larger than this can't be factored after the shift.
  spec is_in_range =
    1.0 <= size <= 1e6 and 1e-20 <= error <= 1e3 and 1.0 <= c <= 1e13 and 1e-8 <= tolerance <= 1e-3
  spec shift = result - size * error

  // S is at least E / t, with a thousandth to spare for the rounding in the limits themselves.
  claim if is_in_range { shift * tolerance >= 1.001 * size * error }

  // Take the largest variance as 1. The misses of a vector at distance d then add up to at most
  // sqrt(d size), and sqrt(d) is at least 1/2 for any but the closest vector. A move changes
  // sqrt(d) by at most move * sqrt(size / S), which has to be within an eighth of the tolerance.
  // That's hardest at 1/2.
  claim if is_in_range {
    move = roundoff * (c + 3.0 * 0.5 * size.sqrt())
    1.001 * size * move * move <= shift * (0.5 * tolerance / 8.0) * (0.5 * tolerance / 8.0)
  }

  least_root = roundoff * (2.0 * c + 3.0 * size.sqrt()) * 8.0 / tolerance
  1.01 * size * max(error / tolerance, least_root * least_root)
}

// Takes a well-formed table that won't be searched, so its rows may be in any units. Returns true
// only if its table of means is certainly positive definite, and false if it isn't or nearly isn't.
pub fn is_clearly_definite(rows: [List<F64>]) -> Bool {
  claim if result { last is_above returned true }

  // Powers of two bring each variance between 1/2 and 2. They round only what underflows, which is
  // far below the other errors, and an entry that overflows can't be factored.
  exponents = List.filled_by(rows.size, i => rows[i][i].frexp().1.floor_div(2))
  var table = Grid.zeros(rows.size)
  for i, row in rows {
    for j in i..rows.size {
      shift = -exponents[i] - exponents[j]
      table.at(i, j) = (row[j].ldexp(shift) + rows[j][i].ldexp(shift)) / 2.0
    }
  }

  // If it can be factored, its entries are within about ±2, and so a mean is rounded by about 2 u.
  is_above(table, 1.01 * F64(rows.size) * entry_error(table, 2.0 * roundoff))
}

fn is_above(take table: Grid, shift: F64) -> Bool {
  for i in 0..table.size { table.at(i, i) -= shift }
  table.factor() is not none
}

// A reduction that lost track would make for a long search. And a walk's rounding is only bounded
// if L is within ±1.
simd fn is_reduced(factors: FloatFactors) -> Bool {
  variances = factors.variances[..]
  factors.columns.cells.count(x => not (x.abs() <= 0.51)) == 0
    and every i in 1..variances.size { variances[i] >= 0.6 * variances[i - 1] }
}

// Returns an exponent such that the table's determinant is below 2^exponent.
pub fn Metric.determinant_exponent(self) -> Int {
  // Each variance is off by less than 1 / (3 size), so their product is by less than double.
  var product = 1.0, exponent = 1
  for variance in @factors.variances {
    (fraction, shift) = (product * variance).frexp()
    (product, exponent) = (fraction, exponent + shift)
  }

  exponent
}
