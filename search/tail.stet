// The last levels of a reduced lattice, in fixed point, with a limit on each one's rounding error.
//
// Let y = L⁻¹ (a - z) be the *misses*: how far each count z[i] is from its level's center. The
// squared distance is the sum of y[i]² / D[i]. A walk uses an approximation M in place of L⁻¹.
//
// Each M[i][j] is solved from (M L)[i][j] = 0, so that equation is off only by the rounding in its
// own terms: an ulp for each product, and 2 |M[i][k]| ulps for each entry of L. Call their total
// error[i]. Rounding the estimates costs the same again. Since M (a - z) = (M L) y, the miss that a
// walk computes is within error[i] * (1 + the sum of |y[j]| for j < i) of the true one. So errors
// add up from level to level, but never compound.

import ../exact/factors { Factors }
import ./fixed { Fixed, Scale }

// The limit on a level's error keeps every entry of M within a Weight.
const max_error_bits = 24

pub type Weight = Fixed where -(1 << 88) <= it <= 1 << 88

pub data Level {
  // This level's row of M, up to the 1 on its diagonal.
  weights: List<Weight>,
  // In ulps.
  error: Size,
  // 1 / sqrt(D[i]), rounded down. All levels share a factor that brings it within a Scale.
  scale: Scale,
}

// The tail is normally every level. It starts later only if the variances are so far apart that
// two words couldn't tell one vector from the next, and it always has the last level.
pub type Tail { pub readonly start: Size, pub readonly levels: List<Level> }

// The factors have to be reduced, so that L's entries are within ±1/2.
pub fn Tail.of(factors: Factors) -> Tail {
  size = factors.size()

  // Each variance is within a factor of two of 2^exponent.
  bits = factors.minors.map(minor => minor.magnitude.bit_length())
  exponents = List.filled_by(size, i => bits[i + 1] - bits[i])

  // The tail grows toward level 0, by a column of M at a time.
  var inverse = List.filled_by(size, i => List.filled(i + 1, Weight(fixed.one)))
  var errors = List.filled(size, term_error(fixed.one))
  var start = size - 1, lowest = exponents[size - 1], highest = lowest
  while start > 0 {
    column = start - 1
    new_errors = solve_column(factors, column, edit inverse, errors)
    spread = max(highest, exponents[column]) - min(lowest, exponents[column])
    if not is_sharp_enough(new_errors[column..], spread) { break }
    (start, errors) = (column, new_errors)
    (lowest, highest) = (min(lowest, exponents[column]), max(highest, exponents[column]))
  }

  levels = List.filled_by(size - start, at => {
    i = start + at
    Level { weights: inverse[i][start..], error: errors[i], scale: scale(factors, i, lowest - 1) }
  })

  Tail { start, levels }
}

// Fills in a column of M from the columns after it, and returns the errors with it included.
fn solve_column(
  factors: Factors,
  column: Size,
  edit inverse: [List<Weight>],
  errors: [Int],
) -> List<Int> {
  below =
    factors.couplings[column + 1..].map(row => fixed.small(row[column], factors.minors[column + 1]))
  var new_errors = copy errors
  for i in column + 1..inverse.size {
    var entry: Fixed = 0
    for k, weight in inverse[i][column + 1..] { entry -= fixed.times(weight, below[k]) }
    inverse[i][column] = entry
    new_errors[i] += term_error(entry)
  }

  new_errors
}

// Returns a limit in ulps on the error of `weight` times a Small.
fn term_error(weight: Fixed) -> Int { 2 * (Int(weight.abs() >> 64) + 1) + 1 }

// Says whether the rounding in a whole distance is well below the cost of moving the least certain
// level by one count. Bounds are true either way, but blunt ones would prune too little.
fn is_sharp_enough(errors: [Int], spread: Int) -> Bool {
  error = errors.max() else panic("a tail has a level")
  scale_error = 1 << (64 - fixed.scale_bits)
  error.bit_width() <= max_error_bits
    and (error + scale_error).bit_width() + errors.size.bit_width() + spread <= 58
}

// Returns sqrt(2^exponent / D[level]), where 2^exponent is at most D[level].
fn scale(factors: Factors, level: Size, exponent: Int) -> Scale {
  shift = 2 * fixed.scale_bits + exponent
  square = fixed.shifted_quotient(factors.minors[level], factors.minors[level + 1], shift)
  square.magnitude.sqrt().to_integer().to_int() else panic("a scale is at most 1")
}
