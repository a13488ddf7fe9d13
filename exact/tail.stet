// The last levels of a reduced lattice, in fixed point, with a limit on each one's rounding error.
//
// Let y = L⁻¹ (a - z) be the *misses*: how far each count z[i] is from its level's center. The
// squared distance is the sum of y[i]² / D[i]. A walk uses an approximation M in place of L⁻¹.
//
// Each M[i][j] is solved from (M L)[i][j] = 0, so that equation is off only by the rounding in its
// own terms: an ulp for each product, and 2 |M[i][k]| ulps for each entry of L. Call their total
// error[i]. Rounding the estimates costs the same again. Since M (a - z) = (M L) y, the miss that a
// walk computes is within error[i] * (1 + the sum of |y[j]| for j < i) of the true one. So errors
// add up from level to level, but never compound.

import big { Integer }
import ../numbers/factors { Factors }
import ./fixed { Fixed, Scale }

// The limit on a level's error keeps every entry of M within a Weight.
const max_error_bits = 24

// The rounding in a distance is kept about this many bits below the cost of moving the least
// certain level by one count. That's a choice between blunter bounds and a shorter tail.
const sharpness_bits = 6

pub type Weight = Fixed where -(1 << 88) <= it <= 1 << 88

pub data Level {
  // This level's row of M, up to the 1 on its diagonal.
  weights: List<Weight>,
  // In ulps.
  error: Size,
  // 1 / sqrt(D[i]), rounded down. All levels share a factor that brings it within a Scale.
  scale: Scale,
}

// The tail is normally every level. It starts later only if the variances are so far apart that
// two words couldn't tell one vector from the next, and it always has the last level.
pub type Tail {
  pub readonly start: Size,
  pub readonly levels: List<Level>,
  // A walk's costs are distances times 2^cost_bits.
  pub readonly cost_bits: Int,
}

// Returns the limit on the rounding in these weights' terms.
spec fn error_of(weights: [Weight]) -> Int { weights.sum(weight => error_of_one(weight)) }

spec fn error_of_one(weight: Int) -> Int { 2 * (weight.abs() / (1 << 64)) + 3 }

spec fn is_within(x: Int, limit: Int) -> Bool { -limit <= x <= limit }

// Returns the sum of weights[k] * rows[k][column].
spec fn times_column(weights: [Weight], rows: [List<Integer>], column: Int) -> Int {
  last = weights.last() else return 0
  entry = rows.get(weights.size - 1)?.get(column)?.value() else 0
  times_column(weights[..weights.size - 1], rows, column) + last * entry
}

// Takes a row of M from a column on, and says that (M L) is 0 there, but for its terms' rounding.
spec fn is_solved(row: [Weight], factors: Factors, column: Int) -> Bool {
  minor = factors.minors.get(column + 1)?.value() else 0
  row.size > 0
    and 0 <= column < factors.couplings.size
    and (minor <= 0
      or is_within(
        row[0] * minor + times_column(row[1..], factors.couplings[column + 1..], column),
        error_of(row[1..]) * minor,
      ))
}

// Says that these weights are a row of M from column `first` to its diagonal, with this error.
spec fn is_row(weights: [Weight], error: Int, factors: Factors, first: Int) -> Bool {
  opaque
  weights.size > 0
    and weights[weights.size - 1] == fixed.one
    and error == error_of(weights)
    and every j in 0..weights.size - 1 { is_solved(weights[j..], factors, first + j) }
}

// The factors have to be reduced, so that L's entries are within ±1/2.
pub fn Tail.of(factors: Factors) -> Tail {
  claim result.start + result.levels.size == factors.size()
  claim every at, level in result.levels {
    level.weights.size == at + 1 and is_row(level.weights, level.error, factors, result.start)
  }

  size = factors.size()

  // Each variance is within a factor of two of 2^exponent.
  bits = factors.minors.map(minor => minor.magnitude.bit_length())
  exponents = List.filled_by(size, i => bits[i + 1] - bits[i])

  // The tail grows toward level 0, by a column of M at a time.
  var inverse = List.filled_by(size, i => List.filled(i + 1, Weight(fixed.one)))
  var errors = List.filled(size, term_error(fixed.one))
  var start = size - 1, lowest = exponents[size - 1], highest = lowest
  while start > 0 {
    invariant every i, row in inverse {
      row.size == i + 1 and is_row(row[min(start, i)..], errors[i], factors, min(start, i))
    }

    column = start - 1
    new_errors = solve_column(factors, column, edit inverse, errors)
    prove every i in start..size {
      is_row(inverse[i][column..], new_errors[i], factors, column)
    } by {
      row_grows(inverse[i][column..], errors[i], factors, column)
    }

    spread = max(highest, exponents[column]) - min(lowest, exponents[column])
    if not is_sharp_enough(new_errors[column..], spread) { break }
    (start, errors) = (column, new_errors)
    (lowest, highest) = (min(lowest, exponents[column]), max(highest, exponents[column]))
  }

  levels = List.filled_by(size - start, at => {
    i = start + at
    Level { weights: inverse[i][start..], error: errors[i], scale: scale(factors, i, lowest - 1) }
  })

  Tail { start, levels, cost_bits: 2 * fixed.scale_bits + lowest - 1 }
}

// Fills in a column of M from the columns after it, and returns the errors with it included.
fn solve_column(
  factors: Factors,
  column: Size,
  edit inverse: [List<Weight>],
  errors: [Int],
) -> List<Int> {
  proved require errors.size == inverse.size and every i, row in inverse { row.size == i + 1 }
  claim result.size == errors.size
  claim every i, row in inverse {
    if i <= column {
      row == (old inverse)[i] and result[i] == errors[i]
    } else {
      row == (old inverse)[i].with_item_at(column, row[column])
        and result[i] == errors[i] + error_of_one(row[column])
        and is_solved(row[column..], factors, column)
    }
  }

  below =
    factors.couplings[column + 1..].map(row => fixed.small(row[column], factors.minors[column + 1]))
  var new_errors = copy errors
  for i in column + 1..inverse.size {
    spec rows = factors.couplings[column + 1..]
    spec minor = factors.minors.get(column + 1)?.value() else 0
    var entry: Fixed = 0
    for k, weight in inverse[i][column + 1..] {
      spec done = inverse[i][column + 1..][..k]

      invariant minor <= 0
        or is_within(entry * minor + times_column(done, rows, column), error_of(done) * minor)

      term = fixed.times(weight, below[k])
      proof if minor > 0 {
        term_is_close(weight, below[k], term, rows[k][column].value(), minor)
      }

      entry -= term
    }

    inverse[i][column] = entry
    new_errors[i] += term_error(entry)
  }

  new_errors
}

proof fn row_grows(row: [Weight], error: Int, factors: Factors, column: Int) {
  require is_solved(row, factors, column), is_row(row[1..], error, factors, column + 1)
  claim is_row(row, error + error_of_one(row[0]), factors, column)
}

// A weight times a rounded fraction is within its error of that weight times the true one.
proof fn term_is_close(weight: Int, small: Int, product: Int, numerator: Int, denominator: Int) {
  require denominator > 0, fixed.is_rounded_down(small, numerator, denominator)
  require product * (1 << 63) <= weight * small < (product + 1) * (1 << 63)
  claim (product * denominator - weight * numerator).abs() <= error_of_one(weight) * denominator

  lost = numerator * (1 << 63) - small * denominator
  dropped = weight * small - product * (1 << 63)
  prove (weight * lost).abs() <= weight.abs() * denominator
  prove 0 <= dropped * denominator <= (1 << 63) * denominator
}

// Returns a limit in ulps on the error of `weight` times a Small.
fn term_error(weight: Fixed) -> Int { 2 * (Int(weight.abs() >> 64) + 1) + 1 }

// Says whether the rounding in a whole distance is well below the cost of moving the least certain
// level by one count. Bounds are true either way, but blunt ones would prune too little.
fn is_sharp_enough(errors: [Int], spread: Int) -> Bool {
  error = errors.max() else panic("a tail has a level")

  // Take the smallest variance as 1. Each level's cost is then off by about its error and its
  // scale's, in ulps. The least certain level's variance is 2^spread, so a count there costs
  // 2^-spread.
  scale_error = 1 << (64 - fixed.scale_bits)
  rounding_bits = (error + scale_error).bit_width() + errors.size.bit_width()
  count_bits = 64 - spread
  error.bit_width() <= max_error_bits and rounding_bits + sharpness_bits <= count_bits
}

// Returns sqrt(2^exponent / D[level]), where 2^exponent is at most D[level].
fn scale(factors: Factors, level: Size, exponent: Int) -> Scale {
  shift = 2 * fixed.scale_bits + exponent
  square = fixed.shifted_quotient(factors.minors[level], factors.minors[level + 1], shift)
  square.magnitude.sqrt().to_integer().to_int() else panic("a scale is at most 1")
}
