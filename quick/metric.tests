import random
import ../numbers/factors { Factors }
import ../numbers/fraction { Fraction }
import ../numbers/matrix
import ../numbers/words
import ../rules/table
import ../tests/model
import ../tests/samples
import ../tests/tables
import ./path { Path }
import ./sweeps
import ./tree { Tree, fraction_of }

fn certified(rows: [List<F64>]) -> Metric? {
  floats = Grid.of(table.rounded(rows))
  Metric.certify(floats, try sweeps.reduce(floats), table.rests(rows))
}

fn columns_of(change: Change, size: Size) -> List<List<F64>> {
  tables.identity(size).map(unit => change.to_reduced(unit))
}

// Checks in whole numbers that the floats' L D Lᵀ is between (1 - t) Q and (1 + t) Q.
fn expect_certificate_is_true(rows: [List<F64>], metric: Metric) {
  size = rows.size
  whole = table.read(rows)
  z_columns = columns_of(metric.change, size).map(column => column.map(x => fraction.scaled(x, 0)))
  z = matrix.transposed(z_columns)
  reduced = words.product(words.product(z, whole.entries), z_columns)

  FloatFactors { variances, columns } = metric.factors
  places = fraction.binary_places(columns.cells + variances)
  l_columns = List.filled_by(size, j => List.filled_by(size, i => {
    fraction.scaled(if i == j { 1.0 } else { columns.at(j, i) }, places)
  }))

  weighted =
    List.filled_by(size, j => l_columns[j].map(x => x.mul(fraction.scaled(variances[j], places))))
  by_floats = words.product(matrix.transposed(l_columns), weighted)
  for sign in [1, -1] {
    // This is Q ± (F - Q) / t.
    room = List.filled_by(size, i => List.filled_by(size, j => {
      truth = reduced[i][j].shl(3 * places)
      error = by_floats[i][j].shl(whole.places).sub(truth)
      truth.add(error.mul_int(sign * (3 << metric.margin_bits)))
    }))

    expect Factors.of(room) is not none
  }

  // Real rounding is far below its limit, so the two halves of the argument are checked too. Each
  // entry is within e, and Q is above E / t.
  (floats, table_error) =
    metric.change.reduced_table(Grid.of(table.rounded(rows)), table.rests(rows))
  diagonal = List.filled_by(size, i => floats.at(i, i)).max() else panic("it has a row")
  e = Fraction.from_float(entry_error(floats, table_error))
  expect entry_error(floats, table_error) >= table_error + F64(size + 3) * roundoff * diagonal
  for i in 0..size {
    for j in 0..size {
      error = by_floats[i][j].shl(whole.places).sub(reduced[i][j].shl(3 * places)).abs()
      expect error.mul(e.denominator).compare(e.numerator.shl(3 * places + whole.places)) <= 0
    }
  }

  shift = e.numerator.shl(whole.places).mul_int(size * (3 << metric.margin_bits))
  shifted = List.filled_by(size, i => List.filled_by(size, j => {
    reduced[i][j].mul(e.denominator).sub(shift.mul_int(Int(i == j)))
  }))

  expect Factors.of(shifted) is not none

  determinant = (Factors.of(whole.entries) else panic("it's valid")).minors[size]
  spare = metric.determinant_exponent() + size * whole.places - words.bits(determinant)
  expect 0 <= spare <= 2
}

test "an ordinary table is certified, and truly" (seed: u32, count: u8) {
  var rng = random.new(seed)
  rows = samples.fine(edit rng, count % 10 + 1, [1.0, 1e-4][rng.below(2)]).covariance
  expect_certificate_is_true(rows, certified(rows) else panic("floats are enough"))
}

test "near the limits of floats, a certificate is true or else withheld" (seed: u32, count: u8) {
  var rng = random.new(seed)
  for digits in 10..19 {
    rows = samples.fine(edit rng, count % 6 + 2, (0.1).powi(digits)).covariance
    if certified(rows) is some(metric) { expect_certificate_is_true(rows, metric) }
  }
}

test "so it is for the exact means of a drifted table" (seed: u32, count: u8) {
  var rng = random.new(seed)
  for digits in [0, 4, 8, 12, 13, 14, 15, 16] {
    survey = samples.fine(edit rng, count % 6 + 2, (0.1).powi(digits))
    rows = samples.drifted(survey, edit rng, 4e-16).covariance
    metric = certified(rows)
    expect digits > 4 or metric is not none
    if metric is some(found) { expect_certificate_is_true(rows, found) }
  }
}

test "ever more fragile tables are certified truly, until they aren't certified" {
  var rng = random.new(1)
  first_variance = each(1.0, 1e-3, 1e-5)
  var certified_sizes = List<Int>()
  for size in reverse 1..40 {
    rows = samples.fragile(edit rng, size, first_variance).covariance
    identity = change.Steps.new(size).checked() else panic("it's small")
    metric = Metric.certify(Grid.of(rows), identity) else continue

    // The largest that are certified have the least to spare.
    if certified_sizes.size < 2 { expect_certificate_is_true(rows, metric) }
    certified_sizes.push(size)
  }

  expect 12 <= certified_sizes[0] < 32
}

test "a table with large steps is certified truly, or not at all" (seed: u32) {
  var rng = random.new(seed)
  for bits in 8..21 {
    (first, multiple) = (1.0 + rng.float(), (1.0 - rng.float() / 2.0).ldexp(bits))
    last = first * multiple * multiple + (1.0).ldexp(rng.between(1, 20))
    rows: List<List<F64>> = [[first, first * multiple], [first * multiple, last]]
    if certified(rows) is some(metric) { expect_certificate_is_true(rows, metric) }
  }
}

test "a margin covers two distances that are off in opposite directions, as far as they can be" {
  for margin_bits in widest_margin_bits..=narrowest_margin_bits {
    t = tolerance_for(margin_bits)
    expect 1e-8 <= t <= 1e-3

    // By the factors, a distance is between 1 / (1 + t) and 1 / (1 - t) of the truth. The last
    // term is for the rounding in a level's scale, and in comparing a cost with the radius.
    (longest, shortest) = ((1.0 + t / 8.0).powi(2) / (1.0 - t), (1.0 - t / 8.0).powi(2) / (1.0 + t))
    expect longest / shortest + 1e-12 < 1.0 + (1.0).ldexp(-margin_bits)
  }
}

test "a walk's rounding moves each estimate no further than its limit" (seed: u32, count: u8) {
  var rng = random.new(seed)
  size = count % 12 + 1
  survey = samples.fine(edit rng, size, [1.0, 1e-4, 1e-8][rng.below(3)])
  metric = certified(survey.covariance) else return
  Metric { change, factors, .. } = metric
  fractions = survey.estimates.map(_ => rng.float() - 0.5)
  tree = Tree.of(factors)
  var path = Path.new(tree, change.to_reduced(fractions))
  for _ in 0..size { path.fix(tree, F64([0, 0, 1, -1, 300][rng.below(5)])) }
  misses = path.finish(tree).misses

  limit = roundoff * (estimate_error(change, F64(size)) + 3.0 * misses.sum(miss => miss.abs()))
  z_columns = columns_of(change, size)
  for i in 0..size {
    // With no rounding, the reduced estimate less L times the misses would be a whole count.
    var rest = model.exactly(-misses[i])
    for j in 0..size {
      rest = rest.plus(model.exactly(z_columns[j][i]).times(model.exactly(fractions[j])))
        .minus(model.exactly(factors.columns.at(j, i)).times(model.exactly(misses[j])))
    }

    (_, move) = Fraction { numerator: rest.top, denominator: rest.bottom }.split_at_nearest()
    expect move.to_float().abs() <= limit
  }
}

test "a table that only rounding makes positive definite isn't certified" {
  // Each is singular, but for the rounding in its last entry, which goes either way.
  for n in 2..200 {
    expect certified([[F64(n), 7.0], [7.0, 49.0 / F64(n)]]) is none
  }
}

test "variances that are far apart narrow the margin, and then aren't certified" {
  expect certified([[1.0, 0.0], [0.0, 2.0]])?.margin_bits == 9
  expect certified([[1.0, 0.0], [0.0, 1e6]])?.margin_bits == 20
  expect certified([[1.0, 0.0], [0.0, 1e8]]) is none
  expect certified([[1e-200]]) is none and certified([[1e200]]) is none
}

test "a change that doesn't reduce the table isn't certified" {
  identity = change.Steps.new(2).checked() else panic("it's small")
  expect Metric.certify(Grid.of([[47.0, 109.0], [109.0, 253.0]]), identity) is none
  for link in [0.6, -0.6] {
    expect Metric.certify(Grid.of([[1.0, link], [link, 2.0]]), identity) is none
  }

  expect Metric.certify(Grid.of([[5.0, 0.0], [0.0, 1.0]]), identity) is none
}

test "a table in any units is called clearly definite only if it's definite" (
  seed: u32,
  count: u8,
) {
  var rng = random.new(seed)
  size = count % 6 + 2
  shifts = List.filled_by(size, _ => [0, 0, 7, -30, 500, -500][rng.below(6)])
  for digits in [0, 8, 13, 14, 15, 16, 17, 30] {
    survey = samples.fine(edit rng, size, (0.1).powi(digits))
    rows = samples.drifted(survey, edit rng, [0.0, 4e-16][rng.below(2)]).scaled(shifts).covariance
    if is_clearly_definite(rows) {
      expect Factors.of(table.read_balanced(rows).entries) is not none
    } else {
      expect digits > 8
    }
  }
}

test "nor is one that only rounding makes definite, or one at the ends of floats that isn't" {
  for n in 2..200 {
    expect not is_clearly_definite([[F64(n), 7.0], [7.0, 49.0 / F64(n)]])
  }

  // The first mean is 5/2 of the smallest float, which rounds to 2.
  (tiny, huge) = (F64.from_bits(1), F64.max_value())
  expect not is_clearly_definite([[2.0 * tiny, 2.0 * tiny], [3.0 * tiny, 3.0 * tiny]])
  expect not is_clearly_definite([[tiny, huge], [each(huge, 0.0), tiny]])
  expect not is_clearly_definite([[1.0, 0.0], [0.0, each(0.0, -tiny, -1.0)]])
  expect is_clearly_definite([[tiny, 0.0], [0.0, huge]])
}
