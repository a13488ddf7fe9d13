import random
import ../exact/factors as exact
import ../exact/fraction
import ../exact/matrix
import ../exact/table
import ../exact/words
import ../tests/samples
import ./sweeps

fn certified(rows: [List<F64>]) -> Metric? {
  Metric.certify(Grid.of(rows), try sweeps.reduce(Grid.of(rows)))
}

// Checks in whole numbers that the floats' L D Lᵀ is between (1 - t) Q and (1 + t) Q.
fn expect_certificate_is_true(rows: [List<F64>], metric: Metric) {
  size = rows.size
  whole = table.read(rows)
  z_columns = List.filled_by(size, j => {
    metric.change.to_reduced(List.filled_by(size, i => F64(Int(i == j))))
      .map(x => fraction.scaled(x, 0))
  })

  z = matrix.transposed(z_columns)
  reduced = words.product(words.product(z, whole.entries), z_columns)

  Factors { variances, columns } = metric.factors
  places = fraction.binary_places(columns.cells + variances)
  l_columns = List.filled_by(size, j => List.filled_by(size, i => {
    fraction.scaled(if i == j { 1.0 } else { columns.at(j, i) }, places)
  }))

  weighted =
    List.filled_by(size, j => l_columns[j].map(x => x.mul(fraction.scaled(variances[j], places))))
  by_floats = words.product(matrix.transposed(l_columns), weighted)
  for sign in [1, -1] {
    // This is Q ± (F - Q) / t.
    room = List.filled_by(size, i => List.filled_by(size, j => {
      truth = reduced[i][j].shl(3 * places)
      error = by_floats[i][j].shl(whole.places).sub(truth)
      truth.add(error.mul_int(sign * (3 << metric.margin_bits)))
    }))

    expect exact.Factors.of(room) is not none
  }

  determinant = (exact.Factors.of(whole.entries) else panic("it's valid")).minors[size]
  spare = metric.determinant_exponent() + size * whole.places - words.bits(determinant)
  expect 0 <= spare <= 2
}

test "an ordinary table is certified, and truly" (seed: u32, count: u8) {
  var rng = random.new(seed)
  rows = samples.fine(edit rng, count % 10 + 1, [1.0, 1e-4][rng.below(2)]).covariance
  expect_certificate_is_true(rows, certified(rows) else panic("floats are enough"))
}

test "near the limits of floats, a certificate is true or else withheld" (seed: u32, count: u8) {
  var rng = random.new(seed)
  for digits in 10..19 {
    rows = samples.fine(edit rng, count % 6 + 2, (0.1).powi(digits)).covariance
    if certified(rows) is some(metric) { expect_certificate_is_true(rows, metric) }
  }
}

test "a table that only rounding makes positive definite isn't certified" {
  // Each is singular, but for the rounding in its last entry, which goes either way.
  for n in 2..200 {
    expect certified([[F64(n), 7.0], [7.0, 49.0 / F64(n)]]) is none
  }
}

test "variances that are far apart narrow the margin, and then aren't certified" {
  expect certified([[1.0, 0.0], [0.0, 2.0]])?.margin_bits == 9
  expect certified([[1.0, 0.0], [0.0, 1e6]])?.margin_bits == 20
  expect certified([[1.0, 0.0], [0.0, 1e8]]) is none
  expect certified([[1e-200]]) is none and certified([[1e200]]) is none
}

test "a change that doesn't reduce the table isn't certified" {
  identity = change.Steps.new(2).checked() else panic("it's small")
  expect Metric.certify(Grid.of([[47.0, 109.0], [109.0, 253.0]]), identity) is none
  expect Metric.certify(Grid.of([[5.0, 0.0], [0.0, 1.0]]), identity) is none
}
