import random
import ../rules/table
import ../tests/samples

fn expect_reduced(rows: [List<F64>]) {
  entries = table.read(rows).entries
  expect_reduction_of(entries, Lattice.reduce(entries, Basis.identity(rows.size)))
  expect_reduction_of(entries, Lattice.of(rows, entries))
}

fn expect_reduction_of(entries: Matrix, reduction: Lattice?) {
  lattice = reduction else panic("it's valid")

  // The factors that were updated step by step are the ones that a fresh start gives.
  expect Factors.of(lattice.basis.reduced_table(entries)) == lattice.factors
  for unit in matrix.identity(entries.size) {
    expect lattice.basis.to_original([lattice.basis.to_reduced(unit)]) == [unit]
  }

  minors = lattice.factors.minors
  for i, row in lattice.factors.couplings {
    for j, coupling in row { expect coupling.abs().mul_int(2).compare(minors[j + 1]) <= 0 }

    // A level's variance is at least 0.95 - (1/2)² of the one before.
    if i > 0 {
      expect minors[i + 1].mul(minors[i - 1]).mul_int(10).compare(minors[i].pow(2).mul_int(7)) >= 0
    }
  }
}

test "a reduction is reversible, and leaves exact, reduced factors" (seed: u32, size: u8) {
  var rng = random.new(seed)
  expect_reduced(samples.fine(edit rng, size % 8 + 1, 1e-9).covariance)
  expect_reduced(samples.coarse(edit rng, size % 8 + 1).covariance)
}

test "a nearly singular table is reduced" {
  expect_reduced([[3.0, 1.0], [1.0, (1.0 / 3.0).nextafter(1.0)]])
  expect_reduced([[1e-300, 0.9], [0.9, 1e300]])
}

test "independent counts that were mixed up are separated again" {
  // These are x + 3y and 2x + 7y, where x has a variance of 2 and y of 5.
  entries = table.read([[47.0, 109.0], [109.0, 253.0]]).entries
  lattice = Lattice.reduce(entries, Basis.identity(2)) else panic("it's valid")
  expect "{lattice.factors.minors} {lattice.factors.couplings}" == "[1, 2, 10] [[], [0]]"
}
