import random
import ../rules/table
import ../tests/samples
import ./lattice { Lattice }

test "a draft leaves the exact reduction nothing to do on an ordinary table" (size: u8) {
  var rng = random.new(size)
  rows = samples.fine(edit rng, size % 16 + 1, 1e-4).covariance
  basis = propose(rows) else panic("floats are enough")
  lattice = Lattice.reduce(table.read(rows).entries, basis) else panic("it's valid")
  expect lattice.basis == basis
}

test "a draft gives up where floats can't follow" {
  expect propose([[1.0, 1.0], [1.0, 1.0]]) is none
  expect propose([[1e-300, 0.9], [0.9, 1e300]]) is none
  expect propose([[1e-300, 1e300], [1e300, 1e300]]) is none
}
