import random
import ../tests/samples

test "the factors of a small table" {
  rows: List<List<F64>> = [[4.0, 2.0, -2.0], [2.0, 10.0, 3.5], [-2.0, 3.5, 9.0]]
  factors = Grid.of(rows).factor() else panic("it's valid")
  expect factors.variances == [4.0, 9.0, 5.75]
  expect factors.columns == Grid.of([[0.0, 0.5, -0.5], [0.0, 0.0, 0.5], [0.0, 0.0, 0.0]])
}

test "a variance that isn't positive leaves no factors" {
  expect Grid.of([[1.0, 3.0], [3.0, 9.0]]).factor() is none
  expect Grid.of([[F64.nan()]]).factor() is none
}

test "the factors multiply back to the table" (seed: u32, count: u8) {
  var rng = random.new(seed)
  size = count % 20 + 1
  rows = samples.fine(edit rng, size, 1e-6).covariance
  factors = Grid.of(rows).factor() else panic("it's valid")
  var couplings = factors.columns.transposed()
  for i in 0..size { couplings.at(i, i) = 1.0 }
  for i in 0..size {
    for j in 0..size {
      var entry = 0.0
      for k, variance in factors.variances {
        entry += couplings.at(i, k) * variance * couplings.at(j, k)
      }

      // Half of this is for the rounding in the sum above.
      limit = F64(size + 3) * F64.epsilon() * (rows[i][i] * rows[j][j]).sqrt()
      expect (entry - rows[i][j]).abs() <= limit
    }
  }
}
