import big { Integer }
import random
import ../rules/table
import ../tests/samples
import ../tests/tables
import ./lattice { Lattice }

fn reduced(rows: [List<F64>]) -> Factors {
  (Lattice.of(rows, table.read(rows).entries) else panic("it's valid")).factors
}

test "M times L is the identity, to within each level's error" (seed: u32) {
  var rng = random.new(seed)
  factors = reduced(samples.fine(edit rng, 7, 1e-4).covariance)
  tail = Tail.of(factors)
  expect tail.start == 0

  for i, level in tail.levels {
    expect level.weights[i] == fixed.one
    for j in 0..i {
      // This is (M L)[i][j], in ulps and times the minor.
      minor = factors.minors[j + 1]
      var entry = Integer.from_i128(level.weights[j]).mul(minor)
      for k in j + 1..=i {
        entry = entry.add(Integer.from_i128(level.weights[k]).mul(factors.couplings[k][j]))
      }

      expect entry.abs().compare(minor.mul_int(level.error)) <= 0
    }
  }
}

test "a scale is one over the standard deviation, rounded down" {
  tail = Tail.of(reduced([[4.0, 0.0], [0.0, 18.0]]))
  expect tail.levels.map(level => level.scale) == [3_184_525_836_262_886, 1_501_199_875_790_165]
}

test "so is every scale, beside the others'" (seed: u32, size: u8) {
  var rng = random.new(seed)
  factors = reduced(samples.fine(edit rng, size % 7 + 1, 1e-4).covariance)
  bits = factors.minors.map(minor => minor.magnitude.bit_length())
  exponent = (List.filled_by(factors.size(), i => bits[i + 1] - bits[i]).min() else 0) - 1
  tail = Tail.of(factors)
  expect tail.start == 0

  for i, level in tail.levels {
    // A scale's square, times the level's variance, is just under the tail's unit.
    unit = factors.minors[i].shl(2 * fixed.scale_bits + exponent)
    scale = Integer.from_int(level.scale)
    expect scale.pow(2).mul(factors.minors[i + 1]).compare(unit) <= 0
    expect scale.add_int(1).pow(2).mul(factors.minors[i + 1]).compare(unit) > 0
  }
}

test "the tail starts before the entries of M outgrow their error" {
  tail = Tail.of(reduced(tables.steep(60)))
  expect 10 < tail.start < 25
  expect tail.levels.all(level => level.error < 1 << max_error_bits)
}

test "the tail starts after a huge jump between variances" {
  expect Tail.of(reduced([[5.0]])).start == 0
  expect Tail.of(reduced([[1e-9, 0.0], [0.0, 1.0]])).start == 0
  expect Tail.of(reduced([[1.0, 0.0, 0.0], [0.0, 1e-30, 0.0], [0.0, 0.0, 2.0]])).start == 1
  expect Tail.of(reduced([[1.0, 0.0, 0.0], [0.0, 1e30, 0.0], [0.0, 0.0, 2.0]])).start == 2
}
