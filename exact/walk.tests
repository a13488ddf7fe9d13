import random
import ../numbers/prefix { Prefix }
import ../rules/table
import ../tests/samples
import ../tests/tables
import ./lattice { Lattice }

fn expect_bounds_hold(rows: [List<F64>], edit rng: random.Rng, max_width: i128) {
  factors = (Lattice.of(rows, table.read(rows).entries) else panic("it's valid")).factors

  // These estimates have more bits than a Small keeps.
  unit = Integer.from_int(3).pow(50)
  numerators = rows.map(_ => unit.mul_int(rng.between(-499, 499)).shr(10))
  var walk = Walk.new(Tail.of(factors), numerators.map(x => fixed.small(x, unit)), :closest_two)

  // A tail's unit is 2^-104 over the power of two that's below all of its variances.
  bits = factors.minors.map(minor => minor.magnitude.bit_length())
  exponent = (List.filled_by(factors.size(), i => bits[i + 1] - bits[i]).min() else 0) - 1

  var budget = Budget.new(1_000_000), seen = Set<List<Int>>()
  while walk.next(edit budget) is some(leaf) {
    expect not seen.has(leaf.counts)
    seen.add(leaf.counts)

    var prefix = Prefix.new(numerators, unit)
    var misses_above = 0.0
    for level, count in leaf.counts {
      // The walk's center is within its slack of the true one, which it keeps by its error factor.
      (frame, center) = (walk.frames[level], prefix.center(factors, level))
      truth = fixed.shifted_quotient(center.numerator, center.denominator, 64)
      error = truth.sub(Integer.from_i128(walk.sums[level * (rows.size + 1)])).abs()
      expect error.compare(Integer.from_int(frame.error * frame.error_factor)) <= 0
      expect F64(frame.error_factor) >= 1.0 + misses_above

      misses_above += (center.to_float() - F64(count)).abs()
      prefix.fix(factors, Integer.from_int(count))
    }

    exact = prefix.distance(factors, 0)
    floor = fixed.shifted_quotient(exact.numerator, exact.denominator, 104 + exponent).to_i128()
    expect floor is some(cost) and leaf.least <= cost < leaf.most
    expect leaf.most - leaf.least < max_width
  }

  expect walk.is_finished and seen.size >= 2
}

test "each leaf's exact distance is between its bounds, which are close" (seed: u32, size: u8) {
  var rng = random.new(seed)
  survey = samples.fine(edit rng, size % 12 + 1, [1.0, 1e-4, 1e-8][rng.below(3)])
  expect_bounds_hold(survey.covariance, edit rng, 1 << 64)
}

test "the bounds hold where the entries of M are in the thousands" (seed: u8) {
  var rng = random.new(seed)
  expect_bounds_hold(tables.steep(28), edit rng, 1 << 70)
}

fn all_leaves(take walk: Walk, depth: Size) -> List<List<Int>> {
  var budget = Budget.new(1_000_000), found = List<List<Int>>()
  while walk.next(edit budget) is some(leaf) {
    found.push(leaf.counts)
    walk.skip(depth)
  }

  expect walk.is_finished
  found
}

test "a walk for every leaf prunes by its ceiling alone" {
  rows: List<List<F64>> = [[4.0, 0.0], [0.0, 4.0]]
  tail = Tail.of((Lattice.of(rows, table.read(rows).entries) else panic("it's valid")).factors)

  // A distance of 25/4 takes in the 81 points of a disk whose radius is 5, with 12 on its edge.
  walk = Walk.new(tail, [0, 0], :every_leaf, i128(25) << (tail.cost_bits - 2))
  expect all_leaves(walk, 2).size == 81
}

test "a walk for the closest two stays under its ceiling, and still prunes by what it finds" {
  rows: List<List<F64>> = [[4.0, 0.0], [0.0, 4.0]]
  tail = Tail.of((Lattice.of(rows, table.read(rows).entries) else panic("it's valid")).factors)

  // These are 64 times the ceiling, where the best is at 1, and the next two are at 9 and 17.
  for (ceiling, count) in [(0, 0), (1, 1), (8, 1), (9, 2), (1000, 2)] {
    walk = Walk.new(tail, [0, 1 << 61], :closest_two, i128(ceiling) << (tail.cost_bits - 6))
    expect all_leaves(walk, 2).size == count
  }
}

test "skipping leaves one vector for each choice of the first levels" (seed: u32, size: u8) {
  var rng = random.new(seed)
  rows = samples.fine(edit rng, size % 5 + 1, 0.1).covariance
  tail = Tail.of((Lattice.of(rows, table.read(rows).entries) else panic("it's valid")).factors)
  walk = Walk.new(tail, rows.map(_ => rng.between(-1024, 1024) << 52), :every_leaf, i128(1) << 103)

  depth = rng.between(1, rows.size)
  var expected = all_leaves(walk, rows.size)
  expected.dedup_by(counts => copy counts[..depth])
  expect all_leaves(walk, depth) == expected
}

test "a level's bounds hold at both ends of its error" (
  center: Int,
  scale: Scale,
  error: u16,
  moves: u8,
) {
  var frame = Frame { scale, error }
  frame.begin(center, 0, 3)
  for _ in 0..moves { frame.advance() }

  miss = (i128(frame.count) * fixed.one - center).abs()
  least = Integer.from_i128(max(miss - 3 * Int(error), 0)).mul_int(scale).pow(2)
  most = Integer.from_i128(miss + 3 * Int(error)).mul_int(scale + 1).pow(2)
  expect Integer.from_i128(frame.least_cost()).shl(128).compare(least) <= 0
  expect Integer.from_i128(frame.most_cost()).shl(128).compare(most) >= 0
}
