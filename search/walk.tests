import big { Integer }
import random
import ../exact/prefix { Prefix }
import ../exact/table
import ../reduce/lattice { Lattice }
import ../tests/samples

test "each leaf's exact distance is between its bounds, which are close" (seed: u32, size: u8) {
  var rng = random.new(seed)
  survey = samples.fine(edit rng, size % 12 + 1, [1.0, 1e-4, 1e-8][rng.below(3)])
  entries = table.read(survey.covariance).entries
  factors = (Lattice.of(survey.covariance, entries) else panic("it's valid")).factors

  // These estimates have more bits than a Small keeps.
  unit = Integer.from_int(3).pow(50)
  numerators = survey.estimates.map(_ => unit.mul_int(rng.between(-499, 499)).shr(10))
  var walk = Walk.new(Tail.of(factors), numerators.map(x => fixed.small(x, unit)))

  // A tail's unit is 2^-104 over the power of two that's below all of its variances.
  bits = factors.minors.map(minor => minor.magnitude.bit_length())
  exponent = (List.filled_by(factors.size(), i => bits[i + 1] - bits[i]).min() else 0) - 1

  var budget = Budget.new(1_000_000), seen = Set<List<Int>>()
  while walk.next(edit budget) is some(leaf) {
    expect not seen.has(leaf.counts)
    seen.add(leaf.counts)

    var prefix = Prefix.new(numerators, unit)
    for count in leaf.counts { prefix.fix(factors, Integer.from_int(count)) }
    exact = prefix.distance(factors)
    floor = fixed.shifted_quotient(exact.numerator, exact.denominator, 104 + exponent).to_i128()
    expect floor is some(cost) and leaf.least <= cost < leaf.most
    expect leaf.most - leaf.least < 1 << 64
  }

  expect walk.is_finished and seen.size >= 2
}
