import big { Integer }
import random
import ../numbers/factors { Factors }
import ../numbers/prefix { Prefix }
import ../rules/table
import ../tests/samples
import ../tests/surveys { Survey }
import ../tests/tables

// Compares with the distances that whole-number elimination gives, digit for digit.
fn expect_as_exact(survey: Survey, vectors: [List<Int>]) {
  whole = table.read(survey.covariance)
  plain = Factors.of(whole.entries) else panic("it's valid")
  places = fraction.binary_places(survey.estimates)
  numerators = survey.estimates.map(x => fraction.scaled(x, places))
  expected = vectors.map(counts => {
    var prefix = Prefix.new(numerators, fraction.power_of_two(places))
    for count in counts { prefix.fix(plain, Integer.from_int(count)) }
    prefix.distance(plain, whole.places)
  })

  // These are the tightest limits that a caller may give.
  size = survey.estimates.size
  exponent = plain.minors[size].magnitude.bit_length() - size * whole.places
  most = expected.map(d => {
    near = d.numerator.magnitude.bit_length() - d.denominator.magnitude.bit_length()
    near + Int(d.numerator.shl(max(-near, 0)).compare(d.denominator.shl(max(near, 0))) >= 0)
  })

  (rounded, rests) = (table.rounded(survey.covariance), table.rests(survey.covariance))
  var modular = ModularTable.of(rounded, exponent, rests)
  expect table.read(modular.rows()) == whole
  if rounded == survey.covariance { expect modular.rows() == survey.covariance }
  floats = vectors.map(counts => counts.map(count => F64(count)))
  expect modular.distances(survey.estimates, floats, most.max() else 0) == expected
  modular.keep_factors()
  expect modular.distances(survey.estimates, floats, most.max() else 0) == expected
}

fn any_vectors(edit rng: random.Rng, size: Size) -> List<List<Int>> {
  List.filled_by(rng.between(1, 5), _ => List.filled_by(size, _ => rng.between(-2000, 2000)))
}

test "distances are those of exact elimination" (seed: u32, size: u8) {
  var rng = random.new(seed)
  vectors = any_vectors(edit rng, size % 9 + 1)
  expect_as_exact(samples.fine(edit rng, size % 9 + 1, 1e-6), vectors)
  expect_as_exact(samples.coarse(edit rng, size % 9 + 1), vectors)
}

test "so are those of numbers that span over a thousand bits" (seed: u32, size: u8) {
  var rng = random.new(seed)
  var survey = samples.fine(edit rng, size % 5 + 1, 0.01)
  shifts = survey.estimates.map(_ => [0, 10, 40, -20, -200, 150, -500][rng.below(7)])
  survey = survey.scaled(shifts)
  for edit x in survey.estimates { x = x.ldexp([0, 30, -50, -700, -1070][rng.below(5)]) }
  expect_as_exact(survey, any_vectors(edit rng, shifts.size))
}

test "so are those of a drifted table, at any scale" (seed: u32, size: u8) {
  var rng = random.new(seed)
  share = [1e-16, 1e-12, 0.01][rng.below(3)]
  var survey = samples.drifted(samples.fine(edit rng, size % 7 + 1, 0.5), edit rng, share)
  vectors = any_vectors(edit rng, survey.estimates.size)
  expect_as_exact(survey, vectors)

  shifts = survey.estimates.map(_ => [0, 10, 40, -20, -200, 150, -500][rng.below(7)])
  survey = survey.scaled(shifts)
  expect_as_exact(survey, vectors)
}

test "and of one whose means are finer than any float" {
  (size, above) = (each(2, 3), each(0.0, 0.3, 1e-310))
  covariance = List.filled_by(size, i => List.filled_by(size, j => {
    if i == j { 1.0 } else if i < j { above } else { F64.from_bits(3) }
  }))

  expect_as_exact(Survey { estimates: List.filled(size, 0.3), covariance }, [List.filled(size, 1)])
}

test "and of one whose means are too long for a float, but are whole or halves" {
  (above, below) = (F64(1 << 60), each(1.0, 2.0))
  covariance = List.filled_by(3, i => List.filled_by(3, j => {
    if i == j { 4.0 * above } else if i < j { above } else { below }
  }))

  expect_as_exact(Survey { estimates: [0.1, 0.2, 0.3], covariance }, [[1, 0, -3]])
}

test "so are those of a table whose sums have to be reduced on the way" {
  // The entries are few and small, so that the exact elimination is quick.
  size = 125
  covariance = List.filled_by(size, i => List.filled_by(size, j => {
    if i == j { 2.0 } else { F64(Int((i - j).abs() == 1)) }
  }))

  var rng = random.new(1)
  estimates = covariance.map(_ => rng.normal())
  expect_as_exact(Survey { estimates, covariance }, [List.filled(size, 3)])
}

test "and of one whose last pivot takes the largest products, all with one sign" {
  last = 140
  covariance = List.filled_by(last + 1, i => List.filled_by(last + 1, j => {
    if i == last and j == last {
      F64(1 << 54)
    } else if i == last or j == last {
      F64((1 << 23) - 1001 - min(i, j) % 2)
    } else {
      F64(Int(i == j))
    }
  }))

  estimates = List.filled(last + 1, 0.25)
  expect_as_exact(Survey { estimates, covariance }, [List.filled(last + 1, 0)])
}

// Random numbers seldom come near their limits, or have a length that leaves the primes no slack.
test "there are primes enough for a determinant that's just under its limit, at any length" {
  for shift in 0..4 * primes.group_bits {
    variance = F64((1 << 53) - 1).ldexp(shift)
    expect_as_exact(Survey { estimates: [1.0], covariance: [[variance]] }, [[0]])
  }
}

test "and for such a numerator" {
  for shift in 0..2 * primes.group_bits {
    for variance in [F64((1 << 52) - 1), F64((1 << 53) - 1)] {
      for estimate in [F64((1 << 30) - 1).ldexp(shift), F64((1 << 30) - 1).ldexp(-shift)] {
        expect_as_exact(Survey { estimates: [estimate], covariance: [[variance]] }, [[0], [1]])
      }
    }
  }
}

test "a group is passed over if one of its primes divides a pivot" {
  for at in 0..5 {
    var covariance = tables.diagonal(List.filled(5, 3.0))
    covariance[at][at] = Group.at(0).primes[3] * Group.at(1).primes[7]
    expect_as_exact(Survey { estimates: [0.1, 0.2, 0.3, 0.4, 0.5], covariance }, [[1, 0, 2, 0, 1]])
  }
}

test "numbers are exact on both sides of the length that one float can take" {
  for places in 890..=fraction.most_places {
    (tiny, full) = ((1.0).ldexp(-places), 1.0 - F64.epsilon() / 2.0)
    covariance: List<List<F64>> = [[full, tiny, 0.0], [tiny, 1.0, -full], [0.0, -full, 4.0]]
    expect_as_exact(Survey { estimates: [tiny, -full, 1.0], covariance }, [[1, 0, -3]])
  }
}

test "a distance that's too long for the primes is turned down" {
  one = ModularTable.of([[1.0]], 1)
  expect one.distances([0.5], [[0.0]], primes.group_count * primes.group_bits) is none
}

test "binary places are counted as the plain code counts them" (bits: u64, at: u8, count: u8) {
  for x in [F64.from_bits(bits), F64.from_bits(bits >> 12), F64.from_bits(bits >> 52 << 52)] {
    var xs = List.filled_by(count % 20 + 1, i => F64(i))
    if x.is_finite() { xs[at % xs.size] = x }
    expect binary_places(xs) == fraction.binary_places(xs)
  }
}
