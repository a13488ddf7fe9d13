// What becomes of a table that has drifted out of symmetry.

import random
import wavecount { Covariance, Resolution, partial_fix, resolve }
import ./fractions { in_lowest_terms, rational, shown_correction }
import ./model
import ./samples
import ./surveys { Survey }
import ./tables { over }

fn shown_resolution(found: Resolution) -> Text {
  candidates =
    [found.best, found.runner_up].map(one => "{one.counts} at {in_lowest_terms([one.distance])}")
  "{found.verdict.name}: {candidates[0]}, {candidates[1]}"
}

test "entries that differ by exactly the drift agree" {
  (estimates, table) = ([2.25, 3.875], over(64.0, [[4.0, 1.0], [3.0, 4.0]]))
  expect shown_resolution(resolve(estimates, table, drift: 0.5))
    == "accepted: [2, 4] at 7/3, [3, 4] at 31/3"
  expect resolve(estimates, table, drift: (0.5).nextafter(0.0)) fails :not_symmetric(1, 0)
  expect resolve(estimates, table) fails :not_symmetric(1, 0)
}

test "a partial fix measures its gap by the means" {
  (estimates, table) = ([2.25, 3.875], over(64.0, [[4.0, 1.0], [3.0, 4.0]]))
  fixed = partial_fix(estimates, table, 2, gap: 8.0, drift: 0.5)
  open = partial_fix(estimates, table, 2, gap: 9.0, drift: 0.5)
  expect fixed.counts == [2, 4] and open.counts == [none, 4]
  expect in_lowest_terms([fixed.distance, open.distance].filter_map(distance => distance))
    == "7/3 7/3"
}

test "a count's covariance with a quantity may drift" {
  var table = over(64.0, [[1.0, 0.0, 2.0], [0.0, 1.0, 2.0], [2.0, 2.0, 64.0]])
  table[0][2] += (1.0).ldexp(-40)
  table[2][0] -= (1.0).ldexp(-40)
  fix = partial_fix([2.125, 4.25, 10.0], table, 2, drift: 1e-9)
  expect fix.counts == [2, 4] and shown_correction(fix) == "37/4; 7/8"
  expect partial_fix([2.125, 4.25, 10.0], table, 2, drift: 1e-11) fails :not_symmetric(2, 0)
}

test "the quantities' covariance is a mean, whether or not a count is fixed" {
  table = over(64.0, [[1.0, 1.0, 0.0], [1.0, 128.0, 16.0], [0.0, 48.0, 128.0]])
  fix = partial_fix([3.0625, -1.5, 7.0], table, 1, drift: 0.25)
  expect fix.counts == [3] and shown_correction(fix) == "-25/16 7/1; 127/64 1/2; 1/2 2/1"
  open = partial_fix([3.0625, -1.5, 7.0], table, 1, gap: 100.0, drift: 0.25)
  expect open.is_finished and open.counts == [none]
  expect shown_correction(open) == "-3/2 7/1; 2/1 1/2; 1/2 2/1"
}

test "it's the means that have to be positive definite, and not either half" {
  expect resolve([0.25, 0.0], [[1.0, 0.5], [1.5, 1.0]], drift: 2.0) fails :not_positive_definite
  expect shown_resolution(resolve([0.25, 0.0], [[1.0, 0.0], [1.5, 1.0]], drift: 2.0))
    == "accepted: [0, 0] at 1/7, [1, 1] at 1/1"
}

test "a prepared table is given its drift once" {
  covariance = Covariance.new([[1.0, 0.125], [-0.125, 1.0]], drift: 0.25)
  expect shown_resolution(covariance.resolve([0.5, 0.0])) == "tie: [0, 0] at 1/4, [1, 0] at 1/4"
  expect shown_resolution(covariance.resolve([0.125, 3.0]))
    == "accepted: [0, 3] at 1/64, [1, 3] at 49/64"
}

test "beside a variance of 0, only equal entries agree" {
  expect resolve([0.0, 0.0], [[0.0, 1.0], [2.0, 4.0]], drift: 1e300) fails :not_symmetric(1, 0)
  expect resolve([0.0, 0.0], [[0.0, 1.0], [1.0, 4.0]], drift: 1e300) fails :not_positive_definite
}

test "a bad drift is reported before any other problem" {
  drift = each(-1.0, F64.infinity(), F64.nan())
  any_tables: List<List<List<F64>>> = [[], [[1.0]], [[F64.nan()]], [[1.0, 0.0]]]
  for table in any_tables {
    expect resolve([0.0], table, drift: drift) fails :bad_drift
    expect partial_fix([0.0], table, 1, drift: drift) fails :bad_drift
    expect Covariance.new(table, drift) fails :bad_drift
  }
}

test "the first pair that doesn't agree is named, after the form and before the rest" {
  table: List<List<F64>> = [
    [1.0, 0.01, 0.0, 0.5],
    [0.0, 1.0, 0.5, 0.0],
    [0.0, 0.0, 1.0, 9.0],
    [0.0, 0.0, 9.0, 1.0],
  ]

  expect resolve([], table, 0.0, drift: 0.1) fails :not_symmetric(2, 1)
  expect partial_fix([], table, 0, drift: 0.1) fails :not_symmetric(2, 1)
  expect resolve([], table, 0.0, drift: 0.5) fails :not_positive_definite
  expect resolve([], [[1.0, 9.0], [0.0, F64.nan()]], drift: 0.1) fails :not_finite(1, 1)
}

test "a negative variance counts with its sign" {
  expect Covariance.new([[-1.0, 0.0], [0.5, 1.0]], 9.0) fails :not_symmetric(1, 0)
  expect Covariance.new([[-1.0, 0.5], [0.5, 1.0]], 9.0) fails :not_positive_definite
  expect Covariance.new([[-1.0, 0.0], [0.5, -1.0]], 9.0) fails :not_positive_definite
}

test "the drift has no units, even where floats couldn't hold the squares" {
  (first, second) = (each(-536, -300, 0, 510), each(-536, 0, 510))
  table: List<List<F64>> = [
    [(4.0).ldexp(2 * first), (1.0).ldexp(first + second)],
    [(3.0).ldexp(first + second), (4.0).ldexp(2 * second)],
  ]

  expect Covariance.new(table, 0.5) succeeds
  expect Covariance.new(table, (0.5).nextafter(0.0)) fails :not_symmetric(1, 0)
}

test "tables of any floats are refused as the model says, at the edge of their drift" (seed: u32) {
  var rng = random.new(seed)
  ((a, b), (first, second)) = (samples.two_floats(edit rng), samples.two_floats(edit rng))
  table: List<List<F64>> = [[first.abs(), a], [b, [second, second.abs()][rng.below(2)]]]
  edge = (a - b).abs() / first.abs().sqrt() / second.abs().sqrt()
  for drift in [0.0, edge.nextafter(0.0), edge, edge.nextafter(F64.infinity()), F64.max_value()] {
    if not drift.is_finite() { continue }
    if model.first_disagreement(table, drift) is not none {
      expect Covariance.new(table, drift) fails :not_symmetric(1, 0)
    } else if model.inverse(table) is none {
      expect Covariance.new(table, drift) fails :not_positive_definite
    } else {
      expect Covariance.new(table, drift) succeeds
    }
  }
}

test "a mean that floats would round picks the winner" {
  // Without the coupling, the first count is tied. Its mean is half of the smallest float.
  (variance, sign) = (each(1.0, 1e-200), each(1.0, -1.0))
  table: List<List<F64>> = [[variance, 0.0], [sign * F64.from_bits(1), variance]]
  found = resolve([0.5, 0.25], table, ratio: 1.0, drift: 1e-9)
  expect found.accepted_counts() == [if sign > 0.0 { 0 } else { 1 }, 0]
}

test "or decides whether the table is positive definite" {
  // Both means round to 1.
  expect Covariance.new([[1.0, 1.0], [(1.0).nextafter(0.0), 1.0]], 1e-9) succeeds
  expect partial_fix([0.0, 0.0], [[1.0, 1.0], [(1.0).nextafter(0.0), 1.0]], 1, drift: 1e-9) succeeds
  expect Covariance.new(
    [[1.0, 1.0], [(1.0).nextafter(2.0), 1.0]],
    1e-9,
  ) fails :not_positive_definite
}

test "a crowd of ties is handed over with its exact means" {
  var table = over(64.0, tables.identity(8))
  (table[0][1], table[1][0]) = (0.001, each((0.001).nextafter(1.0), 1e-300))
  estimates = [0.1, 0.2] + List.filled(6, 0.5)
  weights = model.inverse(table) else panic("it's valid")
  found = Covariance.new(table, 0.1).resolve(estimates)
  expect found.verdict == :tie
  expect rational(found.best.distance) == model.distance(weights, estimates, found.best.counts)
  expect partial_fix(estimates, table, 8, drift: 0.1).counts == [0, 0] + List<Int?>.filled(6, none)
}

// Compares everything that the calls return, down to the steps and the fractions' digits.
fn expect_same_answers(survey: Survey, table: [List<F64>], drift: F64, edit rng: random.Rng) {
  Survey { estimates, covariance, .. } = survey
  (size, max_steps) = (rng.between(1, estimates.size), [100_000_000, rng.below(300)][rng.below(2)])
  expected = resolve(estimates, covariance, 2.0, max_steps)
  expect resolve(estimates, table, 2.0, max_steps, drift) == expected
  expect Covariance.new(table, drift).resolve(estimates, 2.0, max_steps) == expected
  expect partial_fix(estimates, table, size, 1.0, 4.0, max_steps, drift)
    == partial_fix(estimates, covariance, size, 1.0, 4.0, max_steps)
}

test "a drift changes nothing for a symmetric table" (seed: u32, size: u8) {
  var rng = random.new(seed)
  survey = samples.fine(edit rng, size % 8 + 1, [0.01, 1e-12][rng.below(2)])
  drift = [-0.0, F64.from_bits(1), 1e-9, F64.max_value()][rng.below(4)]
  expect_same_answers(survey, survey.covariance, drift, edit rng)
}

test "a table whose means are floats is treated just as they are" (seed: u32, size: u8) {
  var rng = random.new(seed)
  var survey = samples.patchy(edit rng, size % 8 + 2)

  // This puts some on the exact route.
  survey.covariance[0][0] += [0.0, 1e12][rng.below(2)]
  var table = copy survey.covariance
  for i in 0..table.size {
    for j in 0..i {
      nudge = F64(rng.between(-9, 9)).ldexp(-rng.between(0, 40))
      (table[i][j], table[j][i]) = (table[i][j] + nudge, table[j][i] - nudge)
    }
  }

  expect_same_answers(survey, table, 1e6, edit rng)
}
