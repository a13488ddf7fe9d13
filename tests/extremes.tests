// Tables that no box search could cover.

import random
import wavecount
import ./fractions { rational }
import ./model
import ./samples
import ./tables

test "a partial fix of any magnitude opens what the best's neighbors dispute" (
  seed: u32,
  size: u8,
) {
  var rng = random.new(seed)
  var survey = samples.fine(edit rng, size % 3 + 1, [1.0, 1e-15, 0.0][rng.below(3)])
  base = [0, 0, -480, 450][rng.below(4)]
  shifts = survey.estimates.map(_ => base + [0, 3, 12, -4, -15, -30][rng.below(6)])
  survey = survey.scaled(shifts)
  (estimates, table) = (survey.estimates, survey.covariance)
  ratio = [1.0, 1.0, 3.0, 1e30][rng.below(4)]
  gap = (15.0).ldexp([0, -2 * shifts[0], rng.between(-1000, 1000)][rng.below(3)].clamp(-1000, 1000))
  inverse = model.inverse(table) else {
    expect wavecount.partial_fix(estimates, table, 1, ratio, gap) fails :not_positive_definite
    return
  }

  fix = wavecount.partial_fix(estimates, table, table.size, ratio, gap)
  found = wavecount.resolve(estimates, table)
  expect fix.is_finished
  best = model.distance(inverse, estimates, found.best.counts)
  expect fix.distance.map(rational) == best

  var others: List<List<Int>> = [found.runner_up.counts]
  for i, count in found.best.counts {
    expect fix.counts[i] is none or fix.counts[i] == count
    for offset in [-1, 1] {
      var neighbor = copy found.best.counts
      neighbor[i] += offset
      others.push(neighbor)
    }
  }

  others.retain(other => {
    model.is_contender(model.distance(inverse, estimates, other), best, ratio, gap)
  })

  expect others.is_empty() == not fix.counts.has(none)
  for other in others {
    for i, count in other { expect fix.counts[i] is none or fix.counts[i] == count }
  }
}

test "tables of any magnitude are refused or answered as the model says" (seed: u32, size: u8) {
  var rng = random.new(seed)
  survey = samples.fine(edit rng, size % 3 + 1, [1.0, 1e-15, 0.0][rng.below(3)])

  // Some entries overflow, and some are subnormal or zero.
  base = [0, -530, 505][rng.below(3)]
  shifts = survey.estimates.map(_ => base + [0, 3, 7, -15, -30, -250][rng.below(6)])
  table = tables.scaled(survey.covariance, shifts)
  estimates = survey.estimates.map(x => x.ldexp([0, 40, -30, -1080][rng.below(4)]))
  is_finite = table.all(row => row.all(x => x.is_finite()))
  weights = if is_finite { model.inverse(table) } else { none }
  found = wavecount.resolve(estimates, table) catch problem {
    match problem {
      :not_finite(_, _) => expect not is_finite
      :not_positive_definite => expect is_finite and weights is none
      // Errors that move together, at scales 2^250 apart, put the closest vectors very far away.
      :count_too_large(_) => expect weights is not none and shifts.has(base - 250)
      else => panic("{problem}")
    }

    return
  }

  inverse = weights else panic("an invalid table was used")
  expect found.verdict is :accepted | :too_close | :tie
  best = model.distance(inverse, estimates, found.best.counts)
  runner_up = model.distance(inverse, estimates, found.runner_up.counts)
  expect best == rational(found.best.distance)
  expect not runner_up.is_below(best)

  // No neighbor of the winner beats the runner-up.
  for i in 0..estimates.size {
    for offset in [-1, 1] {
      var neighbor = copy found.best.counts
      neighbor[i] += offset
      expect not model.distance(inverse, estimates, neighbor).is_below(runner_up)
    }
  }
}

test "a known answer is found again after its counts are mixed up" (seed: u32) {
  var rng = random.new(seed)
  size = 24

  // These counts are independent, so the best is 0, and the runner-up moves count 0 to 1.
  var estimates =
    List.filled_by(size, i => if i == 0 { 0.375 } else { F64(rng.between(-8, 8)) / 64.0 })
  var table = tables.diagonal(List.filled_by(size, _ => F64(rng.between(2, 4)) / 256.0))
  var runner_up = List.filled_by(size, i => Int(i == 0))

  // Each step adds one count to another. The numbers stay small enough for floats to be exact.
  for _ in 0..150 {
    from = rng.below(size)
    to = (from + 1 + rng.below(size - 1)) % size
    estimates[to] += estimates[from]
    runner_up[to] += runner_up[from]
    for j in 0..size { table[to][j] += table[from][j] }
    for edit row in table { row[to] += row[from] }
  }

  found = wavecount.resolve(estimates, table, ratio: 1.0)
  expect found.accepted_counts() == List.filled(size, 0)
  expect found.runner_up.counts == runner_up and not found.is_runner_up_tied
}

// Returns B D Bᵀ for a random B that has an inverse, so it's positive definite exactly when D is.
// Floats hold it exactly, if the variances are at most 4 and are multiples of 2^-40.
fn mixed_up(variances: [F64], edit rng: random.Rng) -> List<List<F64>> {
  size = variances.size
  var rows = List.filled_by(size, i => List.filled_by(size, j => {
    F64(if j < i { rng.between(-2, 2) } else { Int(i == j) })
  }))

  rng.shuffle(edit rows)
  rows.map(a => rows.map(b => List.filled_by(size, k => a[k] * variances[k] * b[k]).sum()))
}

test "one hidden variance decides whether a large table is valid" (seed: u32, count: u8) {
  var rng = random.new(seed)
  size = count % 24 + 1
  tiny = (1.0).ldexp(-rng.between(0, 40))
  for hidden in [tiny, 0.0, -tiny] {
    var variances = List.filled_by(size, _ => F64(rng.between(1, 4)))
    variances[rng.below(size)] = hidden
    table = mixed_up(variances, edit rng)
    if hidden > 0.0 {
      expect wavecount.Covariance.new(table) succeeds
    } else {
      expect wavecount.Covariance.new(table) fails :not_positive_definite
    }
  }
}

test "so it does in a partial fix, whatever the quantities' units" (seed: u32, count: u8) {
  var rng = random.new(seed)
  size = count % 24 + 2
  tiny = (1.0).ldexp(-rng.between(0, 40))
  shifts = List.filled_by(size, i => if i == 0 { 0 } else { [0, 7, -30, 490, -510][rng.below(5)] })
  for hidden in [tiny, 0.0, -tiny] {
    var variances = List.filled_by(size, _ => F64(rng.between(1, 4)))
    variances[rng.below(size)] = hidden
    table = tables.scaled(mixed_up(variances, edit rng), shifts)

    // The table is judged before the estimates are.
    if hidden > 0.0 {
      expect wavecount.partial_fix([], table, 1) fails :wrong_estimate_count
    } else {
      expect wavecount.partial_fix([], table, 1) fails :not_positive_definite
    }
  }
}
