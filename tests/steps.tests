// What a search says when it's short of steps.

import random
import wavecount { Candidate, Covariance }
import ./fractions { rational }
import ./model
import ./samples
import ./surveys { Survey }
import ./tables

// A search that's cut short usually has the right vectors already, so its steps are compared too.
fn expect_honest_when_cut_short(survey: Survey, edit rng: random.Rng, most_overrun: Int) {
  covariance = Covariance.new(survey.covariance)
  full = covariance.resolve(survey.estimates, ratio: 1.0)
  expect full.verdict == :accepted
  expect covariance.resolve(survey.estimates, 1.0, full.steps + 1).verdict == :accepted

  for max_steps in [0, 1, 30, full.steps] + List.filled_by(6, _ => rng.below(full.steps)) {
    found = covariance.resolve(survey.estimates, 1.0, max_steps)
    expect found.steps <= max_steps + most_overrun
    if found.verdict is :unfinished {
      expect found.steps >= max_steps and found.accepted_counts() is none
    } else {
      expect found.best == full.best and found.runner_up == full.runner_up
      expect found.steps == full.steps
    }
  }
}

test "a search either gives the full answer or says that it's unfinished" (seed: u32) {
  var rng = random.new(seed)
  expect_honest_when_cut_short(samples.fine(edit rng, 8, 0.01), edit rng, 300)
}

test "so does one on the exact route, in its tail or in the levels before it" (seed: u32) {
  var rng = random.new(seed)
  survey = samples.fine(edit rng, 6, 0.01)
  expect_honest_when_cut_short(survey.scaled(List.filled(6, 170)), edit rng, 10_000)
  expect_honest_when_cut_short(survey.scaled([0, 0, 0, 30, 30, 30]), edit rng, 10_000)
}

// Says whether a candidate is closer than another, or is tied with it and no later in order.
fn is_as_good(a: Candidate, b: Candidate) -> Bool {
  order = a.distance.compare(b.distance)
  order < 0 or (order == 0 and a.counts <= b.counts)
}

// These searches are too short to be split, so each begins with all that a shorter one does.
test "more steps never lose what fewer found, on either route or between them" (seed: u32) {
  var rng = random.new(seed)
  base = samples.fine(edit rng, rng.between(1, 5), 0.01)
  halves = samples.with_halves(base, edit rng, rng.below(8), [0.0, 1e-9][rng.below(2)])
  survey = halves.scaled(halves.estimates.map(_ => if rng.below(20) == 0 { 30 } else { 0 }))

  covariance = Covariance.new(survey.covariance)
  var earlier = covariance.resolve(survey.estimates, max_steps: 0)
  for bits in 3..15 {
    found = covariance.resolve(survey.estimates, max_steps: 1 << bits)
    expect is_as_good(found.best, earlier.best) and is_as_good(found.runner_up, earlier.runner_up)
    if found.runner_up == earlier.runner_up and earlier.is_runner_up_tied {
      expect found.is_runner_up_tied
    }

    earlier = found
  }
}

test "a search with no steps still returns two vectors, at their exact distances" {
  var rng = random.new(1)
  survey = samples.fine(edit rng, 5, 0.01)
  found = wavecount.resolve(survey.estimates, survey.covariance, max_steps: 0)
  expect found.verdict == :unfinished and found.best.counts != found.runner_up.counts

  weights = model.inverse(survey.covariance) else panic("it's valid")
  for candidate in [found.best, found.runner_up] {
    expect rational(candidate.distance)
      == model.distance(weights, survey.estimates, candidate.counts)
  }
}

test "a tie among more vectors than can be searched is reported, soon after the limit" {
  table = tables.identity(30)
  found = wavecount.resolve(List.filled(30, 0.5), table, max_steps: 1_000_000)
  expect found.verdict == :unfinished_tie and found.is_runner_up_tied
  expect 1_000_000 <= found.steps < 1_200_000
}

test "the limit also holds among the levels that are searched exactly" {
  variances = List.filled(30, 1e-30) + [1.0]
  table = tables.diagonal(variances)
  found = wavecount.resolve(List.filled(31, 0.5), table, max_steps: 1_000_000)
  expect found.verdict == :unfinished_tie
  expect 1_000_000 <= found.steps < 1_200_000
}

test "a tie that was found is still reported when so many follow that the route changes" {
  // The 64 closest vectors are tied, and a search sees two of them before its first step.
  variances = List.filled(6, 0.01) + [0.1]
  table = tables.diagonal(variances)
  for max_steps in 0..500 by 20 {
    found = wavecount.resolve(List.filled(6, 0.5) + [0.25], table, max_steps: max_steps)
    expect found.verdict == :unfinished_tie
  }
}

test "covariances that die away to almost nothing take no more steps than zeros do" {
  // The first and last counts have a covariance of about 1e-296.
  table = tables.fading(14, rate: 4)
  trimmed = tables.without_tiny_entries(table)
  estimates = List.filled_by(14, i => F64(i) * 1.01)
  found = wavecount.resolve(estimates, table)
  expect found.accepted_counts() == List.filled_by(14, i => i)
  expect found.steps == wavecount.resolve(estimates, trimmed).steps
}

test "a partial fix that's cut short fixes nothing, wherever it stops" (seed: u32, size: u8) {
  var rng = random.new(seed)
  patchy = samples.patchy(edit rng, size % 6 + 2)

  // A weak count takes the others to the exact route's tail, and a weaker one to the levels before.
  count = patchy.estimates.size + 1
  variance = [1.0, 1e8, 1e30][rng.below(3)]
  table = patchy.covariance.map(row => row + [0.0]) + [List.filled(count - 1, 0.0) + [variance]]
  estimates = patchy.estimates + [0.25]
  full = wavecount.partial_fix(estimates, table, count)
  expect full.is_finished
  expect wavecount.partial_fix(estimates, table, count, max_steps: full.steps + 1).is_finished

  for max_steps in [0, full.steps - 1, full.steps] + List.filled_by(6, _ => rng.below(full.steps)) {
    fix = wavecount.partial_fix(estimates, table, count, max_steps: max_steps)
    expect fix.steps <= max_steps + 3000
    if fix.is_finished {
      expect fix.counts == full.counts and fix.steps == full.steps
      expect fix.distance is not none and fix.distance == full.distance
    } else {
      expect fix.steps >= max_steps and fix.counts.all(value => value is none)
      expect fix.distance is none
    }
  }
}
