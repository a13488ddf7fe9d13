// What a search says when it's short of steps.

import random
import wavecount { Covariance }
import ./model
import ./samples

test "a search either gives the full answer or says that it's unfinished" (seed: u32) {
  var rng = random.new(seed)
  survey = samples.fine(edit rng, 8, 0.01)
  covariance = Covariance.new(survey.covariance)
  full = covariance.resolve(survey.estimates, ratio: 1.0)
  expect full.verdict == :accepted
  expect covariance.resolve(survey.estimates, 1.0, full.steps + 1).verdict == :accepted

  for max_steps in [0, 1, 30, rng.below(full.steps), full.steps] {
    found = covariance.resolve(survey.estimates, 1.0, max_steps)
    if found.verdict is :unfinished {
      expect found.steps >= max_steps and found.accepted_counts() is none
    } else {
      expect found.best == full.best and found.runner_up == full.runner_up
    }
  }
}

test "a search with no steps still returns two vectors, at their exact distances" {
  var rng = random.new(1)
  survey = samples.fine(edit rng, 5, 0.01)
  found = wavecount.resolve(survey.estimates, survey.covariance, max_steps: 0)
  expect found.verdict == :unfinished and found.best.counts != found.runner_up.counts

  weights = model.inverse(survey.covariance) else panic("it's valid")
  for candidate in [found.best, found.runner_up] {
    expect model.rational(candidate.distance.numerator, candidate.distance.denominator)
      == model.distance(weights, survey.estimates, candidate.counts)
  }
}

test "a tie among more vectors than can be searched is reported, soon after the limit" {
  table = List.filled_by(30, i => List.filled_by(30, j => F64(Int(i == j))))
  found = wavecount.resolve(List.filled(30, 0.5), table, max_steps: 1_000_000)
  expect found.verdict == :unfinished_tie and found.is_runner_up_tied
  expect 1_000_000 <= found.steps < 1_200_000
}

test "the limit also holds among the levels that are searched exactly" {
  variances = List.filled(30, 1e-30) + [1.0]
  table = List.filled_by(31, i => List.filled_by(31, j => if i == j { variances[i] } else { 0.0 }))
  found = wavecount.resolve(List.filled(31, 0.5), table, max_steps: 1_000_000)
  expect found.verdict == :unfinished_tie
  expect 1_000_000 <= found.steps < 1_200_000
}
