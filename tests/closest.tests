// Compares the package with a model that tries every vector in a box.

import random
import wavecount { Candidate }
import ./fractions { rational }
import ./model { Ranked }
import ./samples
import ./surveys { Survey }

fn ranked(candidate: Candidate) -> Ranked {
  Ranked { counts: candidate.counts, distance: rational(candidate.distance) }
}

fn expect_as_model(survey: Survey, ratio: F64, drift: F64 = 0.0) {
  found = wavecount.resolve(survey.estimates, survey.covariance, ratio, drift: drift)

  // If the runner-up's distance were too small, the model would find fewer than two vectors.
  all = model.within(survey.covariance, survey.estimates, ranked(found.runner_up).distance)
  expect all.size >= 2
  expect ranked(found.best) == all[0]
  expect ranked(found.runner_up) == all[1]
  expect found.best.distance.denominator == found.runner_up.distance.denominator
  expect found.is_runner_up_tied == (all.size > 2)

  is_tie = all[0].distance == all[1].distance
  is_close = all[1].distance.is_below(all[0].distance.times(model.exactly(ratio)))
  expect found.verdict == if is_tie { :tie } else if is_close { :too_close } else { :accepted }
  expect found.accepted_counts() == if is_tie or is_close { none } else { some(all[0].counts) }
}

test "coarse surveys, which are full of ties, agree with the model" (seed: u32, size: u8) {
  var rng = random.new(seed)
  expect_as_model(samples.coarse(edit rng, size % 4 + 1), F64(rng.between(2, 6)) / 2.0)
}

test "correlated surveys agree with the model" (seed: u32, size: u8) {
  var rng = random.new(seed)
  expect_as_model(samples.fine(edit rng, size % 3 + 1, 0.05), 1.0 + 3.0 * rng.float())
}

test "so do drifted surveys" (seed: u32, size: u8) {
  var rng = random.new(seed)
  for survey in [samples.coarse(edit rng, size % 3 + 2), samples.fine(edit rng, 2, 0.5)] {
    share = [2e-16, 1e-12, 0.01][rng.below(3)]
    expect_as_model(samples.drifted(survey, edit rng, share), 1.5, 4.0 * share)
  }
}

test "a table is refused exactly when the model can't invert it" {
  values = [-1.0, 0.0, 1.0, 2.0]
  for code in 0..4096 {
    x = List.filled_by(6, i => values[(code >> (2 * i)) & 3])
    table: List<List<F64>> = [[x[0], x[1], x[2]], [x[1], x[3], x[4]], [x[2], x[4], x[5]]]
    if model.inverse(table) is none {
      expect wavecount.Covariance.new(table) fails :not_positive_definite
    } else {
      expect wavecount.Covariance.new(table) succeeds
    }
  }
}
