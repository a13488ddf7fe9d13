// Surveys of up to 100 counts that a plain filter has updated, so that their tables have drifted.

import random
import wavecount
import ../sky { usual_delay_error }
import ../surveys { Survey }
import ./checks { check, check_time }

const drift = 1e-9

// Takes in three measurements of each coordinate, to within a meter, by Kalman's P - K H P.
fn filtered(seed: Int, size: Size, noise: F64) -> Survey {
  var rng = random.new(seed)
  var survey = sky.survey_with_position(seed, size, noise, usual_delay_error)
  for update in 0..9 {
    axis = size + update % 3
    measured = copy survey.covariance[axis]
    surprise = rng.normal() - survey.estimates[axis]
    for i, edit row in survey.covariance {
      gain = row[axis] / (measured[axis] + 1.0)
      survey.estimates[i] += gain * surprise
      for j, edit x in row { x -= gain * measured[j] }
    }
  }

  survey
}

fn check_in_time(size: Size, most_time: Duration) {
  survey = filtered(1, size, 0.02)
  counts = survey.counts_alone()
  start = Clock.monotonic()
  found = wavecount.resolve(counts.estimates, counts.covariance, drift: drift)
  check_time("resolving {size} drifted counts", start, most_time)

  resolved = Clock.monotonic()
  fix = wavecount.partial_fix(survey.estimates, survey.covariance, size, drift: drift)
  check_time("fixing them", resolved, most_time)

  check(found.accepted_counts() == survey.true_counts, "the truth is accepted")
  check(fix.counts.filter_map(count => count) == survey.true_counts, "the truth is fixed")
  checks.check_position(fix)
  checks.report(found)
}

fn check_drifted(survey: Survey) {
  Survey { estimates, covariance, .. } = survey.counts_alone()
  is_refused = {
    _ = wavecount.resolve(estimates, covariance)
    false
  } catch :not_symmetric(_, _) {
    true
  }

  check(is_refused, "the table has drifted")
  checks.check_as_exact_route(Survey { estimates, covariance }, drift)
}

// Every row of this table has means that are finer than any float.
fn fading_with_drift(size: Size) -> Survey {
  var survey = surveys.fading(size)
  for i, edit row in survey.covariance {
    for edit x in row[i + 1..] { x += F64.from_bits(1) }
  }

  survey
}

fn main() {
  check_in_time(40, 200ms)
  check_in_time(100, 2s)
  for seed in 0..200 { check_drifted(filtered(seed, 24, 0.02)) }
  for size in [61, 100] { check_drifted(filtered(2, size, 0.02)) }
  for seed in 0..4 { check_drifted(filtered(seed, 37 + seed, 0.15)) }
  checks.check_fading(fading_with_drift(101), drift)
}
