// test/drift.sh runs this on surveys of up to 100 counts that a plain filter has updated. It prints
// answers and steps, which should be the same however it's built and run, and logs the times.

import random
import wavecount { Resolution }
import ../search/budget { Budget }
import ../search/route { Exact }
import ../tests/sky { usual_delay_error }
import ../tests/surveys { Survey }

const drift = 1e-9

fn check(is_true: Bool, what: Str) {
  if not is_true { panic("expected that {what}") }
}

// Takes in three measurements of each coordinate, to within a meter, by Kalman's P - K H P.
fn filtered(seed: Int, size: Size, noise: F64) -> Survey {
  var rng = random.new(seed)
  var survey = sky.survey_with_position(seed, size, noise, usual_delay_error)
  for update in 0..9 {
    axis = size + update % 3
    measured = copy survey.covariance[axis]
    surprise = rng.normal() - survey.estimates[axis]
    for i, edit row in survey.covariance {
      gain = row[axis] / (measured[axis] + 1.0)
      survey.estimates[i] += gain * surprise
      for j, edit x in row { x -= gain * measured[j] }
    }
  }

  survey
}

fn report(found: Resolution) {
  Console.print("{found.verdict} after {found.steps} steps: {found.best} {found.runner_up}")
}

fn check_in_time(size: Size, most_time: Duration) {
  survey = filtered(1, size, 0.02)
  counts = survey.counts_alone()
  start = Clock.monotonic()
  found = wavecount.resolve(counts.estimates, counts.covariance, drift: drift)
  resolved = Clock.monotonic()
  fix = wavecount.partial_fix(survey.estimates, survey.covariance, size, drift: drift)
  (resolving, fixing) = (resolved - start, Clock.monotonic() - resolved)
  Log.line("{size} drifted counts: {resolving} to resolve, {fixing} for a partial fix")

  check(resolving < most_time and fixing < most_time, "both calls are quick enough")
  check(found.accepted_counts() == survey.true_counts, "the truth is accepted")
  check(fix.counts.filter_map(count => count) == survey.true_counts, "the truth is fixed")
  for i, error in fix.quantities {
    deviation = fix.covariance[i][i].to_float().sqrt()
    check(deviation < 0.02 and error.to_float().abs() < 4.0 * deviation, "the position is right")
  }

  report(found)
}

fn check_as_exact_route(survey: Survey) {
  Survey { estimates, covariance, .. } = survey
  is_refused = {
    _ = wavecount.resolve(estimates, covariance)
    false
  } catch :not_symmetric(_, _) {
    true
  }

  check(is_refused, "the table has drifted")
  var budget = Budget.new(wavecount.default_max_steps)
  exact = Exact.of(covariance).search(estimates, edit budget)
  found = wavecount.resolve(estimates, covariance, drift: drift)
  check(exact.is_finished and found.steps < budget.used / 2, "the quick route takes fewer steps")
  check((found.best, found.runner_up) == (exact.best, exact.runner_up), "the routes agree")

  prepared = wavecount.Covariance.new(covariance, drift).resolve(estimates)
  check(prepared == found, "preparing the table changes nothing")
  report(found)
}

// Every row of this table has means that are finer than any float.
fn check_dying_away(size: Size) {
  table = List.filled_by(size, i => List.filled_by(size, j => {
    0.01 * F64(-(i - j) * (i - j)).exp() + if i < j { F64.from_bits(1) } else { 0.0 }
  }))

  estimates = List.filled_by(size, i => F64(i) + F64(i % 7) / 100.0)
  found = wavecount.resolve(estimates, table, max_steps: 100_000, drift: drift)
  check(found.accepted_counts() == List.filled_by(size, i => i), "the nearest counts are accepted")
  report(found)
}

fn main() {
  check_in_time(40, 200ms)
  check_in_time(100, 2s)
  for seed in 0..200 {
    check_as_exact_route(filtered(seed, 24, 0.02).counts_alone())
  }

  for size in [61, 100] { check_as_exact_route(filtered(2, size, 0.02).counts_alone()) }
  for seed in 0..4 {
    check_as_exact_route(filtered(seed, 37 + seed, 0.15).counts_alone())
  }

  check_dying_away(101)
}
