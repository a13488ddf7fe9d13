// What the programs in this folder share. Each is a test that's too large to run unoptimized, so a
// script in test/ builds and runs it by compare.sh. It panics if a check fails, and logs any times.
// It prints answers and steps, which should be the same however it's built and run.

import wavecount { Covariance, PartialFix, Resolution }
import ../../common/budget { Budget }
import ../../exact/route { Exact }
import ../surveys { Survey }

pub fn check(is_true: Bool, what: Str) {
  if not is_true { panic("expected that {what}") }
}

pub fn check_time(name: Str, start: MonotonicTime, most_time: Duration) {
  time = Clock.monotonic() - start
  Log.line("{name}: {time}")
  check(time < most_time, "it's quick enough")
}

pub fn report(found: Resolution) {
  Console.print("{found.verdict} after {found.steps} steps: {found.best} {found.runner_up}")
}

pub fn check_as_exact_route(survey: Survey, drift: F64 = 0.0) {
  Survey { estimates, covariance, .. } = survey
  var budget = Budget.new(wavecount.default_max_steps)
  exact = Exact.of(covariance).search(estimates, edit budget)
  found = wavecount.resolve(estimates, covariance, drift: drift)
  check(exact.is_finished and found.steps < budget.used / 2, "the quick route takes fewer steps")
  check((found.best, found.runner_up) == (exact.best, exact.runner_up), "the routes agree")

  prepared = Covariance.new(covariance, drift).resolve(estimates)
  check(prepared == found, "preparing the table changes nothing")
  report(found)
}

// Takes a fading survey, whose tiny entries make its distances take the most primes.
pub fn check_fading(survey: Survey, drift: F64 = 0.0) {
  found = wavecount.resolve(survey.estimates, survey.covariance, max_steps: 100_000, drift: drift)
  check(found.accepted_counts() == survey.true_counts, "the nearest counts are accepted")
  check(found.steps < 100_000, "tiny entries don't lengthen a search")
  report(found)
}

// A simulated position is truly 0, and fixing the counts takes it from meters to centimeters.
pub fn check_position(found: PartialFix) {
  for i, error in found.quantities {
    deviation = found.covariance[i][i].to_float().sqrt()
    check(deviation < 0.02 and error.to_float().abs() < 4.0 * deviation, "the position is right")
  }
}
