// Runs the built package on simulated surveys of up to 100 counts, whose true counts are known.

import wavecount
import ../bench/sky

fn check(is_true: Bool, what: Str) {
  if not is_true { panic("expected that {what}") }
}

// Resolves a survey twice, the second time with its counts in the opposite order.
fn resolve_both_ways(survey: sky.Survey) -> wavecount.Resolution {
  found = wavecount.resolve(survey.estimates, survey.covariance, ratio: 2.0)
  table = survey.covariance.reversed().map(row => row.reversed())
  mirrored = wavecount.resolve(survey.estimates.reversed(), table, ratio: 2.0)
  check(found.verdict is :accepted | :too_close, "the search finishes")
  check(found.verdict == mirrored.verdict, "the order doesn't change the verdict")
  for (a, b) in [(found.best, mirrored.best), (found.runner_up, mirrored.runner_up)] {
    check(a.counts == b.counts.reversed(), "the order doesn't change the counts")
    check(a.distance.compare(b.distance) == 0, "the order doesn't change a distance")
  }

  found
}

fn main() {
  for size in [20, 40, 60, 100] {
    survey = sky.survey(1, size, 0.02)
    check(
      resolve_both_ways(survey).accepted_counts() == survey.true_counts,
      "the truth is accepted",
    )
  }

  check(resolve_both_ways(sky.survey(1, 36, 0.15)).verdict is :too_close, "noise is refused")

  hopeless = sky.survey(1, 100, 0.3)
  found = wavecount.resolve(hopeless.estimates, hopeless.covariance)
  check(found.verdict is :unfinished, "a hopeless search gives up")
  check(found.steps < wavecount.default_max_steps / 10 * 11, "it gives up soon after the limit")
}
