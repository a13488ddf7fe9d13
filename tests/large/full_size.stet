// Simulated surveys of up to 100 counts, whose true counts are known.

import wavecount
import ../sky
import ../surveys { Survey }
import ./checks { check, check_as_exact_route }

// Resolves a survey twice, the second time with its counts in the opposite order.
fn resolve_both_ways(survey: Survey) -> wavecount.Resolution {
  found = wavecount.resolve(survey.estimates, survey.covariance, ratio: 2.0)
  table = survey.covariance.reversed().map(row => row.reversed())
  mirrored = wavecount.resolve(survey.estimates.reversed(), table, ratio: 2.0)
  check(found.verdict is :accepted | :too_close, "the search finishes")
  check(found.verdict == mirrored.verdict, "the order doesn't change the verdict")
  for (a, b) in [(found.best, mirrored.best), (found.runner_up, mirrored.runner_up)] {
    check(a.counts == b.counts.reversed(), "the order doesn't change the counts")
    check(a.distance.compare(b.distance) == 0, "the order doesn't change a distance")
  }

  found
}

// These searches are split, and some of their parts finish well before the others.
fn check_cut_short(survey: Survey) {
  covariance = wavecount.Covariance.new(survey.covariance)
  full = covariance.resolve(survey.estimates, ratio: 1.0)
  check(full.verdict is :accepted, "the whole search finishes")
  for percent in [0, 10, 50, 70, 80, 90, 95, 99, 100] {
    limit = full.steps * percent / 100
    found = covariance.resolve(survey.estimates, 1.0, limit)
    check(found.steps < limit + 20_000, "a search stops soon after its limit")
    if found.verdict is :unfinished {
      check(found.steps >= limit, "it gives up only when it's out of steps")
    } else {
      check(found == full, "it finishes only with all of its work done")
    }
  }
}

fn main() {
  for seed in 0..102 { check_as_exact_route(sky.survey(seed, 10 + seed % 51, 0.02)) }
  for size in [100, 131] { check_as_exact_route(sky.survey(2, size, 0.02)) }
  for seed in 0..8 { check_as_exact_route(sky.survey(seed, 35 + seed, 0.15)) }

  for size in [20, 40, 60, 100] {
    survey = sky.survey(1, size, 0.02)
    check(
      resolve_both_ways(survey).accepted_counts() == survey.true_counts,
      "the truth is accepted",
    )
  }

  check(resolve_both_ways(sky.survey(1, 36, 0.15)).verdict is :too_close, "noise is refused")

  checks.check_fading(surveys.fading(100))
  for seed in 0..12 { check_cut_short(sky.survey(seed, 42 + seed % 6, 0.15)) }

  hopeless = sky.survey(1, 100, 0.3)
  found = wavecount.resolve(hopeless.estimates, hopeless.covariance)
  check(found.verdict is :unfinished, "a hopeless search gives up")
  check(found.steps < wavecount.default_max_steps / 10 * 11, "it gives up soon after the limit")
  checks.report(found)
}
