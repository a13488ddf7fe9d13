// Partial fixes of up to 100 counts and three coordinates.

import wavecount { PartialFix }
import ../../common/budget { Budget }
import ../../exact/route { Exact }
import ../sky { usual_delay_error }
import ../surveys { Survey }
import ./checks { check }

fn fix(survey: Survey, max_steps: Size = wavecount.default_max_steps) -> PartialFix {
  size = survey.true_counts.size
  wavecount.partial_fix(survey.estimates, survey.covariance, size, max_steps: max_steps)
}

fn open_count(found: PartialFix) -> Int { found.counts.count(count => count is none) }

fn report(found: PartialFix) {
  counts = found.counts.map(count => if count is some(value) { "{value}" } else { "open" })
  Console.print("{found.steps} steps: {counts} {found.quantities.map(x => x.to_float())}")
}

fn check_truth_is_fixed(name: Str, survey: Survey, open: Int, most_time: Duration) {
  start = Clock.monotonic()
  found = fix(survey)
  checks.check_time("{survey.true_counts.size} counts, {name}", start, most_time)
  check(found.is_finished and open_count(found) == open, "it fixes the counts that it should")
  for i, count in found.counts {
    check(count is none or count == survey.true_counts[i], "a fixed count is the true one")
  }

  checks.check_position(found)
  report(found)
}

fn check_ordinary(size: Size, most_time: Duration) {
  survey = sky.survey_with_position(1, size, 0.02, usual_delay_error)
  check_truth_is_fixed("ordinary", survey, 0, most_time)

  // No time is promised for the next two, but they shouldn't take minutes. This one takes the exact
  // route.
  var risen = copy survey
  for i in 0..4 { risen.covariance[i][i] += 10_000.0 }
  check_truth_is_fixed("two satellites just risen", risen, 4, 10 * most_time)

  // Count 0 is independent of the rest, but for one tiny covariance.
  var tiny = copy survey
  for i in 0..size + 3 { (tiny.covariance[0][i], tiny.covariance[i][0]) = (0.0, 0.0) }
  (tiny.covariance[0][0], tiny.estimates[0]) = (0.001, F64(survey.true_counts[0]))
  (tiny.covariance[0][5], tiny.covariance[5][0]) = (1e-280, 1e-280)
  check_truth_is_fixed("one tiny covariance", tiny, 0, 10 * most_time)
}

// Returns true if some counts are fixed and some are open.
fn check_opens_as_exact_route(survey: Survey) -> Bool {
  found = fix(survey)
  size = survey.true_counts.size
  Survey { estimates, covariance, .. } = survey.counts_alone()
  var budget = Budget.new(wavecount.default_max_steps)
  exact = Exact.of(covariance).contest(estimates, 1.0, 15.0, edit budget)
    else panic("the exact route finishes")
  for i, count in found.counts {
    check(count == if exact.is_open[i] { none } else { exact.best[i].to_int() }, "the routes agree")
  }

  for percent in [0, 50, 90, 99] {
    limit = found.steps * percent / 100
    short = fix(survey, limit)
    check(short.steps < limit + 20_000, "a search stops soon after its limit")
    if short.is_finished {
      check(short == found, "it did all of its work")
    } else {
      check(short.steps >= limit and open_count(short) == size, "it gives up and fixes nothing")
    }
  }

  report(found)
  0 < open_count(found) < size
}

// This is the check that README.md shows.
fn fits_badly(found: PartialFix) -> Bool {
  distance = found.distance else panic("the search finishes")
  size = F64(found.counts.size)
  distance.to_float() > size + 4.0 * (2.0 * size).sqrt()
}

// A receiver's slip adds half a wave to one estimate.
fn check_slips(size: Size) {
  var false_alarms = 0, misplaced = 0
  for seed in 0..200 {
    var survey = sky.survey_with_position(seed, size, 0.02, usual_delay_error)
    false_alarms += Int(fits_badly(fix(survey)))
    survey.estimates[seed % size] += 0.5
    found = fix(survey)
    check(fits_badly(found), "a slip shows in the distance")
    misplaced += Int(open_count(found) == 0 and found.quantities.any(x => x.to_float().abs() > 1.0))
  }

  check(false_alarms == 0, "a sound survey fits well")
  Console.print("{size} counts: {misplaced} slips moved a coordinate by over a meter")
}

fn main() {
  check_ordinary(40, 200ms)
  check_ordinary(100, 2s)
  check_slips(20)

  var partly_fixed = 0
  for seed in 0..60 {
    (noise, delay_error) = [(0.02, 0.05), (0.02, 0.07), (0.12, usual_delay_error)][seed % 3]
    survey = sky.survey_with_position(seed, 20 + seed / 2, noise, delay_error)
    partly_fixed += Int(check_opens_as_exact_route(survey))
  }

  check(partly_fixed >= 10, "many surveys are partly fixed")
}
