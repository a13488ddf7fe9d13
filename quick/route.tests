// Compares the quick route with the exact one, which shares none of its arithmetic.

import random
import wavecount
import ../exact/route as exact_route { Exact }
import ../tests/samples
import ../tests/sky
import ../tests/surveys { Survey }
import ../tests/tables
import ./forecast

const plenty = 100_000_000

fn search(quick: Quick, estimates: [F64]) -> Outcome? {
  var budget = Budget.new(plenty)
  if quick.search(estimates, edit budget) is :done(outcome) { outcome } else { none }
}

// A trimmed table's distances would come from the primes too.
fn search_exactly(survey: Survey) -> Outcome {
  var budget = Budget.new(plenty)
  untrimmed = Exact.of_whole(survey.covariance, table.read(survey.covariance), none)
  untrimmed.search(survey.estimates, edit budget)
}

fn expect_as_exact_route(survey: Survey) {
  expected = search_exactly(survey)
  expect expected.is_finished

  var quick = Quick.of(survey.covariance) else panic("it suits the quick route")
  expect search(quick, survey.estimates) == expected
  quick.keep_factors()
  expect search(quick, survey.estimates) == expected
}

test "made-up surveys get the exact route's answers" (seed: u32, size: u8) {
  var rng = random.new(seed)
  expect_as_exact_route(samples.fine(edit rng, size % 18 + 1, [1.0, 0.02, 1e-4][rng.below(3)]))
  expect_as_exact_route(samples.coarse(edit rng, size % 5 + 1))
}

test "so do satellite surveys" (seed: u32, size: u8) {
  expect_as_exact_route(sky.survey(seed, size % 20 + 1, [0.005, 0.02, 0.15][Int(seed % 3)]))
}

test "so does a survey that's noisy enough for deep insertions and a scout" {
  survey = sky.survey(2, 32, 0.3)
  variances = (Quick.of(survey.covariance) else panic("it suits")).metric.factors.variances
  expect forecast.nodes(variances, forecast.usual_radius(variances)) > plan.nodes_worth_scouting
  expect_as_exact_route(survey)
}

test "so does one whose tries come to the very end of their list" {
  expect_as_exact_route(sky.survey(98, 28, 0.15))
}

test "so do ties that only a nudge breaks" (seed: u32, size: u8) {
  var rng = random.new(seed)
  var survey = samples.coarse(edit rng, size % 5 + 1)
  for edit x in survey.estimates {
    x += rng.normal() * [1e-3, 1e-9, 1e-15, 1e-200][rng.below(4)]
  }

  expect_as_exact_route(survey)
}

test "so do entries and estimates of any smallness, at any scale" (seed: u32, size: u8) {
  var rng = random.new(seed)
  count = size % 9 + 2
  scale = (1.0).ldexp([0, -300, 300][rng.below(3)])
  var survey = Survey { estimates: [], covariance: tables.identity(count) }
  for i in 0..count {
    survey.estimates.push(rng.normal().ldexp([0, -rng.below(1080)][rng.below(2)]))
    survey.covariance[i][i] = (1.0 + rng.float()) * scale
    for j in 0..i {
      link = ((rng.float() - 0.5) * scale).ldexp(-3 - rng.below(1400))
      (survey.covariance[i][j], survey.covariance[j][i]) = (link, link)
    }
  }

  expect_as_exact_route(survey)
}

test "so do drifted tables, even if the rounding in a mean would matter" (seed: u32, size: u8) {
  var rng = random.new(seed)
  noise = [1.0, 1e-4, 1e-10, 1e-13, 1e-15][rng.below(5)]
  share = [2e-16, noise / 1000.0][rng.below(2)]
  survey = samples.drifted(samples.fine(edit rng, size % 12 + 1, noise), edit rng, share)
  if noise >= 1e-4 { return expect_as_exact_route(survey) }

  quick = Quick.of(survey.covariance) else return
  if search(quick, survey.estimates) is some(found) { expect found == search_exactly(survey) }
}

test "tables at the limits of floats get them too, or are left to it" (seed: u32, size: u8) {
  var rng = random.new(seed)
  var survey = samples.fine(edit rng, size % 8 + 1, (0.1).powi(rng.between(0, 14)))
  base = [0, -160, 160][rng.below(3)]
  shifts = survey.estimates.map(_ => base + [0, 0, 0, 3, -6, 11][rng.below(6)])
  survey = survey.scaled(shifts)
  quick = Quick.of(survey.covariance) else return
  if search(quick, survey.estimates) is some(found) { expect found == search_exactly(survey) }
}

test "so do fragile tables, up to the edge of what's certified" (seed: u32, size: u8) {
  var rng = random.new(seed)
  survey = samples.fragile(edit rng, size % 14 + 10, [1.0, 1e-3, 1e-5][rng.below(3)])
  quick = Quick.of(survey.covariance) else return
  expect search(quick, survey.estimates) == search_exactly(survey)
}

test "whole estimates of independent counts aren't a crowd, but halves are" {
  expect_as_exact_route(Survey { estimates: List.filled(12, 3.0), covariance: tables.identity(12) })
  quick = Quick.of(tables.identity(12)) else panic("it suits the quick route")
  expect search(quick, List.filled(12, 0.5)) is none
}

test "what a crowd hands over doesn't change the answer of a search that finishes" (seed: u32) {
  var rng = random.new(seed)
  base = samples.fine(edit rng, rng.between(1, 3), 0.01)
  survey = samples.with_halves(base, edit rng, 6, [0.0, 1e-9][rng.below(2)])
  quick = Quick.of(survey.covariance) else panic("it suits the quick route")
  var budget = Budget.new(plenty)
  :handed_over(seen) = quick.search(survey.estimates, edit budget) else panic("it's a crowd")
  expect seen.size == 3
  expect Exact.of(survey.covariance).search(survey.estimates, edit budget, seen)
    == search_exactly(survey)
}

fn contest_of(quick: Quick, fractions: [F64], ratio: F64, gap: F64) -> Ending<Contest?> {
  var budget = Budget.new(plenty)
  quick.contest(fractions, ratio, gap, edit budget)
}

// A crowd of ties is left to the exact route, so this returns false for one.
fn opens_as_exact_route(survey: Survey, ratio: F64, gap: F64) -> Bool {
  fractions = survey.estimates.map(x => x - x.round())
  quick = Quick.of(survey.covariance) else panic("it suits the quick route")
  :done(found) = contest_of(quick, fractions, ratio, gap) else return false

  var budget = Budget.new(plenty)
  expected = Exact.of(survey.covariance).contest(fractions, ratio, gap, edit budget)
  expect found is not none and found == expected
  true
}

test "contenders open the counts that they do on the exact route" (seed: u32, size: u8) {
  var rng = random.new(seed)
  (ratio, gap) = ([1.0, 1.5, 2.0][rng.below(3)], F64(rng.below(17)))
  _ = opens_as_exact_route(samples.patchy(edit rng, size % 12 + 1), ratio, gap)

  delay_error = [0.03, 0.05, 0.08][rng.below(3)]
  survey = sky.survey_with_position(seed, size % 20 + 1, 0.02, delay_error)
  expect opens_as_exact_route(survey.counts_alone(), ratio, gap)
}

test "so they do if the best is too close for floats to measure" (seed: u32, size: u8) {
  var rng = random.new(seed)
  var survey = samples.fine(edit rng, size % 8 + 10, 0.01)
  for edit row in survey.covariance { row = row.map(x => x.ldexp(300)) }
  for edit x in survey.estimates { x = rng.normal().ldexp(-400) }

  // The best's distance underflows, and this ratio brings it to either side of the runner-up's.
  Outcome { best, runner_up, .. } = search_exactly(survey)
  ratio = runner_up.distance.to_float().ldexp(800) / fraction.shifted(best.distance, 800).to_float()
  expect opens_as_exact_route(survey, ratio * [0.999, 1.001][rng.below(2)], 0.0)
}

test "a best that a dive misses is found in few steps, although the runner-up is far off" {
  survey = sky.survey_with_position(each(10, 11, 28), 60, 0.05, sky.usual_delay_error, 100.0)
  quick = Quick.of(survey.counts_alone().covariance) else panic("it suits the quick route")
  fractions = survey.estimates[..60].map(x => x - x.round())
  var budget = Budget.new(100_000)
  :done(some(contest)) = quick.contest(fractions, 1.0, 15.0, edit budget) else panic("it finishes")
  expect not contest.is_open.has(true)
  for i, offset in contest.best {
    expect offset.add(whole(survey.estimates[i].round())).to_int() == survey.true_counts[i]
  }
}

// Returns the two neighboring floats between which a count opens, as the gap grows.
fn opening_gaps(quick: Quick, fractions: [F64], count: Size) -> [F64; 2] {
  var low = (0.0).bits(), high = (1e9).bits()
  while high - low > 1 {
    middle = low + (high - low) / 2
    :done(some(contest)) =
      contest_of(quick, fractions, 1.0, F64.from_bits(middle)) else panic("it finishes")
    if contest.is_open[count] { high = middle } else { low = middle }
  }

  [F64.from_bits(low), F64.from_bits(high)]
}

test "so they do on both sides of the very gap that opens one" (seed: u32, size: u8) {
  var rng = random.new(seed)
  var survey = if seed % 2 == 0 {
    samples.fine(edit rng, size % 8 + 1, 0.01)
  } else {
    samples.fragile(edit rng, size % 8 + 10, [1.0, 1e-3][rng.below(2)])
  }

  quick = Quick.of(survey.covariance) else return
  for edit x in survey.estimates { x -= x.round() }
  for gap in opening_gaps(quick, survey.estimates, rng.below(survey.estimates.size)) {
    expect opens_as_exact_route(survey, 1.0, gap)
  }
}

test "a count may fit in an Int although its estimate doesn't" {
  // The first count is at least 3/8 from its estimate, and that pulls the second down by 3.
  covariance: List<List<F64>> = [[1.0 / 1024.0, 1.0 / 128.0], [1.0 / 128.0, 1.0]]
  survey = Survey { estimates: [0.375, F64(1 << 62) * 2.0], covariance }
  expect search_exactly(survey).best.counts == [0, Int.max_value() - 2]
  expect_as_exact_route(survey)
}

test "a contender that's too large for floats is handed over, with the two that were ranked" {
  estimates = [0.466, 466.01825, 18.746, 17.752] + List.filled(7, 18.25)
  quick = Quick.of(samples.levered()) else panic("it suits the quick route")
  fractions = estimates.map(x => x - x.round())
  expect contest_of(quick, fractions, 1.0, 0.0) is :done(some(_))
  expect contest_of(quick, fractions, 1.0, 15.0) is :handed_over([_, _])

  fix = wavecount.partial_fix(estimates, samples.levered(), 11)
  expect fix.is_finished and fix.counts == [0, 0, none, none] + List<Int?>.filled(7, 0)
  expect fix.distance?.to_float().to_fixed(5) == "728.58528"
}

test "so is a runner-up that's too large, before anything is ranked" {
  estimates = [0.466, 466.01825, 18.746] + List.filled(8, 18.25)
  quick = Quick.of(samples.levered()) else panic("it suits the quick route")
  var budget = Budget.new(plenty)
  expect quick.search(estimates, edit budget) is :handed_over(seen) and seen.size < 2

  found = wavecount.resolve(estimates, samples.levered())
  expect found.verdict == :too_close and not found.is_runner_up_tied
  expect found.best.counts == List.filled(11, 0)
  expect found.runner_up.counts == [0, 0, 1] + List.filled(8, 0)
  expect found.best.distance.to_float().to_fixed(5) == "474.62918"
  expect found.runner_up.distance.to_float().to_fixed(5) == "482.82118"
}

test "a cost is near a distance that's within half of the margin" {
  expect [4093.0, 4094.0, 4098.0, 4099.0, F64.nan()].map(d => is_near(4096.0, d, 4100.0 / 1024.0))
    == [false, true, true, false, false]
}

test "the limit on the distances leaves room for one that's just past the radius" {
  expect is_near(4095.0, 4096.0, 4095.0 / 1024.0) and distance_exponent(4095.0) == 13
}
