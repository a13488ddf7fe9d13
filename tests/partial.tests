// What a partial fix gives, by worked cases and by a model that tries every vector in a box.

import random
import wavecount { PartialFix, partial_fix }
import ./fractions { in_lowest_terms, rational, rationals, shown_correction }
import ./model
import ./samples
import ./surveys { Survey }
import ./tables { diagonal, over }

// Writes a finished fix's counts, quantities and covariance, in lowest terms.
fn shown(fix: PartialFix) -> Text {
  expect fix.is_finished
  counts = fix.counts.map(count => if count is some(value) { "{value}" } else { "open" })
  if fix.quantities.is_empty() and fix.covariance.is_empty() { return counts.join(" ") }
  "{counts.join(" ")}; {shown_correction(fix)}"
}

fn shown_distance(fix: PartialFix) -> Text { in_lowest_terms([fix.distance else return "none"]) }

const two_counts = over(64.0, [[1.0, 0.0, 2.0], [0.0, 1.0, 2.0], [2.0, 2.0, 64.0]])

test "a quantity is corrected by both counts, or by one if the other is tied" {
  gap = each(15.0, 0.0)
  expect shown(partial_fix([2.125, 4.25, 10.0], two_counts, 2, gap: gap)) == "2 4; 37/4; 7/8"
  expect shown(partial_fix([2.125, 4.5, 10.0], two_counts, 2, gap: gap)) == "2 open; 39/4; 15/16"
}

test "a vector that's worse by exactly the ratio and the gap isn't a contender" {
  table = diagonal([1.0 / 64.0])
  expect shown(partial_fix([2.125], table, 1, 49.0, 48.0)) == "2"
  expect shown(partial_fix([2.125], table, 1, (49.0).nextafter(50.0), 48.0)) == "open"
  expect shown(partial_fix([2.125], table, 1, 49.0, (48.0).nextafter(49.0))) == "open"
}

test "a count is open if any contender disputes it, and not just the runner-up" {
  (estimates, table) = ([0.4375, 1.40625, 5.0], diagonal(List.filled(3, 1.0 / 64.0)))
  expect shown(partial_fix(estimates, table, 3)) == "open open 5"
  expect shown(partial_fix(estimates, table, 3, gap: 10.0)) == "open 1 5"
  expect shown(partial_fix(estimates, table, 3, gap: 8.0)) == "0 1 5"
}

test "a count is open if only its value on the far side is in a contender" {
  // The first count is 16 worse at -1 than at 0, and 18 worse at 1, where the second fits badly.
  // The third decides which route is taken, and whether the others are searched exactly.
  table = over(256.0, [[16.0, 4.0, 0.0], [4.0, 17.0, 0.0], [0.0, 0.0, each(256.0, 1e10, 1e30)]])
  estimates = [4.0 / 128.0, 33.0 / 128.0, 0.0]
  expect shown(partial_fix(estimates, table, 3, gap: 16.0)) == "0 open open"
  expect shown(partial_fix(estimates, table, 3, gap: 17.0)) == "open open open"
}

const tangled = Survey {
  estimates: [-5.0, -2.0, -0.625, -2.75, -3.25],
  covariance: over(128.0, [
    [18.0, 5.0, -13.0, -4.0, 1.0],
    [5.0, 28.0, -2.0, -8.0, -18.0],
    [-13.0, -2.0, 10.0, 1.0, 0.0],
    [-4.0, -8.0, 1.0, 38.0, -28.0],
    [1.0, -18.0, 0.0, -28.0, 45.0],
  ]),
}

const tangled_fix = "-6 open 0; -49/22 -301/88; 43/176 -281/1408; -281/1408 485/1408"

test "an open count between two fixed ones is left out of the correction" {
  fix = partial_fix(tangled.estimates, tangled.covariance, 3)
  expect shown(fix) == tangled_fix
  expect fix.quantities.map(x => x.to_float()) == [-49.0 / 22.0, -301.0 / 88.0]
  expect fix.quantities[0].compare(fix.quantities[1]) == 1
  expect fix.covariance[0][1].compare(fix.covariance[1][1]) == -1
}

test "nine counts correct a quantity that's linked to them, and leave one that isn't" {
  var table = diagonal(List.filled(9, 1.0 / 64.0) + [1.0, 1.0])
  (table[9][10], table[10][9]) = (0.5, 0.5)
  for i in 0..9 { (table[i][9], table[9][i]) = (1.0 / 64.0, 1.0 / 64.0) }
  fix = partial_fix(List.filled_by(9, i => F64(i) + 0.125) + [10.0, 20.0], table, 9)
  expect shown(fix) == "0 1 2 3 4 5 6 7 8; 71/8 20/1; 55/64 1/2; 1/2 1/1"
  expect shown_distance(fix) == "9/1"
}

test "at any limit, it either finishes or fixes and corrects nothing" {
  full = partial_fix(tangled.estimates, tangled.covariance, 3)
  for max_steps in 0..=full.steps + 1 {
    fix = partial_fix(tangled.estimates, tangled.covariance, 3, max_steps: max_steps)
    if fix.is_finished {
      expect shown(fix) == tangled_fix and fix.steps == full.steps and max_steps > 0
    } else {
      expect fix.counts == [none, none, none] and max_steps <= min(fix.steps, full.steps)
      expect shown_correction(fix) == "-11/4 -13/4; 19/64 -7/32; -7/32 45/128"
    }
  }
}

test "the gap distrusts a weak table that the ratio accepts" {
  expect wavecount.resolve([3.0625], [[4.0]]).accepted_counts() == [3]
  table: List<List<F64>> = [[4.0, 1.0], [1.0, 2.0]]
  expect shown(partial_fix([3.0625, -1.5], table, 1)) == "open; -3/2; 2/1"
  expect shown(partial_fix([3.0625, -1.5], table, 1, 3.0, 0.0)) == "3; -97/64; 7/4"
}

test "a satellite that has just risen leaves the other counts fixed" {
  table = diagonal([1.0 / 64.0, 1.0 / 64.0, 10_000.0])
  expect shown(partial_fix([2.125, 4.25, 7.25], table, 3)) == "2 4 open"
}

test "so do many, in few more steps than resolve takes, however weak they are" {
  variances = [1.0 / 64.0] + List.filled(10, each(4.0, 1e4, 1e9, 1e300)) + [1.0 / 64.0]
  (estimates, table) = ([2.125] + List.filled(10, 7.25) + [4.25], diagonal(variances))
  fix = partial_fix(estimates, table, 12)
  expect fix.steps < wavecount.resolve(estimates, table).steps + 20_000
  expect shown(fix) == "2 {"open ".repeat(10)}4"
}

test "a count that's so weak that the others are searched exactly doesn't repeat that search" {
  (estimates, table) = (List.filled(41, 0.1), diagonal(List.filled(40, 0.01) + [1e30]))
  expect partial_fix(estimates, table, 41).steps <= 2 * wavecount.resolve(estimates, table).steps
}

test "a thousand tied vectors leave open only the counts in dispute" {
  fix = partial_fix([2.125] + List.filled(10, 0.5), diagonal(List.filled(11, 1.0 / 64.0)), 11)
  expect shown(fix) == "2{" open".repeat(10)}"
}

test "many doubtful counts are decided, although their combinations are countless" {
  // Count i costs 64 - 2 i more at its second-nearest value.
  estimates = List.filled_by(96, i => F64(i % 32) / 64.0)
  fix = partial_fix(estimates, diagonal(List.filled(96, 1.0 / 64.0)), 96, max_steps: 1_000_000)
  expect fix.counts == List.filled_by(96, i => if 64 - 2 * (i % 32) < 15 { none } else { some(0) })
}

test "a huge ratio or gap opens every count at once" {
  var rng = random.new(1)
  survey = samples.fine(edit rng, 12, 0.001)
  table = over(each(1e3, 1e200), survey.covariance)
  (ratio, gap) = each((1e9, 0.0), (F64.max_value(), 0.0), (1.0, F64.max_value()))
  fix = partial_fix(survey.estimates, table, 12, ratio, gap, 100_000)
  expect fix.is_finished and fix.counts.all(count => count is none)
}

test "bad input is refused" {
  estimates = [2.125, 4.25, 10.0]
  expect partial_fix([0.0, 0.0], [[1.0, 2.0], [2.0, 1.0]], 1) fails :not_positive_definite
  expect partial_fix(estimates, two_counts, each(0, 4, -1)) fails :bad_number_of_counts
  expect partial_fix(
    estimates,
    two_counts,
    2,
    gap: each(-1.0, F64.infinity(), F64.nan()),
  ) fails :bad_gap
}

test "problems are reported in order, and the other quantities are checked too" {
  nan = F64.nan()
  expect partial_fix([nan], [], 0, 0.0, -1.0) fails :empty
  expect partial_fix([nan], [[1.0, 0.0], [0.0]], 1, 0.0, -1.0) fails :not_square(1)
  expect partial_fix([nan], [[1.0, 0.0], [0.0, nan]], 1, 0.0, -1.0) fails :not_finite(1, 1)
  expect partial_fix([nan], [[1.0, 0.5], [0.4, 1.0]], 1, 0.0, -1.0) fails :not_symmetric(1, 0)
  expect partial_fix([nan], [[1.0, 1.0], [1.0, 1.0]], 0, 0.0, -1.0) fails :not_positive_definite
  expect partial_fix([nan, 0.0], two_counts, 2, 0.0, -1.0) fails :wrong_estimate_count
  expect partial_fix([0.0, 0.0, nan], two_counts, 0, 0.0, -1.0) fails :estimate_not_finite(2)
  expect partial_fix([0.0, 0.0, 0.0], two_counts, 0, 0.0, -1.0) fails :bad_ratio
  expect partial_fix([0.0, 0.0, 0.0], two_counts, 0, 1.0, -1.0) fails :bad_number_of_counts
}

test "a count that's too large fails the call only if it's fixed" {
  expect partial_fix([0.0, 1e19], diagonal([0.01, 0.01]), 2) fails :count_too_large(1)
  expect shown(partial_fix([0.0, 1e19], diagonal([0.01, each(1.0, 1e30)]), 2)) == "0 open"
  expect not partial_fix([0.0, 1e19], diagonal([0.01, 0.01]), 2, max_steps: 0).is_finished

  // The runner-up doesn't fit.
  expect shown(partial_fix([F64(Int.min_value())], [[0.01]], 1)) == "{Int.min_value()}"

  // The first count's miss pulls the second about 1e29 from its estimate.
  expect shown(partial_fix([0.125, 0.0], [[0.01, 1e28], [1e28, 1e60]], 2)) == "0 open"
}

test "an open count that's too large still adds to the distance, and a fixed one is named" {
  fix = partial_fix([0.25, 1e19], diagonal([1.0 / 64.0, 1.0]), 2)
  expect shown(fix) == "0 open" and shown_distance(fix) == "4/1"
  expect partial_fix([0.25, 1e19], diagonal([1.0 / 64.0, 1.0 / 64.0]), 2) fails problem
    and "{problem}" == "count 1 doesn't fit in 64 bits"
}

fn expect_as_model(survey: Survey, edit rng: random.Rng, gap: F64, drift: F64 = 0.0) {
  Survey { estimates, covariance, .. } = survey
  (size, ratio) = (rng.between(1, min(estimates.size, 4)), F64(rng.between(2, 5)) / 2.0)
  fix = partial_fix(estimates, covariance, size, ratio, gap, drift: drift)
  block = survey.counts_alone(size).covariance
  expect fix.is_finished and fix.counts == model.fixed_counts(block, estimates[..size], ratio, gap)
  expect fix.distance.map(rational) == model.closest(block, estimates[..size]).distance

  expected = model.corrected(covariance, estimates, fix.counts)
  expect rationals(fix.quantities) == expected.quantities
  expect fix.covariance.map(row => rationals(row)) == expected.covariance
}

test "patchy surveys agree with the model" (seed: u32, size: u8) {
  var rng = random.new(seed)
  expect_as_model(samples.patchy(edit rng, size % 6 + 1), edit rng, F64(rng.below(17)))
}

test "so do coarse surveys, which are full of ties" (seed: u32, size: u8) {
  var rng = random.new(seed)
  expect_as_model(samples.coarse(edit rng, size % 4 + 1), edit rng, F64(rng.below(3)) / 8.0)
}

test "so do drifted surveys" (seed: u32, size: u8) {
  var rng = random.new(seed)
  share = [2e-16, 1e-12, 1e-6][rng.below(3)]
  survey = samples.drifted(samples.patchy(edit rng, size % 4 + 2), edit rng, share)
  expect_as_model(survey, edit rng, F64(rng.below(17)), 4.0 * share)
}

test "with no gap, every count is fixed exactly when resolve accepts them" (seed: u32, size: u8) {
  var rng = random.new(seed)
  ratio = F64(rng.between(2, 6)) / 2.0
  for survey in [
    samples.patchy(edit rng, size % 9 + 1),
    samples.fine(edit rng, size % 9 + 1, 0.01),
  ] {
    fix = partial_fix(survey.estimates, survey.covariance, survey.estimates.size, ratio, 0.0)
    fixed = fix.counts.filter_map(count => count)
    expect wavecount.resolve(survey.estimates, survey.covariance, ratio).accepted_counts()
      == if fixed.size == fix.counts.size { some(fixed) } else { none }
  }
}

test "a bad fit shows in the distance, whether its count is fixed or open" {
  (estimates, table) = ([15.0 / 32.0], diagonal([1.0 / 1024.0]))
  (fixed, open) = (partial_fix(estimates, table, 1), partial_fix(estimates, table, 1, ratio: 3.0))
  expect shown(fixed) == "0" and shown_distance(fixed) == "225/1"
  expect shown(open) == "open" and shown_distance(open) == "225/1"
}

test "the distance takes in the open counts, and not the quantities" {
  fix = partial_fix([2.125, 4.5, 10.0], two_counts, 2)
  expect shown(fix) == "2 open; 39/4; 15/16" and shown_distance(fix) == "17/1"
}

test "an unfinished fix has no distance" {
  fix = partial_fix(tangled.estimates, tangled.covariance, 3, max_steps: 0)
  expect not fix.is_finished and fix.distance is none
}
