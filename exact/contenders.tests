import random
import ../common/ranking { Entry }
import ../numbers/factors { Factors }
import ../numbers/fraction
import ../rules/table
import ../tests/samples
import ../tests/surveys { Survey }
import ./fixed
import ./route { Exact }

fn contest_of(survey: Survey, ratio: F64, gap: F64) -> Contest {
  var budget = Budget.new(1_000_000)
  Exact.of(survey.covariance).contest(survey.estimates, ratio, gap, edit budget)
    else panic("it finishes")
}

// Enters every contender, from the unreduced table and exact distances alone.
fn enter_all(factors: Factors, places: Size, prefix: Prefix, edit contest: Contest) {
  if prefix.level() == factors.size() { return contest.enter(prefix.counts) }

  center = prefix.center(factors, prefix.level())
  below = fixed.shifted_quotient(center.numerator, center.denominator, 0)
  for (first, stride) in [(0, -1), (1, 1)] {
    var offset = first
    loop {
      var longer = copy prefix
      longer.fix(factors, below.add_int(offset))
      if not contest.cutoff.admits(longer.distance(factors, places)) { break }
      enter_all(factors, places, longer, edit contest)
      offset += stride
    }
  }
}

fn expect_as_plain_search(survey: Survey, ratio: F64, gap: F64) {
  var budget = Budget.new(100_000_000)
  best = Exact.of(survey.covariance).search(survey.estimates, edit budget).best
  var plain = Contest.new(
    Entry { counts: best.counts.map(Integer.from_int), distance: best.distance },
    ratio,
    gap,
  )

  whole = table.read(survey.covariance)
  places = fraction.binary_places(survey.estimates)
  numerators = survey.estimates.map(x => fraction.scaled(x, places))
  start = Prefix.new(numerators, fraction.power_of_two(places))
  enter_all(Factors.of(whole.entries) else panic("it's valid"), whole.places, start, edit plain)
  expect contest_of(survey, ratio, gap) == plain
}

test "bounds, reduction and skipping don't change which counts are open" (seed: u32, size: u8) {
  var rng = random.new(seed)
  survey = samples.patchy(edit rng, size % 8 + 1)
  expect_as_plain_search(survey, [1.0, 1.5, 2.0][rng.below(3)], F64(rng.below(17)))
}

test "nor does a far vector that was seen before the search began" (seed: u32, size: u8) {
  var rng = random.new(seed)
  survey = samples.patchy(edit rng, size % 8 + 1)
  seen = [survey.estimates.map(_ => Integer.from_int(1000))]
  var budget = Budget.new(1_000_000)
  expect Exact.of(survey.covariance).contest(survey.estimates, 1.0, 15.0, edit budget, seen)
    == contest_of(survey, 1.0, 15.0)
}

test "nor do variances that are far apart" (seed: u32, size: u8) {
  var rng = random.new(seed)
  survey = samples.patchy(edit rng, size % 6 + 2)

  // The earlier counts are pinned, at whole numbers or halfway between them.
  shifts = survey.estimates.map(_ => [0, 0, 0, -21, -40, -300][rng.below(6)]).sorted()
  var pinned = copy survey
  for i, shift in shifts {
    if shift == 0 { continue }
    for j in 0..shifts.size {
      (pinned.covariance[i][j], pinned.covariance[j][i]) = (0.0, 0.0)
    }

    pinned.covariance[i][i] = (1.0).ldexp(2 * shift)
    pinned.estimates[i] = F64(rng.between(-4, 4)) / 2.0
  }

  expect_as_plain_search(pinned, 1.0, F64(rng.below(17)))
}

test "a count that's searched exactly is open up to the very cutoff" {
  // Its two smallest distances are 1 and 49, and the second count is far less certain.
  survey = Survey { estimates: [2.125, 0.0], covariance: [[1.0 / 64.0, 0.0], [0.0, 1e30]] }
  expect contest_of(survey, 49.0, 48.0).is_open == [false, true]
  expect contest_of(survey, 49.00000000000001, 48.0).is_open == [true, true]
  expect contest_of(survey, 49.0, 48.00000000000001).is_open == [true, true]
}

test "so is one in the tail, where its bounds can't tell" {
  survey = Survey { estimates: [2.125, 0.0], covariance: [[1.0 / 64.0, 0.0], [0.0, 1.0]] }
  expect contest_of(survey, 49.0, 48.0).is_open == [false, true]
  expect contest_of(survey, 49.00000000000001, 48.0).is_open == [true, true]
  expect contest_of(survey, 49.0, 48.00000000000001).is_open == [true, true]
}
