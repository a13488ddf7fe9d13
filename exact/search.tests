import random
import ../numbers/factors { Factors }
import ../numbers/fraction
import ../rules/table
import ../tests/samples
import ../tests/surveys { Survey }
import ./fixed
import ./route { Exact }

// Searches the unreduced table with exact distances alone. It tries every count within the radius
// on both sides of each center, so it needs no order.
fn collect(factors: Factors, places: Size, prefix: Prefix, radius: Ranking, edit found: Ranking) {
  if prefix.level() == factors.size() {
    return found.offer(Entry { counts: prefix.counts, distance: prefix.distance(factors, places) })
  }

  center = prefix.center(factors, prefix.level())
  below = fixed.shifted_quotient(center.numerator, center.denominator, 0)
  for (first, stride) in [(0, -1), (1, 1)] {
    var offset = first
    loop {
      var longer = copy prefix
      longer.fix(factors, below.add_int(offset))
      if radius.rules_out(longer.distance(factors, places)) { break }
      collect(factors, places, longer, radius, edit found)
      offset += stride
    }
  }
}

fn expect_as_plain_search(survey: Survey) {
  whole = table.read(survey.covariance)
  exact = Exact.of_whole(survey.covariance, whole, none)
  space = exact.space(survey.estimates)
  search = run(space, [], Budget.new(100_000_000))
  expect search.is_finished

  places = fraction.binary_places(survey.estimates)
  numerators = survey.estimates.map(x => fraction.scaled(x, places))
  start = Prefix.new(numerators, fraction.power_of_two(places))
  factors = Factors.of(whole.entries) else panic("it's valid")
  var plain = Ranking.new()
  collect(factors, whole.places, start, search.ranking, edit plain)
  expect search.ranking.entries[..2] == plain.entries[..2]
  expect search.ranking.is_runner_up_tied() == plain.is_runner_up_tied()

  // Under a ceiling the best is the same, and so is a runner-up that's within it.
  short = run_for_best(space, [], Budget.new(100_000_000))
  expect short.is_finished and short.ranking.entries[0] == plain.entries[0]
  if short.reaches(plain.entries[1].distance) {
    expect short.ranking.entries[1] == plain.entries[1]
  }
}

test "bounds and reduction don't change the answer" (seed: u32, size: u8) {
  var rng = random.new(seed)
  expect_as_plain_search(samples.fine(edit rng, size % 9 + 1, 0.02))
  expect_as_plain_search(samples.coarse(edit rng, size % 9 + 1))
}

test "nor do variances that are far apart" (seed: u32, size: u8) {
  var rng = random.new(seed)
  var survey = samples.coarse(edit rng, size % 6 + 2)

  // The earlier counts get the smaller variances, or the plain search would never end.
  shrinks = survey.estimates.map(_ => [0, 0, 10, 18, 21, 40, 300][rng.below(7)]).sorted().reversed()
  survey = survey.scaled(shrinks.map(bits => -bits))

  // So that its radius stays small too, their estimates are close to whole numbers.
  for i, edit estimate in survey.estimates { estimate = estimate.ldexp(-shrinks[i]) }
  expect_as_plain_search(survey)
}
