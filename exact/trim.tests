import random { Rng }
import ../common/budget { Budget }
import ../numbers/factors { Factors }
import ../tests/samples
import ../tests/surveys { Survey }
import ../tests/tables
import ./route { Exact }

const plenty = 1_000_000_000

// Has tiny covariances in place of its zeros, which break its ties, and may have a weak count.
fn with_tiny_entries(take survey: Survey, edit rng: Rng) -> Survey {
  size = survey.estimates.size
  for i in 0..size {
    for j in 0..i {
      if survey.covariance[i][j] != 0.0 or rng.below(3) == 0 { continue }
      link = rng.normal().ldexp(-rng.between(100, 400))
      (survey.covariance[i][j], survey.covariance[j][i]) = (link, [link, 0.0][rng.below(2)])
    }
  }

  weak = rng.below(size)
  survey.covariance[weak][weak] += [0.0, 1e3, 1e8, 1e14][rng.below(4)]
  survey
}

fn expect_same_answers(trimmed: Exact, plain: Exact, estimates: [F64], edit rng: Rng) {
  var budget = Budget.new(plenty)
  expected = plain.search(estimates, edit budget)
  expect expected.is_finished and trimmed.search(estimates, edit budget) == expected

  (ratio, gap) = ([1.0, 1.5, 2.0][rng.below(3)], F64(rng.below(17)))
  contest = plain.contest(estimates, ratio, gap, edit budget)
  expect contest is not none and trimmed.contest(estimates, ratio, gap, edit budget) == contest
}

// Checks in whole numbers that T is between Q and (1 + t) Q.
fn expect_within_margin(trimmed: WholeTable, trim: Trim) {
  (short, long, cut) = (trimmed.entries, trim.whole.entries, trim.whole.places - trimmed.places)
  excess = List.filled_by(short.size, i => List.filled_by(short.size, j => {
    short[i][j].shl(cut).sub(long[i][j])
  }))

  room = List.filled_by(short.size, i => List.filled_by(short.size, j => {
    long[i][j].sub(excess[i][j].shl(trim.margin_bits))
  }))

  expect Factors.of(excess) is not none and Factors.of(room) is not none
}

test "trimming changes no answer, even where only what was cut breaks a tie" (seed: u32) {
  var rng = random.new(seed)
  survey = with_tiny_entries(samples.patchy(edit rng, few_rows + 1), edit rng)
  whole = table.read(survey.covariance)
  (short, trim) = Trim.of(whole) else return
  expect_within_margin(short, trim)
  plain = Exact.of_whole(survey.covariance, whole, none)
  expect_same_answers(Exact.of(survey.covariance), plain, survey.estimates, edit rng)
}

// A usual margin is so narrow that a walk's own bounds would nearly always cover it.
test "nor does the roughest trimming that a wide margin allows" (seed: u32, size: u8) {
  var rng = random.new(seed)
  survey =
    [samples.coarse(edit rng, size % 3 + 1), samples.patchy(edit rng, size % 6 + 1)][rng.below(2)]
  var whole = table.read(survey.covariance)
  for edit row in whole.entries { row = row.map(entry => entry.shl(100)) }
  whole.places += 100

  var cut = 100, margin_bits = 40
  loop {
    if shortened(whole.entries, cut, margin_bits) is some(entries) {
      trim = Trim { whole, margin_bits }
      short = WholeTable { entries, places: whole.places - cut }
      expect_within_margin(short, trim)
      plain = Exact.of_whole(survey.covariance, whole, none)
      trimmed = Exact.of_whole(survey.covariance, short, trim)
      return expect_same_answers(trimmed, plain, survey.estimates, edit rng)
    }

    cut -= 1
  }
}

test "a table with tiny entries is trimmed, or else refused, as its hidden variance calls for" {
  var rows = tables.identity(12)
  (rows[0][1], rows[1][0]) = (1e-300, 1e-300)
  (rows[10][11], rows[11][10]) = (1.0, 1.0)
  for bits in [0, 10, 30, 52] {
    rows[11][11] = 1.0 + (1.0).ldexp(-bits)
    (short, trim) = Trim.of(table.read(rows)) else panic("it's worth trimming")
    expect short.places < 60 + 3 * bits + 20
    expect_within_margin(short, trim)
  }

  rows[11][11] = each(1.0, 0.5, 0.0, -1.0)
  expect Trim.of(table.read(rows)) fails :not_positive_definite
}

test "a table that only a tiny entry makes invalid is refused" {
  // The last pair's hidden variance is 2^-52, less the square of this link over 2^-1000.
  var rows = tables.identity(12)
  (rows[10][11], rows[11][10], rows[11][11]) = (1.0, 1.0, 1.0 + F64.epsilon())
  link = (1.0).ldexp(-526)
  rows[0][0] = (1.0).ldexp(-1000)
  (rows[0][11], rows[11][0]) = (link, link)
  expect Exact.of(rows) fails :not_positive_definite

  (rows[0][11], rows[11][0]) = (link, link.nextafter(0.0))
  expect Exact.of(rows) succeeds
}
