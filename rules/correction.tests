import random
import ../tests/fractions { rationals }
import ../tests/model
import ../tests/samples
import ../tests/surveys { Survey }
import ../tests/tables

fn some_counts(survey: Survey, edit rng: random.Rng) -> List<Int?> {
  List.filled_by(rng.between(1, survey.estimates.size), _ => {
    if rng.below(3) == 0 { none } else { some(rng.between(-2000, 2000)) }
  })
}

fn expect_as_model(survey: Survey, counts: [Int?]) {
  found = Correction.of(survey.estimates, survey.covariance, counts)
  expected = model.corrected(survey.covariance, survey.estimates, counts)
  expect rationals(found.quantities) == expected.quantities
  expect found.covariance.map(row => rationals(row)) == expected.covariance
}

test "a correction is exactly the model's" (seed: u32, size: u8) {
  var rng = random.new(seed)
  for survey in [
    samples.fine(edit rng, size % 6 + 1, 1e-6),
    samples.coarse(edit rng, size % 7 + 1),
  ] {
    expect_as_model(survey, some_counts(survey, edit rng))
  }
}

test "so it is if the table has drifted" (seed: u32, size: u8) {
  var rng = random.new(seed)
  share = [1e-16, 1e-12, 0.01][rng.below(3)]
  survey = samples.drifted(samples.fine(edit rng, size % 6 + 1, 0.5), edit rng, share)
  expect_as_model(survey, some_counts(survey, edit rng))
}

test "so it is at any scale, and with counts at the ends of an Int" (seed: u32, size: u8) {
  var rng = random.new(seed)
  var survey = samples.fine(edit rng, size % 3 + 2, 1.0)
  shifts = survey.estimates.map(_ => [0, 0, 40, -40, 400, -500][rng.below(6)])
  survey = survey.scaled(shifts)
  for edit x in survey.estimates { x = x.ldexp([0, 900, -1070][rng.below(3)]) }
  var counts = some_counts(survey, edit rng)
  counts[0] = [0, Int.min_value(), Int.max_value()][rng.below(3)]
  expect_as_model(survey, counts)
}

test "so it is with enough fixed counts for the primes to take it, and a tiny covariance" {
  var rng = random.new(each(1, 2, 3))
  var survey = samples.coarse(edit rng, 13)
  (survey.covariance[3][11], survey.covariance[11][3]) = (1e-280, each(1e-280, 0.0))
  for i in 0..13 { survey.covariance[i][i] += 1000.0 }
  expect_as_model(survey, [none] + List.filled_by(10, _ => some(rng.between(-2000, 2000))))
}

test "an open count's estimate and covariances make no difference at all" (seed: u32) {
  var rng = random.new(seed)
  survey = samples.fine(edit rng, 5, 0.1)
  var other = copy survey
  other.estimates[1] = 1e-300
  for i in 0..5 {
    if i != 1 {
      (other.covariance[i][1], other.covariance[1][i]) = (1e-200, 1e-200)
    }
  }

  counts: List<Int?> = [3, none, -8]
  expect Correction.of(other.estimates, other.covariance, counts)
    == Correction.of(survey.estimates, survey.covariance, counts)
}

test "one tiny covariance lengthens the fractions by only its own two rows" {
  var rows = tables.identity(20)
  (rows[3][7], rows[7][3]) = (1e-280, 1e-280)
  found = Correction.of(List.filled(20, 0.25), rows, List.filled(19, some(0)))
  expect found.quantities[0].denominator.magnitude.bit_length() < 2200
}
