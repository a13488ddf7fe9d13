// What becomes of a table that has drifted out of symmetry.

import wavecount { Covariance, Fraction, PartialFix, Resolution, partial_fix, resolve }
import ./model { Rational }

fn in_64ths(rows: [List<F64>]) -> List<List<F64>> { rows.map(row => row.map(x => x / 64.0)) }

fn rational(x: Fraction) -> Rational { model.rational(x.numerator, x.denominator) }

fn shown(xs: [Fraction]) -> Text { xs.map(rational).map(x => "{x.top}/{x.bottom}").join(" ") }

fn shown_resolution(found: Resolution) -> Text {
  candidates = [found.best, found.runner_up].map(one => "{one.counts} at {shown([one.distance])}")
  "{found.verdict.name}: {candidates[0]}, {candidates[1]}"
}

fn shown_correction(fix: PartialFix) -> Text {
  expect fix.is_finished
  ([fix.quantities] + fix.covariance).map(row => shown(row)).join("; ")
}

test "entries that differ by exactly the drift agree" {
  (estimates, table) = ([2.25, 3.875], in_64ths([[4.0, 1.0], [3.0, 4.0]]))
  expect shown_resolution(resolve(estimates, table, drift: 0.5))
    == "accepted: [2, 4] at 7/3, [3, 4] at 31/3"
  expect resolve(estimates, table, drift: (0.5).nextafter(0.0)) fails :not_symmetric(1, 0)
  expect resolve(estimates, table) fails :not_symmetric(1, 0)
}

test "a count's covariance with a quantity may drift" {
  var table = in_64ths([[1.0, 0.0, 2.0], [0.0, 1.0, 2.0], [2.0, 2.0, 64.0]])
  table[0][2] += (1.0).ldexp(-40)
  table[2][0] -= (1.0).ldexp(-40)
  fix = partial_fix([2.125, 4.25, 10.0], table, 2, drift: 1e-9)
  expect fix.counts == [2, 4] and shown_correction(fix) == "37/4; 7/8"
  expect partial_fix([2.125, 4.25, 10.0], table, 2, drift: 1e-11) fails :not_symmetric(2, 0)
}

test "the quantities' covariance is a mean, whether or not a count is fixed" {
  table = in_64ths([[1.0, 1.0, 0.0], [1.0, 128.0, 16.0], [0.0, 48.0, 128.0]])
  fix = partial_fix([3.0625, -1.5, 7.0], table, 1, drift: 0.25)
  expect fix.counts == [3] and shown_correction(fix) == "-25/16 7/1; 127/64 1/2; 1/2 2/1"
  open = partial_fix([3.0625, -1.5, 7.0], table, 1, gap: 100.0, drift: 0.25)
  expect open.counts == [none] and shown_correction(open) == "-3/2 7/1; 2/1 1/2; 1/2 2/1"
}

test "it's the means that have to be positive definite, and not either half" {
  expect resolve([0.25, 0.0], [[1.0, 0.5], [1.5, 1.0]], drift: 2.0) fails :not_positive_definite
  expect shown_resolution(resolve([0.25, 0.0], [[1.0, 0.0], [1.5, 1.0]], drift: 2.0))
    == "accepted: [0, 0] at 1/7, [1, 1] at 1/1"
}

test "a prepared table is given its drift once" {
  covariance = Covariance.new([[1.0, 0.125], [-0.125, 1.0]], drift: 0.25)
  expect shown_resolution(covariance.resolve([0.5, 0.0])) == "tie: [0, 0] at 1/4, [1, 0] at 1/4"
  expect shown_resolution(covariance.resolve([0.125, 3.0]))
    == "accepted: [0, 3] at 1/64, [1, 3] at 49/64"
}

test "beside a variance of 0, only equal entries agree" {
  expect resolve([0.0, 0.0], [[0.0, 1.0], [2.0, 4.0]], drift: 1e300) fails :not_symmetric(1, 0)
  expect resolve([0.0, 0.0], [[0.0, 1.0], [1.0, 4.0]], drift: 1e300) fails :not_positive_definite
}

test "a bad drift is reported before any other problem" {
  drift = each(-1.0, F64.infinity(), F64.nan())
  tables: List<List<List<F64>>> = [[], [[1.0]], [[F64.nan()]], [[1.0, 0.0]]]
  for table in tables {
    expect resolve([0.0], table, drift: drift) fails :bad_drift
    expect partial_fix([0.0], table, 1, drift: drift) fails :bad_drift
    expect Covariance.new(table, drift) fails :bad_drift
  }
}
