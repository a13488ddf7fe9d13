import ./tests/tables { diagonal }

test "de Jonge and Tiberius's example has its published answer" {
  found =
    resolve([5.45, 3.1, 2.97], [[6.29, 5.978, 0.544], [5.978, 6.292, 2.34], [0.544, 2.34, 6.288]])
  expect found.best.counts == [5, 3, 4] and found.runner_up.counts == [6, 4, 4]
  expect found.best.distance.to_float().to_fixed(3) == "0.218"
  expect found.runner_up.distance.to_float().to_fixed(3) == "0.307"
  expect found.verdict == :too_close and found.accepted_counts() is none
}

test "a runner-up that's worse by exactly the ratio is worse enough" {
  expect resolve([0.25], [[0.1]], ratio: 9.0).accepted_counts() == [0]
  expect resolve([0.25], [[0.1]], ratio: 9.000000000000002).verdict == :too_close
}

test "a tie is reported, even at a ratio of 1" {
  found = resolve([-2.5], [[0.1]], ratio: 1.0)
  expect found.verdict == :tie and found.accepted_counts() is none
  expect found.best.counts == [-3] and found.runner_up.counts == [-2]
}

test "of a thousand tied vectors, the first two in dictionary order are returned" {
  found = resolve(List.filled(10, 0.5), diagonal(List.filled(10, 0.1)))
  expect found.verdict == :tie and found.is_runner_up_tied
  expect found.best.counts == List.filled(10, 0)
  expect found.runner_up.counts == List.filled(9, 0) + [1]
}

test "whole estimates are accepted, and their runner-up is tied" {
  found = resolve([7.0, -3.0], diagonal([1.0, 2.0]), ratio: 1e300)
  expect found.accepted_counts() == [7, -3] and found.best.distance.to_float() == 0.0
  expect found.runner_up.counts == [7, -4] and found.is_runner_up_tied
}

test "a difference that floats would lose picks the winner" {
  for nudge in [1e-300, -1e-300] {
    found = resolve([0.5, nudge], [[1.0, 0.25], [0.25, 1.0]], ratio: 1.0)
    expect found.best.distance.to_float() == found.runner_up.distance.to_float()
    expect found.accepted_counts() == [if nudge > 0.0 { 0 } else { 1 }, 0]
  }
}

test "so does a tiny coupling, beside huge variances" {
  for link in [1e-250, -1e-250] {
    found = resolve([0.5, 0.25], [[1e90, link], [link, 1e90]], ratio: 1.0)
    expect found.accepted_counts() == [if link > 0.0 { 0 } else { 1 }, 0]
  }
}

test "counts that move almost as one are resolved" {
  // Without reduction, the first level would have millions of counts to try.
  found = resolve([0.3, 5.25], [[1e15, 1e15], [1e15, 1e15 + 1.0]])
  expect found.best.counts == [0, 5] and found.runner_up.counts == [1, 6]
}

test "a prepared table serves several sets of estimates" {
  covariance = Covariance.new(diagonal([0.01, 0.01]))
  expect covariance.resolve([1.1, 2.0]).accepted_counts() == [1, 2]
  expect covariance.resolve([-4.1, 0.9]).accepted_counts() == [-4, 1]
}

test "bad input is refused" {
  expect resolve([], []) fails :empty
  expect resolve([0.0, 0.0], [[1.0, 0.5], [0.4, 1.0]]) fails :not_symmetric(1, 0)
  expect resolve([0.0, 0.0], [[1.0, 1.0], [1.0, 1.0]]) fails :not_positive_definite
  expect resolve([0.0, 0.0], [[1.0]]) fails :wrong_estimate_count
  expect resolve([0.0, F64.nan()], diagonal([1.0, 1.0])) fails :estimate_not_finite(1)
  expect resolve([0.0], [[1.0]], ratio: each(0.99, F64.nan(), F64.infinity())) fails :bad_ratio
}

test "a table's problem is put in words" {
  expect resolve([0.0, 0.0], [[1.0, 2.0], [2.0, 1.0]]) fails invalid
    and "{invalid}" == "the covariance table isn't positive definite"
  expect resolve([0.0, 0.0], [[1.0, 0.5], [0.25, 1.0]]) fails uneven
    and "{uneven}" == "covariance[1][0] differs from covariance[0][1]"
}

test "a table's problem is reported before the estimates'" {
  expect resolve([F64.nan()], [[1.0, 0.5], [0.4, 1.0]], ratio: 0.0) fails :not_symmetric(1, 0)
  expect resolve([F64.nan()], [[1.0, 1.0], [1.0, 1.0]], ratio: 0.0) fails :not_positive_definite
}

test "counts go as far as an Int does" {
  expect resolve([9e18], [[1.0]]).runner_up.counts == [8_999_999_999_999_999_999]
  expect resolve([0.0, 1e19], diagonal([1.0, 1.0])) fails :count_too_large(1)
  expect resolve([F64(Int.min_value())], [[1.0]]) fails :count_too_large(0)
}

test "a count that's pinned far from a whole number doesn't drown out the others" {
  found = resolve([0.2, 0.3, 7.4], diagonal([1e300, 1e-300, 1.0]), max_steps: 100_000)
  expect found.best.counts == [0, 0, 7] and found.runner_up.counts == [1, 0, 7]
  expect found.verdict == :too_close
}

test "a tie at a pinned count is found" {
  found = resolve([0.2, 0.5], diagonal([1.0, 1e-300]))
  expect found.verdict == :tie and found.best.counts == [0, 0] and found.runner_up.counts == [0, 1]
}
