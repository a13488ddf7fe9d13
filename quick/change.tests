import random
import ../tests/model

test "any steps that stay small make a change that can be undone" (seed: u32, count: u8) {
  var rng = random.new(seed)
  size = count % 40 + 2
  original = List.filled_by(size, _ => F64(rng.between(-9, 9)))
  var steps = Steps.new(size), reduced = copy original
  for _ in 0..6 {
    (level, multiple) = (rng.between(1, size - 1), rng.between(-2, 2))
    other = rng.below(level)
    steps.subtract(level, other, i32(multiple))
    reduced[level] -= F64(multiple) * reduced[other]

    steps.subtract_and_swap(level, i32(multiple))
    reduced[level] -= F64(multiple) * reduced[level - 1]
    reduced.swap(level - 1, level)
  }

  change = steps.checked() else panic("it's small")
  expect change.to_reduced(original) == reduced
  expect change.to_original(reduced) == original
}

test "a change may wrap on the way, but not at the end" {
  var steps = Steps.new(3)
  steps.subtract(1, 0, 1 << 16)
  steps.subtract(2, 1, 1 << 16)
  expect steps.checked() is none

  steps.subtract(2, 1, -(1 << 16))
  change = steps.checked() else panic("it's small again")
  expect change.to_reduced([1.0, 0.0, 0.0]) == [1.0, -65536.0, 0.0]
  expect change.most_weight == 65537.0 and change.most_terms == 2.0
}

test "nor may its inverse" {
  var steps = Steps.new(3)
  steps.subtract(2, 1, 1 << 16)
  steps.subtract(1, 0, 1 << 16)
  expect steps.checked() is none
}

test "numbers that floats couldn't add up exactly are turned down" {
  var steps = Steps.new(2)
  expect steps.checked()?.to_original([F64(1 << 22), 0.0]) is none
  expect steps.checked()?.to_original([F64(1 << 21), -F64(1 << 21)]) is none
  steps.subtract(1, 0, max_row_weight)
  expect steps.checked() is none
}

test "the reduced table is within its error, where nearly all of it cancels" (seed: u32) {
  var rng = random.new(seed)
  (big, multiple) = (1.0 + rng.float(), rng.between(2, 1000))
  between = big * F64(multiple)
  rows: List<List<F64>> = [[big, between], [between, between * F64(multiple) + 1e-6]]
  var steps = Steps.new(2)
  steps.subtract(1, 0, i32(multiple))
  (reduced, error) = (steps.checked() else panic("it's small")).reduced_table(Grid.of(rows))

  times = model.whole(multiple)
  coupling = model.exactly(between).minus(model.exactly(big).times(times))
  variance = model.exactly(rows[1][1]).minus(model.exactly(between).plus(coupling).times(times))
  for (found, truth) in [(reduced.at(0, 1), coupling), (reduced.at(1, 1), variance)] {
    miss = model.exactly(found).minus(truth)
    expect miss.times(miss).is_below(model.exactly(error * error))
  }

  expect error < 1e-9
}
