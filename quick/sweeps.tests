import random
import ../tests/samples
import ../tests/sky

fn expect_reduced(seed: Int, size: Size) {
  var rng = random.new(seed)
  table = Grid.of(samples.fine(edit rng, size, [1.0, 1e-3, 1e-6][rng.below(3)]).covariance)
  change = reduce(table) else panic("floats are enough")
  factors = change.reduced_table(table).0.factor() else panic("it's valid")
  expect factors.columns.largest() < 0.501
  for i in 1..size {
    (link, before) = (factors.columns.at(i - 1, i), factors.variances[i - 1])
    expect factors.variances[i] + link * link * before > (swap_factor - 0.001) * before
  }
}

test "a reduction leaves small couplings, and no swap worth making" (seed: u32, count: u8) {
  expect_reduced(seed, count % 24 + 1)
}

test "so do those whose rows would soon outgrow floats" {
  expect_reduced(65_292, 22)
  expect_reduced(613_012_392, 12)
}

test "deep insertions shorten a long search" {
  table = Grid.of(sky.survey(1, 40, 0.15).covariance)
  var sweeper = Sweeper.new(table) else panic("it's valid")
  sweeper.sweep_until_done()
  radius = forecast.usual_radius(sweeper.variances)
  before = forecast.nodes(sweeper.variances, radius)

  change = reduce(table) else panic("floats are enough")
  factors = change.reduced_table(table).0.factor() else panic("it's valid")
  expect forecast.nodes(factors.variances, radius) < before / 2.0
}

test "independent counts that were mixed up are separated again" {
  // These are x + 3y and 2x + 7y, where x has a variance of 2 and y of 5.
  table = Grid.of([[47.0, 109.0], [109.0, 253.0]])
  expect reduce(table)?.reduced_table(table).0 == Grid.of([[2.0, 0.0], [0.0, 5.0]])
}

test "a table that floats can't factor isn't reduced" {
  expect reduce(Grid.of([[1.0, 1.0], [1.0, 1.0]])) is none
  expect reduce(Grid.of([[1e-300, 1e300], [1e300, 1e300]])) is none
}

test wrapped {
  5.0                => 5
  -5.0               => -5
  F64((1 << 40) - 3) => -3
}
