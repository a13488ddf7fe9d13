import random
import ../tests/model
import ../tests/samples

test "a mean is exact, and takes no more places than it needs" (seed: u32) {
  var rng = random.new(seed)
  for _ in 0..10 {
    (a, b) = samples.two_floats(edit rng)
    (places, mean) = (binary_places(a, b), model.mean(a, b))
    expect (scaled(a, b, places), fraction.power_of_two(places)) == (mean.top, mean.bottom)
    expect scaled(a, b, places + 70) == mean.top.shl(70)
    expect rounded(a, b) == mean.top.divide_to_float(mean.bottom)
  }
}

test "a rounded mean and half of its rest add up to the mean" (seed: u32) {
  var rng = random.new(seed)
  for _ in 0..10 {
    (a, b) = samples.two_floats(edit rng)
    if not (a + b).is_finite() { continue }
    expect model.exactly(rounded(a, b)).plus(model.mean(rest(a, b), 0.0)) == model.mean(a, b)
  }
}

test "a mean may be finer than any float, and a sum may be larger" {
  expect binary_places(F64.from_bits(1), 0.0) == 1075
  expect scaled(F64.from_bits(1), 0.0, 1075) == Integer.from_int(1)
  expect rounded(F64.max_value(), F64.max_value()) == F64.max_value()
}
