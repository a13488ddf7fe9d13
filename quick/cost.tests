import random
import ../tests/model

test "a sum of squares, and a multiple of it, are right to 96 bits" (seed: u32) {
  var rng = random.new(seed)
  var cost = Cost {}, truth = model.whole(0)
  for _ in 0..20 {
    x = rng.normal().ldexp(rng.between(-20, 20))
    cost = cost.plus_square(x)
    truth = truth.plus(model.exactly(x).times(model.exactly(x)))
  }

  for factor in [1.0, 1.1] {
    multiple = cost.times(factor)
    found = model.exactly(multiple.high).plus(model.exactly(multiple.low))
    error = found.minus(truth.times(model.exactly(factor)))
    expect error.times(error).is_below(model.exactly(cost.high.ldexp(-96).powi(2)))
  }
}

expect Cost {}.plus_square(1e10).plus_square(0.5).minus(Cost {}.plus_square(1e10)) == 0.25
