fn admits(best: F64, ratio: F64, gap: F64, distance: F64) -> Bool {
  Cutoff.new(Fraction.from_float(best), ratio, gap).admits(Fraction.from_float(distance))
}

test admits {
  2.0, 1.0, 0.0, 2.0                 => true
  2.0, 1.0, 0.0, 2.0000000000000004  => false
  2.0, 3.0, 1.0, 5.999999999999999   => true
  2.0, 3.0, 1.0, 6.0                 => false
  2.0, 3.0, 15.0, 16.999999999999996 => true
  2.0, 3.0, 15.0, 17.0               => false
  0.0, 1e300, 0.0, 1e-300            => false
  1e300, 1e300, 0.0, 1e308           => true
}

test "the cutoff is exact where floats would round it" {
  expect 1.0 + 0.1 == 1.1 and not admits(1.0, 1.0, 0.1, 1.1)
  expect 1.0 + 0.2 == 1.2 and admits(1.0, 1.0, 0.2, 1.2)
  expect 0.7 * 3.0 == 2.0999999999999996 and admits(0.7, 3.0, 0.0, 2.0999999999999996)
}
