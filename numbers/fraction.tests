fn fraction(numerator: Int, denominator: Int) -> Fraction {
  Fraction { numerator: Integer.from_int(numerator), denominator: Integer.from_int(denominator) }
}

test "a float's value is the binary one, and not the decimal that it prints as" {
  expect Fraction.from_float(0.0) == fraction(0, 1)
  expect Fraction.from_float(-2.75) == fraction(-11, 4)
  expect Fraction.from_float(4096.0) == fraction(4096, 1)
  expect Fraction.from_float(0.1) == fraction(3_602_879_701_896_397, 1 << 55)
  expect Fraction.from_float(0.1).compare(fraction(1, 10)) == 1
}

test "the smallest and largest floats are exact" {
  expect Fraction.from_float(F64.from_bits(1)).denominator == power_of_two(1074)
  expect Fraction.from_float(F64.max_value()).numerator == power_of_two(1024).sub(power_of_two(971))
}

test "a float comes back unchanged" (bits: u64) {
  x = F64.from_bits(bits)
  if x.is_finite() { expect Fraction.from_float(x).to_float() == x }
}

test "a rough size is close, whatever the lengths of the two numbers" (
  top: Int,
  bottom: u32,
  shifts: [u8; 2],
) {
  x = Fraction {
    numerator: Integer.from_int(top).shl(shifts[0]),
    denominator: Integer.from_int(Int(bottom) + 1).shl(shifts[1]),
  }

  expect (rough_size(x) - x.to_float().abs()).abs() <= x.to_float().abs() * 1e-15
}

test "zeros at the end of both numerators don't change an order" (
  tops: [i8; 2],
  bottoms: [u8; 2],
  shifts: [u8; 2],
) {
  (a, b) = (fraction(tops[0], Int(bottoms[0]) + 1), fraction(tops[1], Int(bottoms[1]) + 1))
  (long_a, long_b) = (shifted(a, 64 + Int(shifts[0])), shifted(b, 64 + Int(shifts[1])))
  expect long_a.compare(long_b) == difference(long_a, long_b).numerator.sign()
  expect long_a.compare(shifted(b, 64 + Int(shifts[0]))) == a.compare(b)
}

test "a fraction beyond the largest float is infinite" {
  huge = Fraction { numerator: power_of_two(1024), denominator: power_of_two(0) }
  expect huge.to_float() == F64.infinity()
}

expect fraction(7, 3).split_at_nearest() == (Integer.from_int(2), fraction(1, 3))
expect fraction(-7, 3).split_at_nearest() == (Integer.from_int(-2), fraction(-1, 3))
expect fraction(5, 2).split_at_nearest() == (Integer.from_int(3), fraction(-1, 2))

expect Fraction.from_binary(3, 2) == fraction(12, 1)
  and Fraction.from_binary(3, -2) == fraction(3, 4)

expect binary_places([8.0, 0.375, 0.5]) == 3
