fn int(n: i128) -> Integer { Integer.from_i128(n) }

expect small(int(1), int(2)) == 1 << 62 and small(int(-1), int(2)) == -(1 << 62)
expect small(int(1), int(3)) == 0x2aaa_aaaa_aaaa_aaaa
expect small(int(-1), int(3)) == -0x2aaa_aaaa_aaaa_aaab
expect shifted_quotient(int(100), int(3), -2) == int(8)

test "a product is rounded down" (whole: i32, fraction: u64, y: Small) {
  x = i128(whole) * one + fraction
  expect int(times(x, y)) == int(x).mul_int(y).shr(63)
}

test parts {
  5 * one + 1 => Parts { whole: 5, rest: 1 }
  5 * one - 1 => Parts { whole: 5, rest: -1 }
  -one / 2    => Parts { whole: 0, rest: Int.min_value() }
  one / 2     => Parts { whole: 1, rest: Int.min_value() }
}
