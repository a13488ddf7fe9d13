fn int(n: i128) -> Integer { Integer.from_i128(n) }

expect small(int(1), int(2)) == 1 << 62 and small(int(-1), int(2)) == -(1 << 62)
expect small(int(1), int(3)) == 0x2aaa_aaaa_aaaa_aaaa
expect small(int(-1), int(3)) == -0x2aaa_aaaa_aaaa_aaab
expect shifted_quotient(int(100), int(3), -2) == int(8)

test "a product is rounded down" (whole: i32, fraction: u64, y: Small) {
  x = i128(whole) * one + fraction
  expect int(times(x, y)) == int(x).mul_int(y).shr(63)
}

test "the bounds hold at both ends of the slack" (
  whole: u8,
  fraction: u64,
  slack: u64,
  scale: Scale,
) {
  length = i128(whole) * one + fraction
  least = int(max(length - slack, 0)).mul_int(scale).pow(2)
  most = int(length + slack).mul_int(scale + 1).pow(2)
  expect int(least_cost(length, slack, scale)).shl(128).compare(least) <= 0
  expect int(most_cost(length, slack, scale)).shl(128).compare(most) >= 0
}
