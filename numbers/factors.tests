import ../rules/table

fn factor(rows: [List<F64>]) -> Factors? { Factors.of(table.read(rows).entries) }

test "the factors of a small table" {
  factors = factor([[4.0, 2.0, -2.0], [2.0, 10.0, 5.0], [-2.0, 5.0, 9.0]]) else panic("it's valid")
  expect "{factors.minors}" == "[1, 4, 36, 144]"
  expect "{factors.couplings}" == "[[], [2], [-2, 24]]"
}

test "a table that isn't positive definite has no factors" {
  expect factor([[0.0]]) is none
  expect factor([[-1.0, 0.0], [0.0, -1.0]]) is none
  expect factor([[1.0, 3.0], [3.0, 9.0]]) is none

  // Each pair of these counts is possible, but not all three.
  expect factor([[1.0, 0.9, -0.9], [0.9, 1.0, 0.9], [-0.9, 0.9, 1.0]]) is none
}

test "the last bit decides whether a table is positive definite" {
  // 1/3 rounds down, and so 3 * (1/3) - 1 is negative, though floats make it zero.
  third = 1.0 / 3.0
  expect factor([[3.0, 1.0], [1.0, third]]) is none
  expect factor([[3.0, 1.0], [1.0, third.nextafter(1.0)]]) is not none
}
