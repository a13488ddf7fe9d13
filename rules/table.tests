test "a table becomes whole numbers over one power of two" {
  whole = read([[1.5, -0.125], [-0.125, 4.0]])
  expect whole.places == 3
  expect "{whole.entries}" == "[[12, -1], [-1, 32]]"
}

test "mirrored entries are both read as their mean" {
  whole = read([[1.5, -0.125], [0.25, 4.0]])
  expect whole.places == 4
  expect "{whole.entries}" == "[[24, 1], [1, 64]]"
  expect read([[1.0, 0.125], [-0.125, 1.0]]) == read([[1.0, 0.0], [0.0, 1.0]])
}

test "a malformed table is refused, with the place" {
  expect check_form([], 0.0) fails :empty
  expect check_form([[1.0, 0.0], [0.0]], 0.0) fails :not_square(1)
  expect check_form([[1.0, 0.0]], 0.0) fails :not_square(0)
  expect check_form([[1.0, F64.nan()], [0.0, 1.0]], 0.0) fails :not_finite(0, 1)
  expect check_form([[1.0, 0.0], [0.0, F64.infinity()]], 0.0) fails :not_finite(1, 1)
  expect check_form([[1.0, 0.3], [0.30000000000000004, 1.0]], 0.0) fails :not_symmetric(1, 0)
}

test "the sign of a zero doesn't break symmetry" {
  expect check_form([[1.0, 0.0], [-0.0, 1.0]], 0.0) succeeds
}
