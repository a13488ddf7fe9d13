test "only a pair of inverses makes a basis" {
  expect Basis.checked([[1, 3], [2, 7]], [[7, -2], [-3, 1]]) is not none
  expect Basis.checked([[1, 3], [2, 7]], [[7, -3], [-2, 1]]) is none
  expect Basis.checked([[2, 0], [0, 1]], [[1, 0], [0, 1]]) is none
  expect Basis.checked([[1, 1], [0, 1]], [[1, 0], [0, 1]]) is none
}
