import ./grid { Grid }

test "a dive turns at the level where that costs least" {
  rows: List<List<F64>> = [[1.0, 0.0, 0.0], [0.0, 1.0, 0.25], [0.0, 0.25, 1.0625]]
  var found = Shortlist.new(9)
  offer_two(Tree.of(Grid.of(rows).factor() else panic("it's valid")), [7.0, 0.375, 0.0], edit found)
  expect found.leaves[0].misses == [0.0, 0.375, -0.09375]
  expect found.leaves[1].misses == [0.0, -0.625, 0.15625]
  expect found.leaves[1].cost.high == 0.625 * 0.625 + 0.15625 * 0.15625
}
