fn leaf(miss: F64, cost: F64) -> Leaf { Leaf { misses: [miss], cost: Cost { high: cost } } }

test "the radius is a margin past the second of two different vectors" {
  var found = Shortlist.new(10)
  found.offer(leaf(0.25, 1000.0))
  found.offer(leaf(0.25, 1000.0))
  expect found.radius.high == F64.infinity()

  found.offer(leaf(1.25, 4099.0))
  found.offer(leaf(2.25, 4101.0))
  found.offer(leaf(-0.75, 4096.0))
  expect found.radius == Cost { high: 4100.0 }
  expect found.leaves.map(held => held.cost.high) == [1000.0, 4096.0, 4099.0]
}
