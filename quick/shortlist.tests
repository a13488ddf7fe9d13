test "the radius is a margin past the second of two different vectors" {
  var found = Shortlist.new(10)
  found.offer(Leaf { misses: [0.25], cost: 1000 })
  found.offer(Leaf { misses: [0.25], cost: 1000 })
  expect found.radius == i128.max_value()

  found.offer(Leaf { misses: [1.25], cost: 4099 })
  found.offer(Leaf { misses: [2.25], cost: 4101 })
  found.offer(Leaf { misses: [-0.75], cost: 4096 })
  expect found.radius == 4100 and found.leaves.map(leaf => leaf.cost) == [1000, 4096, 4099]
}
