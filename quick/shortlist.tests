fn leaf(miss: F64, cost: F64) -> Leaf { Leaf { misses: [miss], cost: Cost { high: cost } } }

test "the radius is a margin past the second of two different vectors" {
  var found = Shortlist.new(10)
  found.offer(leaf(0.25, 1000.0))
  found.offer(leaf(0.25, 1000.0))
  expect found.radius.high == F64.infinity()

  found.offer(leaf(1.25, 4099.0))
  found.offer(leaf(2.25, 4101.0))
  found.offer(leaf(-0.75, 4096.0))
  expect found.radius == Cost { high: 4100.0 }
  expect found.leaves.map(held => held.cost.high) == [1000.0, 4096.0, 4099.0]
}

test "a rule brings the reach in to two margins past its cutoff, and leaves the radius alone" {
  (rule, cutoff) =
    each((Rule { ratio: 1.0, gap: 24.0 }, 64.0), (Rule { ratio: 3.2, gap: 24.0 }, 128.0))
  var found = Shortlist.new(3, rule)
  found.offer(leaf(0.25, 40.0))
  found.offer(leaf(1.25, 800.0))
  reach = cutoff * 1.125 * 1.125
  expect found.radius.high == 900.0 and found.reach.high == reach
  expect found.reaches(reach) and not found.reaches(reach + 1.0)

  // Once the runner-up is nearer than that, nothing beyond it matters.
  found.offer(leaf(2.25, 48.0))
  expect found.reach == found.radius and found.reaches(F64.infinity())
}

type Few = Int where 0 <= it <= 40

test "two merged shortlists hold all that's within the radius, and nothing else" (
  first: List<Few>,
  second: List<Few>,
) {
  var found = Shortlist.new(3), other = Shortlist.new(3)
  for n in first { found.offer(leaf(F64(n), F64(100 + n / 2))) }
  for n in second { other.offer(leaf(F64(n), F64(100 + n / 2))) }
  found.merge(other)

  all = Set.of(first + second).keys().sorted()
  if all.size < 2 { return }
  radius = F64(100 + all[1] / 2) * 1.125
  expect found.radius == Cost { high: radius }
  expect found.leaves.map(held => held.misses[0]).sorted_by(miss => miss)
    == all.filter(n => F64(100 + n / 2) <= radius).map(n => F64(n))
}

test "a crowd stays a crowd once it's been left behind, and when it's merged" {
  var crowd = Shortlist.new(10)
  for n in 0..19 {
    expect not crowd.is_crowded
    crowd.offer(leaf(F64(n), 1000.0))
  }

  for n in 19..21 { crowd.offer(leaf(F64(n), 1.0)) }
  expect crowd.leaves.size == 2 and crowd.is_crowded

  var found = Shortlist.new(10)
  found.merge(crowd)
  expect found.is_crowded
}
