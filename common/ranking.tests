type Few = Int where 0 <= it <= 3

fn entry(count: Int, halves: Int) -> Entry {
  Entry { counts: [Integer.from_int(count)], distance: Fraction.from_float(F64(halves) / 2.0) }
}

test "a ranking is the first three by distance, and then in dictionary order" (halves: List<Few>) {
  // The counts are different, and come in no order.
  offers = List.filled_by(halves.size, i => (Int(halves[i]), if i % 2 == 0 { i } else { -i }))
  var ranking = Ranking.new()
  for (distance, count) in offers { ranking.offer(entry(count, distance)) }
  expect ranking.entries
    == offers.sorted().first_items(3).map(((distance, count)) => entry(count, distance))
}
