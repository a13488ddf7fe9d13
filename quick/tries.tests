type Offset = Int where 0 <= it <= 40

test "a node's tries are all of the counts that fit, with eight places after them" (
  most_offset: Offset,
  start: Offset,
) {
  var tries = List<Try>.filled(start + 24, 0)
  room = [(F64(most_offset) + 0.5).powi(2); 8]
  end = add_tries([0.25; 8], 1.0, room, 3, edit tries, start)
  expect end + 8 <= tries.size

  for lane in 0..8 {
    offsets = tries[start..end].filter(t => place_of(t) == 3 * 8 + lane).map(offset_of)
    expect offsets.sorted_by(x => x)
      == List.filled_by(2 * most_offset + 1, i => F64(i - most_offset))
  }
}
