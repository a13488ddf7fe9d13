// Lists the counts that a pack's nodes have room for.
//
// Whether a count fits is as good as random, so that's seldom a branch. Eight tries are always
// written, and those that fit are kept by moving the end of the list past them.

import ./grid { Lanes }
import ./tree { miss_at }

// The low half is the node's place in its frame, and the high half is the count's offset.
pub type Try = i32

pub inline fn place_of(attempt: Try) -> Int { attempt & 0xffff }

pub inline fn offset_of(attempt: Try) -> F64 { F64(attempt >> 16) }

// Row i lists the bits that are set in i.
const set_bits: List<[u8; 8]> = List.filled_by(256, mask => {
  var places = [u8(0); 8], count = 0
  for bit in 0..8 {
    if mask & (1 << bit) == 0 { continue }
    places[count] = u8(bit)
    count += 1
  }

  places
})

// Writes the tries that a pack has room for from `start` on, and returns where they end.
pub inline fn add_tries(
  centers: Lanes,
  scale: F64,
  room: Lanes,
  pack: Size,
  edit tries: List<Try>,
  start: Size,
) -> Size {
  var end = start, offset = 0
  loop {
    // A round tries a count on each side, so that few packs take a second, which is mispredicted.
    // Tries are read eight at a time too, so the list has to go on for that many past the last.
    if end + 16 + 8 > tries.size { tries.grow_by(tries.size, 0) }
    edit free = tries[end..end + 16]
    near = write_tries(fitting(centers, -offset, scale, room), -offset, pack, edit free[..8])
    offset += 1
    far = write_tries(
      fitting(centers, offset, scale, room),
      offset,
      pack,
      edit free[near..near + 8],
    )
    end += near + far
    if fitting(centers, -offset, scale, room) == 0 { return end }
  }
}

// Returns a bit for each lane that has room for the count at an offset.
inline fn fitting(centers: Lanes, offset: Int, scale: F64, room: Lanes) -> u8 {
  var mask: u8 = 0
  for k in 0..8 {
    scaled_miss = miss_at(centers[k], F64(offset)) * scale
    mask |= if scaled_miss * scaled_miss <= room[k] { u8(1) << k } else { 0 }
  }

  mask
}

inline fn write_tries(lanes: u8, offset: Int, pack: Size, edit tries: [Try]) -> Size {
  require tries.size == 8

  common = i32((offset << 16) + 8 * pack)
  for k in 0..8 { tries[k] = common | i32(set_bits[Int(lanes)][k]) }
  lanes.count_ones()
}
