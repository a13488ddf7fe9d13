// Makes a walk's packs from its tries, with one try in each lane.

import ./cost { Cost }
import ./grid { Lanes }
import ./tree { miss_at, moved }
import ./tries { Try, offset_of, place_of }

// Up to eight tries whose nodes are in two neighboring packs, on their way to being a pack.
pub data Batch {
  // Which of those 16 nodes goes to each lane. A lane with a larger place is spare.
  places: [Int; 8] = [0; 8],
  // Until the costs are added, these are the offsets.
  misses: Lanes = [0.0; 8],
  highs: Lanes = [0.0; 8],
  lows: Lanes = [0.0; 8],
  // How much of the reach each lane has left. It's negative for one that's spare or pruned.
  room: Lanes = [0.0; 8],
  // Where the two packs start in their frame. The list is this long to keep vectors aligned.
  sources: [Size; 8] = [0; 8],
}

// Takes as many as it can of the first `count` tries, and returns how many that is. The packs
// that they draw on are each `length` vectors long.
pub inline fn Batch.take_tries(
  edit self,
  waiting: [Try],
  count: Size,
  length: Size,
  frame_size: Size,
) -> Size {
  require waiting.size == 8

  first = place_of(waiting[0]) / 8
  var places = [0; 8], offsets = [0.0; 8], mask: u8 = 0
  for k in 0..8 { places[k] = place_of(waiting[k]) - 8 * first }
  for k in 0..8 {
    places[k] = if k < count { places[k] } else { 16 }
  }

  for k in 0..8 { offsets[k] = offset_of(waiting[k]) }
  for k in 0..8 {
    mask |= if places[k] < 16 { u8(1) << k } else { 0 }
  }

  (@places, @misses) = (places, offsets)
  @sources[0] = first * length
  @sources[1] = min(first * length + length, frame_size - length)
  mask.count_ones()
}

pub inline fn Batch.add_costs(edit self, frame: [Lanes], scale: F64, reach: Cost) {
  (first, second) = (frame[@sources[0]..@sources[0] + 3], frame[@sources[1]..@sources[1] + 3])
  (places, offsets) = (@places, @misses)
  var highs = pick(places, first[0], second[0]), lows = pick(places, first[1], second[1])
  var misses = pick(places, first[2], second[2]), room = [0.0; 8]
  for k in 0..8 {
    misses[k] = miss_at(misses[k], offsets[k])
    cost = Cost { high: highs[k], low: lows[k] }.plus_square(misses[k] * scale)
    (highs[k], lows[k], room[k]) = (cost.high, cost.low, reach.minus(cost))
  }

  for k in 0..8 {
    room[k] = if places[k] < 16 { room[k] } else { -1.0 }
  }

  (@misses, @highs, @lows, @room) = (misses, highs, lows, room)
}

// Prunes the nodes of all parts but one. A node's cost is the same in every walk, and so draws the
// same lot.
pub fn Batch.keep_only(edit self, part: Size, part_count: Size) {
  for k, cost in @highs {
    lot = (cost.bits() *% 0x9e37_79b9_7f4a_7c15) >> 32
    if Int(lot) % part_count != part { @room[k] = -1.0 }
  }
}

// Moves the later centers by each batch's misses, and prunes the lanes that have no room for what
// those must still cost. This is the innermost loop.
pub simd fn make_packs(
  edit batches: [Batch],
  frame: [Lanes],
  couplings: [F64],
  weights: [F64],
  edit packs: [Lanes],
) {
  require weights.size == couplings.size

  count = couplings.size
  for i, edit batch in batches {
    (places, misses) = (batch.places, batch.misses)
    first = frame[batch.sources[0] + 3..][..count]
    second = frame[batch.sources[1] + 3..][..count]
    edit pack = packs[i * (count + 2)..][..count + 2]
    pack[0] = batch.highs
    pack[1] = batch.lows

    // Two sums take turns, since each addition has to wait for the one before.
    var ahead = [0.0; 8], other = [0.0; 8]
    for at, coupling in couplings {
      var centers = pick(places, first[at], second[at])
      for k in 0..8 { centers[k] = moved(centers[k], coupling, misses[k]) }
      pack[at + 2] = centers
      weight = weights[at]
      for k in 0..8 {
        ahead[k] = (centers[k] * weight).mul_add(centers[k], ahead[k])
      }

      (ahead, other) = (other, ahead)
    }

    var room = batch.room
    for k in 0..8 {
      room[k] = if ahead[k] + other[k] <= room[k] { room[k] } else { -1.0 }
    }

    batch.room = room
  }
}

inline fn pick(places: [Int; 8], first: Lanes, second: Lanes) -> Lanes {
  var lanes = [0.0; 8], others = [0.0; 8]
  for k in 0..8 { lanes[k] = first[places[k] & 7] }
  for k in 0..8 { others[k] = second[places[k] & 7] }
  for k in 0..8 {
    lanes[k] = if places[k] < 8 { lanes[k] } else { others[k] }
  }

  lanes
}
