// The inner loop of the quick search: a walk outward from the centers, eight counts at a time.
//
// A *node* is a choice of counts for the levels before its own, and a *pack* is eight nodes, one in
// each lane of its vectors. Those are the two words of the nodes' costs, and then their centers for
// each level that's left. A *try* is a node with one more count. The walk takes a level's tries in
// order, and makes a pack of the next level from each eight, so pruning seldom needs a branch.

import hint
import ../search/budget { Budget }
import ./cost { Cost }
import ./grid { Lanes }
import ./shortlist { Leaf, Shortlist }
import ./tree { Tree, fraction_of, miss_at, moved }

// The walk goes down a level once it has made this many packs, which keeps them in the cache.
const packs_per_frame = 16

// The low half is the node's place in its frame, and the high half is the count's offset.
type Try = i32

// One level's packs, and the tries that they have left.
data Frame { start: Size, end: Size, next_try: Size, tries_end: Size }

pub type Walk {
  frames: List<Frame> = [],
  // These are stacks, with a part for each frame. They keep their size as frames are dropped.
  vectors: List<Lanes> = [],
  tries: List<Try>,
  // For each level's packs, where the tries that made them start.
  origins: List<[u32; packs_per_frame]>,
  batches: List<Batch>,
}

pub fn Walk.new(size: Size) -> Walk {
  var walk = Walk {
    tries: List.filled(1024, 0),
    origins: List.filled(size, [0; packs_per_frame]),
    batches: List.filled(packs_per_frame, Batch {}),
  }

  walk.frames.reserve(size)
  walk.vectors.reserve(2048)
  walk
}

// Makes the first frame, whose one pack has one node.
inline fn Walk.begin(edit self, tree: Tree, estimates: [F64], radius: Cost) {
  @vectors.grow_to(estimates.size + 2, [0.0; 8])
  for i, estimate in estimates { @vectors[i + 2] = [fraction_of(estimate); 8] }
  var room = [-1.0; 8]
  room[0] = radius.minus(Cost {})
  tries_end = add_tries(@vectors[2], tree.scales[0], room, 0, edit @tries, 0)
  @frames.clear()
  @frames.push(Frame { start: 0, end: estimates.size + 2, next_try: 0, tries_end })
}

// Offers every vector within the shortlist's radius, and returns true unless it's cut short by the
// budget or by a crowd. If `share` is below 1, it offers only some: the first levels may cost no
// more than that share of the radius, plus their own share of the levels.
pub simd fn Walk.run(
  edit self,
  tree: Tree,
  estimates: [F64],
  share: F64,
  edit found: Shortlist,
  edit budget: Budget,
) -> Bool {
  @begin(tree, estimates, found.radius)
  while @frames.size > 0 {
    level = @frames.size - 1
    if @frames[level].next_try == @frames[level].tries_end {
      _ = @frames.pop()
    } else if level + 1 == tree.scales.size {
      budget.charge(@take_leaves(tree, edit found))
      if found.is_crowded() { return false }
    } else {
      if budget.is_spent() { return false }
      allowed = min(share + F64(level + 1) / F64(estimates.size), 1.0)
      budget.charge(@descend(tree, found.radius.times(allowed)))
    }
  }

  true
}

// Makes a new frame from the last one's next tries, and returns how many steps that took.
//
// Each stage goes through all of the packs, so that one's work fills the waits in another's.
inline fn Walk.descend(edit self, tree: Tree, radius: Cost) -> Size {
  (level, size) = (@frames.size - 1, tree.scales.size)
  Frame { start, end, next_try, tries_end, .. } = @frames[level]
  length = size - level + 1
  @vectors.grow_to(end + min(tries_end - next_try, packs_per_frame) * length, [0.0; 8])

  // Tries that won't fit in one frame are shared out evenly, since a small frame is slow for its
  // size.
  tries_left = tries_end - next_try
  stop = next_try + tries_left / tries_left.ceil_div(6 * packs_per_frame)
  var next = next_try, count: Size = 0
  while next < stop and count < packs_per_frame {
    @origins[level + 1][count] = u32(next)
    edit batch = @batches[count]
    next += batch.take_tries(@tries[next..next + 8], tries_end - next, length + 1, end - start)
    batch.add_costs(@vectors[start..end], tree.scales[level], radius)
    count += 1
  }

  couplings = tree.couplings.row(level)[level + 1..size]
  weights = tree.weights.row(level)[level + 1..size]
  make_packs(edit @batches[..count], @vectors[start..end], couplings, weights, edit @vectors[end..])

  var new_end = tries_end
  for i, batch in @batches[..count] {
    centers = @vectors[end + i * length + 2]
    new_end = add_tries(centers, tree.scales[level + 1], batch.room, i, edit @tries, new_end)
  }

  @frames[level].next_try = next
  @frames.push(Frame {
    start: end,
    end: end + count * length,
    next_try: tries_end,
    tries_end: new_end,
  })

  new_end - tries_end
}

// Up to eight tries whose nodes are in two neighboring packs, on their way to being a pack.
data Batch {
  // Which of those 16 nodes goes to each lane. A lane with a larger place is spare.
  places: [Int; 8] = [0; 8],
  // Until the costs are added, these are the offsets.
  misses: Lanes = [0.0; 8],
  highs: Lanes = [0.0; 8],
  lows: Lanes = [0.0; 8],
  // How much of the radius each lane has left. It's negative for one that's spare or pruned.
  room: Lanes = [0.0; 8],
  // Where the two packs start in their frame. The list is this long to keep vectors aligned.
  sources: [Size; 8] = [0; 8],
}

// Takes as many as it can of the first `count` tries, and returns how many that is.
inline fn Batch.take_tries(
  edit self,
  tries: [Try],
  count: Size,
  length: Size,
  frame_size: Size,
) -> Size {
  require tries.size == 8

  first = Int(tries[0] >> 3) & (packs_per_frame - 1)
  var places = [0; 8], offsets = [0.0; 8], mask: u8 = 0
  for k in 0..8 { places[k] = Int(tries[k] & 0xffff) - 8 * first }
  for k in 0..8 {
    places[k] = if k < count { places[k] } else { 16 }
  }

  for k in 0..8 { offsets[k] = F64(tries[k] >> 16) }
  for k in 0..8 {
    mask |= if places[k] < 16 { u8(1) << k } else { 0 }
  }

  (@places, @misses) = (places, offsets)
  @sources[0] = first * length
  @sources[1] = min(first * length + length, frame_size - length)
  mask.count_ones()
}

inline fn Batch.add_costs(edit self, frame: [Lanes], scale: F64, radius: Cost) {
  (first, second) = (frame[@sources[0]..@sources[0] + 3], frame[@sources[1]..@sources[1] + 3])
  (places, offsets) = (@places, @misses)
  var highs = pick(places, first[0], second[0]), lows = pick(places, first[1], second[1])
  var misses = pick(places, first[2], second[2]), room = [0.0; 8]
  for k in 0..8 {
    misses[k] = miss_at(misses[k], offsets[k])
    cost = Cost { high: highs[k], low: lows[k] }.plus_square(misses[k] * scale)
    (highs[k], lows[k], room[k]) = (cost.high, cost.low, radius.minus(cost))
  }

  for k in 0..8 {
    room[k] = if places[k] < 16 { room[k] } else { -1.0 }
  }

  (@misses, @highs, @lows, @room) = (misses, highs, lows, room)
}

// Moves the later centers by each batch's misses, and prunes the lanes that have no room for what
// those must still cost. This is the innermost loop.
simd fn make_packs(
  edit batches: [Batch],
  frame: [Lanes],
  couplings: [F64],
  weights: [F64],
  edit packs: [Lanes],
) {
  require weights.size == couplings.size

  hint.no_inline()

  count = couplings.size
  for i, edit batch in batches {
    (places, misses) = (batch.places, batch.misses)
    first = frame[batch.sources[0] + 3..][..count]
    second = frame[batch.sources[1] + 3..][..count]
    edit pack = packs[i * (count + 2)..][..count + 2]
    pack[0] = batch.highs
    pack[1] = batch.lows

    // Two sums take turns, since each addition has to wait for the one before.
    var ahead = [0.0; 8], other = [0.0; 8]
    for at, coupling in couplings {
      var centers = pick(places, first[at], second[at])
      for k in 0..8 { centers[k] = moved(centers[k], coupling, misses[k]) }
      pack[at + 2] = centers
      weight = weights[at]
      for k in 0..8 {
        ahead[k] = (centers[k] * weight).mul_add(centers[k], ahead[k])
      }

      (ahead, other) = (other, ahead)
    }

    var room = batch.room
    for k in 0..8 {
      room[k] = if ahead[k] + other[k] <= room[k] { room[k] } else { -1.0 }
    }

    batch.room = room
  }
}

inline fn pick(places: [Int; 8], first: Lanes, second: Lanes) -> Lanes {
  var lanes = [0.0; 8], others = [0.0; 8]
  for k in 0..8 { lanes[k] = first[places[k] & 7] }
  for k in 0..8 { others[k] = second[places[k] & 7] }
  for k in 0..8 {
    lanes[k] = if places[k] < 8 { lanes[k] } else { others[k] }
  }

  lanes
}

// Row i lists the bits that are set in i.
const set_bits: List<[u8; 8]> = List.filled_by(256, mask => {
  var places = [u8(0); 8], count = 0
  for bit in 0..8 {
    if mask & (1 << bit) == 0 { continue }
    places[count] = u8(bit)
    count += 1
  }

  places
})

// Writes the tries that a pack has room for from `start` on, and returns where they end.
inline fn add_tries(
  centers: Lanes,
  scale: F64,
  room: Lanes,
  pack: Size,
  edit tries: List<Try>,
  start: Size,
) -> Size {
  var end = start, offset = 0
  loop {
    // A round tries a count on each side, so that few packs take a second, which is mispredicted.
    if end + 16 > tries.size { tries.grow_by(tries.size, 0) }
    edit free = tries[end..end + 16]
    near = write_tries(fitting(centers, -offset, scale, room), -offset, pack, edit free[..8])
    offset += 1
    far = write_tries(
      fitting(centers, offset, scale, room),
      offset,
      pack,
      edit free[near..near + 8],
    )
    end += near + far
    if fitting(centers, -offset, scale, room) == 0 { return end }
  }
}

// Returns a bit for each lane that has room for the count at an offset.
inline fn fitting(centers: Lanes, offset: Int, scale: F64, room: Lanes) -> u8 {
  var mask: u8 = 0
  for k in 0..8 {
    gap = miss_at(centers[k], F64(offset)) * scale
    mask |= if gap * gap <= room[k] { u8(1) << k } else { 0 }
  }

  mask
}

inline fn write_tries(lanes: u8, offset: Int, pack: Size, edit tries: [Try]) -> Size {
  require tries.size == 8

  common = i32((offset << 16) + 8 * pack)
  for k in 0..8 { tries[k] = common | i32(set_bits[Int(lanes)][k]) }
  lanes.count_ones()
}

// Offers the last level's tries, drops their frame, and returns how many steps that took.
simd fn Walk.take_leaves(edit self, tree: Tree, edit found: Shortlist) -> Size {
  last = @frames.size - 1
  frame = @frames[last]
  var steps: Size = 0
  for leaf in @tries[frame.next_try..frame.tries_end] {
    (at, lane) = (frame.start + Int(leaf & 0xffff) / 8 * 3, Int(leaf & 7))
    above = Cost { high: @vectors[at][lane], low: @vectors[at + 1][lane] }
    cost = above.plus_square(@miss_of(leaf, last) * tree.scales[last])
    if found.radius.minus(cost) < 0.0 or found.is_crowded() { continue }

    var misses = List.filled(last + 1, 0.0), chosen = leaf
    for level in reverse 0..=last {
      misses[level] = @miss_of(chosen, level)
      place = Int(chosen & 0xffff)
      chosen = @tries[Int(@origins[level][place / 8]) + place % 8]
    }

    found.offer(Leaf { misses, cost })
    steps += last + 1
  }

  _ = @frames.pop()
  steps
}

// This is only for when there's a frame for every level.
inline fn Walk.miss_of(self, chosen: Try, level: Size) -> F64 {
  (place, length) = (Int(chosen & 0xffff), @frames.size - level + 2)
  miss_at(@vectors[@frames[level].start + place / 8 * length + 2][place % 8], F64(chosen >> 16))
}
