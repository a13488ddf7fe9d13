// The inner loop of the quick search: a walk outward from the centers, eight counts at a time.
//
// A *node* is a choice of counts for the levels before its own, and a *pack* is eight nodes, one in
// each lane of its vectors. Those are the two words of the nodes' costs, and then their centers for
// each level that's left. A *try* is a node with one more count. The walk takes a level's tries in
// order, and makes a pack of the next level from each eight, so pruning seldom needs a branch.

import hint
import ../search/budget { Budget }
import ./cost { Cost }
import ./grid { Lanes }
import ./path { Path }
import ./shortlist { Shortlist }
import ./tree { Tree, fraction_of, miss_at, moved }

// The walk goes down a level once it has made this many packs, which keeps them in the cache.
const packs_per_frame = 8

// This holds most walks of up to 60 levels. Growing a stack leaves old copies in the heap.
const first_stack_size = 2048

// The low half is the node's place in its frame, and the high half is the count's offset.
type Try = i32

inline fn place_of(attempt: Try) -> Int { attempt & 0xffff }

inline fn offset_of(attempt: Try) -> F64 { F64(attempt >> 16) }

// One level's packs, and the tries that they have left.
data Frame { start: Size, end: Size, next_try: Size, tries_end: Size }

// Which of the vectors within the radius a walk looks for.
pub type Scope =
  | everything
  // Those whose cost is spread evenly: the first levels may cost no more than their share of the
  // radius, and this much more of it.
  | even(F64)
  // Those whose node at a level falls to one of `part_count` parts, as if by lot.
  | part(Part)

pub data Part { level: Size, index: Size }

pub const part_count = 4

pub type Walk {
  scope: Scope,
  start: Path,
  frames: List<Frame> = [],
  // The packs of the even levels, and those of the odd ones. A frame with no tries left is written
  // over by the one two levels down. These and the tries keep their size as frames are dropped.
  stacks: [List<Lanes>; 2] = [[], []],
  tries: List<Try>,
  // For each level's packs, where the tries that made them start.
  origins: List<[u32; packs_per_frame]>,
  batches: List<Batch>,
}

pub simd fn Walk.new(tree: Tree, estimates: [F64], radius: Cost, scope: Scope) -> Walk {
  var walk = Walk {
    scope,
    start: Path.new(tree, estimates),
    tries: List.filled(1024, 0),
    origins: List.filled(estimates.size, [0; packs_per_frame]),
    batches: List.filled(packs_per_frame, Batch {}),
  }

  for edit stack in walk.stacks { stack.reserve(first_stack_size) }

  // The first frame has one pack, of one node.
  edit pack = walk.stacks[0]
  pack.grow_to(estimates.size + 2, [0.0; 8])
  for i, estimate in estimates { pack[i + 2] = [fraction_of(estimate); 8] }
  var room = [-1.0; 8]
  room[0] = radius.minus(Cost {})
  tries_end = add_tries(pack[2], tree.scales[0], room, 0, edit walk.tries, 0)
  walk.frames.reserve(estimates.size)
  walk.frames.push(Frame { start: 0, end: estimates.size + 2, next_try: 0, tries_end })
  walk
}

pub fn Walk.is_finished(self) -> Bool { @frames.is_empty() }

// Offers each vector in its scope that's within the shortlist's radius. It stops if the shortlist
// is crowded. It also stops if the budget is spent, and can then be run again with another.
pub simd fn Walk.run(edit self, tree: Tree, edit found: Shortlist, edit budget: Budget) {
  while @frames.size > 0 and not found.is_crowded {
    level = @frames.size - 1
    if @frames[level].next_try == @frames[level].tries_end {
      _ = @frames.pop()
    } else if level + 1 == tree.scales.size {
      budget.charge(@take_leaves(tree, edit found))
    } else {
      if budget.is_spent() { return }
      var radius = found.radius
      if @scope is :even(extra) {
        radius = radius.times(min(F64(level + 1) / F64(tree.scales.size) + extra, 1.0))
      }

      budget.charge(@descend(tree, radius))
    }
  }
}

// Makes a new frame from the last one's next tries, and returns how many steps that took.
//
// Each stage goes through all of the packs, so that one's work fills the waits in another's.
inline fn Walk.descend(edit self, tree: Tree, radius: Cost) -> Size {
  (level, size) = (@frames.size - 1, tree.scales.size)
  Frame { start, end, next_try, tries_end } = @frames[level]
  (here, length) = (level & 1, size - level + 1)

  // Tries that won't fit in one frame are shared out evenly, since a small frame is slow for its
  // size.
  tries_left = tries_end - next_try

  // A part's first levels have the longest packs and little of the work, so they save memory.
  room = if @scope is :part(part) and level < part.level + 3 { 2 } else { packs_per_frame }
  stop = next_try + tries_left / tries_left.ceil_div(6 * room)
  var next = next_try, count: Size = 0
  frame = @stacks[here][start..end]
  while next < stop and count < room {
    @origins[level + 1][count] = u32(next)
    edit batch = @batches[count]
    next += batch.take_tries(@tries[next..next + 8], tries_end - next, length + 1, frame.size)
    batch.add_costs(frame, tree.scales[level], radius)
    count += 1
  }

  new_start = if level == 0 { 0 } else { @frames[level - 1].first_free() }
  new_end = new_start + count * length
  couplings = tree.couplings.row(level)[level + 1..size]
  weights = tree.weights.row(level)[level + 1..size]
  @stacks.edit_two(here, 1 - here, (edit old_stack, edit new_stack) => {
    new_stack.grow_to(new_end, [0.0; 8])
    make_packs(
      edit @batches[..count],
      old_stack[start..end],
      couplings,
      weights,
      edit new_stack[new_start..],
    )
  })

  if @scope is :part(part) and part.level == level + 1 {
    for edit batch in @batches[..count] { batch.keep_only(part.index) }
  }

  var new_tries_end = tries_end
  packs = @stacks[1 - here][new_start..new_end]
  for i, batch in @batches[..count] {
    centers = packs[i * length + 2]
    new_tries_end =
      add_tries(centers, tree.scales[level + 1], batch.room, i, edit @tries, new_tries_end)
  }

  @frames[level].next_try = next
  @frames.push(Frame {
    start: new_start,
    end: new_end,
    next_try: tries_end,
    tries_end: new_tries_end,
  })

  new_tries_end - tries_end
}

inline fn Frame.first_free(self) -> Size {
  if @next_try == @tries_end { @start } else { @end }
}

// Up to eight tries whose nodes are in two neighboring packs, on their way to being a pack.
data Batch {
  // Which of those 16 nodes goes to each lane. A lane with a larger place is spare.
  places: [Int; 8] = [0; 8],
  // Until the costs are added, these are the offsets.
  misses: Lanes = [0.0; 8],
  highs: Lanes = [0.0; 8],
  lows: Lanes = [0.0; 8],
  // How much of the radius each lane has left. It's negative for one that's spare or pruned.
  room: Lanes = [0.0; 8],
  // Where the two packs start in their frame. The list is this long to keep vectors aligned.
  sources: [Size; 8] = [0; 8],
}

// Takes as many as it can of the first `count` tries, and returns how many that is.
inline fn Batch.take_tries(
  edit self,
  tries: [Try],
  count: Size,
  length: Size,
  frame_size: Size,
) -> Size {
  require tries.size == 8

  first = Int(tries[0] >> 3) & (packs_per_frame - 1)
  var places = [0; 8], offsets = [0.0; 8], mask: u8 = 0
  for k in 0..8 { places[k] = place_of(tries[k]) - 8 * first }
  for k in 0..8 {
    places[k] = if k < count { places[k] } else { 16 }
  }

  for k in 0..8 { offsets[k] = offset_of(tries[k]) }
  for k in 0..8 {
    mask |= if places[k] < 16 { u8(1) << k } else { 0 }
  }

  (@places, @misses) = (places, offsets)
  @sources[0] = first * length
  @sources[1] = min(first * length + length, frame_size - length)
  mask.count_ones()
}

inline fn Batch.add_costs(edit self, frame: [Lanes], scale: F64, radius: Cost) {
  (first, second) = (frame[@sources[0]..@sources[0] + 3], frame[@sources[1]..@sources[1] + 3])
  (places, offsets) = (@places, @misses)
  var highs = pick(places, first[0], second[0]), lows = pick(places, first[1], second[1])
  var misses = pick(places, first[2], second[2]), room = [0.0; 8]
  for k in 0..8 {
    misses[k] = miss_at(misses[k], offsets[k])
    cost = Cost { high: highs[k], low: lows[k] }.plus_square(misses[k] * scale)
    (highs[k], lows[k], room[k]) = (cost.high, cost.low, radius.minus(cost))
  }

  for k in 0..8 {
    room[k] = if places[k] < 16 { room[k] } else { -1.0 }
  }

  (@misses, @highs, @lows, @room) = (misses, highs, lows, room)
}

// A node's cost is the same in every walk, and so draws the same lot.
fn Batch.keep_only(edit self, part: Size) {
  for k, cost in @highs {
    lot = (cost.bits() *% 0x9e37_79b9_7f4a_7c15) >> 32
    if Int(lot) % part_count != part { @room[k] = -1.0 }
  }
}

// Moves the later centers by each batch's misses, and prunes the lanes that have no room for what
// those must still cost. This is the innermost loop.
simd fn make_packs(
  edit batches: [Batch],
  frame: [Lanes],
  couplings: [F64],
  weights: [F64],
  edit packs: [Lanes],
) {
  require weights.size == couplings.size

  hint.no_inline()

  count = couplings.size
  for i, edit batch in batches {
    (places, misses) = (batch.places, batch.misses)
    first = frame[batch.sources[0] + 3..][..count]
    second = frame[batch.sources[1] + 3..][..count]
    edit pack = packs[i * (count + 2)..][..count + 2]
    pack[0] = batch.highs
    pack[1] = batch.lows

    // Two sums take turns, since each addition has to wait for the one before.
    var ahead = [0.0; 8], other = [0.0; 8]
    for at, coupling in couplings {
      var centers = pick(places, first[at], second[at])
      for k in 0..8 { centers[k] = moved(centers[k], coupling, misses[k]) }
      pack[at + 2] = centers
      weight = weights[at]
      for k in 0..8 {
        ahead[k] = (centers[k] * weight).mul_add(centers[k], ahead[k])
      }

      (ahead, other) = (other, ahead)
    }

    var room = batch.room
    for k in 0..8 {
      room[k] = if ahead[k] + other[k] <= room[k] { room[k] } else { -1.0 }
    }

    batch.room = room
  }
}

inline fn pick(places: [Int; 8], first: Lanes, second: Lanes) -> Lanes {
  var lanes = [0.0; 8], others = [0.0; 8]
  for k in 0..8 { lanes[k] = first[places[k] & 7] }
  for k in 0..8 { others[k] = second[places[k] & 7] }
  for k in 0..8 {
    lanes[k] = if places[k] < 8 { lanes[k] } else { others[k] }
  }

  lanes
}

// Row i lists the bits that are set in i.
const set_bits: List<[u8; 8]> = List.filled_by(256, mask => {
  var places = [u8(0); 8], count = 0
  for bit in 0..8 {
    if mask & (1 << bit) == 0 { continue }
    places[count] = u8(bit)
    count += 1
  }

  places
})

// Writes the tries that a pack has room for from `start` on, and returns where they end.
inline fn add_tries(
  centers: Lanes,
  scale: F64,
  room: Lanes,
  pack: Size,
  edit tries: List<Try>,
  start: Size,
) -> Size {
  var end = start, offset = 0
  loop {
    // A round tries a count on each side, so that few packs take a second, which is mispredicted.
    // Tries are read eight at a time too, so the list has to go on for that many past the last.
    if end + 16 + 8 > tries.size { tries.grow_by(tries.size, 0) }
    edit free = tries[end..end + 16]
    near = write_tries(fitting(centers, -offset, scale, room), -offset, pack, edit free[..8])
    offset += 1
    far = write_tries(
      fitting(centers, offset, scale, room),
      offset,
      pack,
      edit free[near..near + 8],
    )
    end += near + far
    if fitting(centers, -offset, scale, room) == 0 { return end }
  }
}

// Returns a bit for each lane that has room for the count at an offset.
inline fn fitting(centers: Lanes, offset: Int, scale: F64, room: Lanes) -> u8 {
  var mask: u8 = 0
  for k in 0..8 {
    gap = miss_at(centers[k], F64(offset)) * scale
    mask |= if gap * gap <= room[k] { u8(1) << k } else { 0 }
  }

  mask
}

inline fn write_tries(lanes: u8, offset: Int, pack: Size, edit tries: [Try]) -> Size {
  require tries.size == 8

  common = i32((offset << 16) + 8 * pack)
  for k in 0..8 { tries[k] = common | i32(set_bits[Int(lanes)][k]) }
  lanes.count_ones()
}

// Offers the last level's tries, drops their frame, and returns how many steps that took.
simd fn Walk.take_leaves(edit self, tree: Tree, edit found: Shortlist) -> Size {
  frame = @frames.pop() else panic("there's a frame for every level")
  last = @frames.size
  var steps: Size = 0
  for leaf in @tries[frame.next_try..frame.tries_end] {
    (pack, lane) = (@stacks[last & 1][frame.start + place_of(leaf) / 8 * 3..], place_of(leaf) % 8)
    gap = miss_at(pack[2][lane], offset_of(leaf)) * tree.scales[last]
    cost = Cost { high: pack[0][lane], low: pack[1][lane] }.plus_square(gap)
    if found.radius.minus(cost) < 0.0 or found.is_crowded { continue }

    var offsets = List.filled(last + 1, 0.0), chosen = copy leaf
    for level in reverse 0..=last {
      offsets[level] = offset_of(chosen)
      chosen = @tries[Int(@origins[level][place_of(chosen) / 8]) + place_of(chosen) % 8]
    }

    var path = copy @start
    for offset in offsets { path.fix(tree, offset) }
    found.offer(path.finish(tree))
    steps += last + 1
  }

  steps
}
