// The inner loop of the quick search: a walk outward from the centers, eight counts at a time.
//
// A *node* is a choice of counts for the levels before its own, and a *pack* is eight nodes, one in
// each lane of its vectors. Those are the two words of the nodes' costs, and then their centers for
// each level that's left. A *try* is a node with one more count. The walk takes a level's tries in
// order, and makes a pack of the next level from each eight.

import ../common/budget { Budget }
import ./batch { Batch, make_packs }
import ./cost { Cost }
import ./grid { Lanes }
import ./path { Path }
import ./shortlist { Shortlist }
import ./tree { Tree, fraction_of, miss_at }
import ./tries { Try, add_tries, offset_of, place_of }

// The walk goes down a level once it has made this many packs, which keeps them in the cache.
const packs_per_frame = 8

// This holds most walks of up to 60 levels. Growing a stack leaves old copies in the heap.
const first_stack_size = 2048

// One level's packs, and the tries that they have left.
data Frame { start: Size, end: Size, next_try: Size, tries_end: Size }

// Which of the vectors within the shortlist's reach a walk looks for.
pub type Scope =
  | everything
  // Those whose cost is spread evenly.
  | even(Spread)
  // Those whose node at a level falls to one of `part_count` parts, as if by lot.
  | part(Part)

// The reach is at most `most`. The first levels may cost no more than their share of it, and an
// `extra` share.
pub data Spread { most: F64, extra: F64 }

pub data Part { level: Size, index: Size }

pub const part_count = 4

pub type Walk {
  pub readonly scope: Scope,
  start: Path,
  frames: List<Frame> = [],
  // The packs of the even levels, and those of the odd ones. A frame with no tries left is written
  // over by the one two levels down. These and the tries keep their size as frames are dropped.
  stacks: [List<Lanes>; 2] = [[], []],
  tries: List<Try>,
  // For each level's packs, where the tries that made them start.
  origins: List<[u32; packs_per_frame]>,
  batches: List<Batch>,
}

pub simd fn Walk.new(tree: Tree, estimates: [F64], reach: Cost, scope: Scope) -> Walk {
  claim identical(result.scope, scope) and not result.is_finished()

  var walk = Walk {
    scope,
    start: Path.new(tree, estimates),
    tries: List.filled(1024, 0),
    origins: List.filled(estimates.size, [0; packs_per_frame]),
    batches: List.filled(packs_per_frame, Batch {}),
  }

  for edit stack in walk.stacks { stack.reserve(first_stack_size) }

  // The first frame has one pack, of one node.
  edit pack = walk.stacks[0]
  pack.grow_to(estimates.size + 2, [0.0; 8])
  for i, estimate in estimates { pack[i + 2] = [fraction_of(estimate); 8] }
  var room = [-1.0; 8]
  room[0] = reach.minus(Cost {})
  tries_end = add_tries(pack[2], tree.scales[0], room, 0, edit walk.tries, 0)
  walk.frames.reserve(estimates.size)
  walk.frames.push(Frame { start: 0, end: estimates.size + 2, next_try: 0, tries_end })
  walk
}

pub fn Walk.is_finished(self) -> Bool { @frames.is_empty() }

spec fn keeps_tries(frames: [Frame], earlier: [Frame], levels: Int) -> Bool {
  frames.is_prefix_of(earlier) and every level in frames.size..earlier.size {
    level + 1 == levels or earlier[level].next_try == earlier[level].tries_end
  }
}

// Offers each vector in its scope that's within the shortlist's reach. It stops if the shortlist
// is crowded. It also stops if the budget is spent, and can then be run again with another.
pub simd fn Walk.run(edit self, tree: Tree, edit found: Shortlist, edit budget: Budget) {
  claim @is_finished() or budget.is_spent() or found.is_crowded
  claim identical(@scope, old @scope) and budget.follows(old budget)

  // Having no steps never makes it drop the tries that it has left above the last level.
  claim if (old budget).is_spent() { keeps_tries(@frames, old @frames, tree.scales.size) }

  while @frames.size > 0 and not found.is_crowded {
    level = @frames.size - 1
    if @frames[level].next_try == @frames[level].tries_end {
      _ = @frames.pop()
    } else if level + 1 == tree.scales.size {
      budget.charge(@take_leaves(tree, edit found))
    } else {
      if budget.is_spent() { return }
      var reach = found.reach
      if @scope is :even(spread) {
        if spread.most < reach.high { reach = Cost { high: spread.most } }
        reach = reach.times(min(F64(level + 1) / F64(tree.scales.size) + spread.extra, 1.0))
      }

      @descend(tree, reach, edit budget)
    }
  }
}

// Makes a new frame from the last one's next tries, and pays a step for each try that it has.
//
// Each stage goes through all of the packs, so that one's work fills the waits in another's.
inline fn Walk.descend(edit self, tree: Tree, reach: Cost, edit budget: Budget) {
  proved require not budget.is_spent()
  claim identical(@scope, old @scope) and budget.follows(old budget)

  (level, size) = (@frames.size - 1, tree.scales.size)
  Frame { start, end, next_try, tries_end } = @frames[level]
  (here, length) = (level & 1, size - level + 1)

  // A part's first levels have the longest packs and little of the work, so they save memory.
  most_packs = if @scope is :part(part) and level < part.level + 3 { 2 } else { packs_per_frame }

  // A pack takes about six tries. Those that won't fit in one frame are shared out evenly, since a
  // small frame is slow for its size.
  tries_left = tries_end - next_try
  stop = next_try + tries_left / tries_left.ceil_div(6 * most_packs)
  var next = next_try, count: Size = 0
  frame = @stacks[here][start..end]
  while next < stop and count < most_packs {
    @origins[level + 1][count] = u32(next)
    edit batch = @batches[count]
    next += batch.take_tries(@tries[next..next + 8], tries_end - next, length + 1, frame.size)
    batch.add_costs(frame, tree.scales[level], reach)
    count += 1
  }

  new_start = if level == 0 { 0 } else { @frames[level - 1].first_free() }
  new_end = new_start + count * length
  couplings = tree.couplings.row(level)[level + 1..size]
  weights = tree.weights.row(level)[level + 1..size]
  @stacks.edit_two(here, 1 - here, (edit old_stack, edit new_stack) => {
    new_stack.grow_to(new_end, [0.0; 8])
    make_packs(
      edit @batches[..count],
      old_stack[start..end],
      couplings,
      weights,
      edit new_stack[new_start..],
    )
  })

  if @scope is :part(part) and part.level == level + 1 {
    for edit batch in @batches[..count] { batch.keep_only(part.index, part_count) }
  }

  var new_tries_end = tries_end
  packs = @stacks[1 - here][new_start..new_end]
  for i, batch in @batches[..count] {
    centers = packs[i * length + 2]
    new_tries_end =
      add_tries(centers, tree.scales[level + 1], batch.room, i, edit @tries, new_tries_end)
  }

  @frames[level].next_try = next
  @frames.push(Frame {
    start: new_start,
    end: new_end,
    next_try: tries_end,
    tries_end: new_tries_end,
  })

  budget.charge(new_tries_end - tries_end)
}

inline fn Frame.first_free(self) -> Size {
  if @next_try == @tries_end { @start } else { @end }
}

// Offers the last level's tries, drops their frame, and returns how many steps that took.
simd fn Walk.take_leaves(edit self, tree: Tree, edit found: Shortlist) -> Size {
  claim @frames == (old @frames)[..old @frames.size - 1] and identical(@scope, old @scope)

  frame = @frames.pop() else panic("there's a frame for every level")
  last = @frames.size
  var steps: Size = 0
  for leaf in @tries[frame.next_try..frame.tries_end] {
    (pack, lane) = (@stacks[last & 1][frame.start + place_of(leaf) / 8 * 3..], place_of(leaf) % 8)
    scaled_miss = miss_at(pack[2][lane], offset_of(leaf)) * tree.scales[last]
    cost = Cost { high: pack[0][lane], low: pack[1][lane] }.plus_square(scaled_miss)
    if found.reach.minus(cost) < 0.0 or found.is_crowded { continue }

    var offsets = List.filled(last + 1, 0.0), chosen = copy leaf
    for level in reverse 0..=last {
      offsets[level] = offset_of(chosen)
      chosen = @tries[Int(@origins[level][place_of(chosen) / 8]) + place_of(chosen) % 8]
    }

    var path = copy @start
    for offset in offsets { path.fix(tree, offset) }
    found.offer(path.finish(tree))
    steps += last + 1
  }

  steps
}
