// The inner loop of the quick search: a walk outward from the centers, a batch of nodes at a time.
//
// A *node* is a choice of counts for the levels before its own. Each level has a queue of nodes,
// which take turns to try their next nearest count. Whether a try is pruned is as good as random,
// so it's never a branch. Its result is always written, and is kept by moving a cursor.

import arrays
import ../search/budget { Budget }
import ./grid { Lanes }
import ./shortlist { Leaf, Shortlist }
import ./tree { Cost, Level, Pull, Tree, follow }

pub const max_batch = 64

type Node {
  // What the levels before it cost, and the same with the miss that it will try next.
  cost_above: Cost = 0,
  cost: Cost = 0,
  miss: F64 = 0.0,
  // What to add to get the miss after that. It changes sign each time, so the misses zigzag.
  stride: F64 = 0.0,
  // Where it came from, in the level before.
  parent: u8 = 0,
  parent_miss: F64 = 0.0,
}

// The nodes of one level that have a count left to try, as a ring.
type Queue { places: [u8; max_batch] = [0; max_batch], head: Size = 0, tail: Size = 0 }

pub type Walk {
  // How many nodes a level has room for.
  batch: Size,
  nodes: List<Node>,
  queues: List<Queue>,
  // Each node's centers. Those of a level's children start at `batch` times its `start`.
  centers: List<Lanes>,
}

// Offers the two vectors that take the nearest count at each level, or the next nearest at the
// last.
pub simd fn dive(tree: Tree, root: [Lanes], edit found: Shortlist) {
  var centers = copy root, moved = copy root
  var misses = List.filled(tree.levels.size, 0.0), cost_above: Cost = 0, cost: Cost = 0
  for i, level in tree.levels {
    misses[i] = centers[(tree.padding + i) / 8][tree.lane(i)]
    (cost_above, cost) = (cost, cost + level.cost(misses[i]))
    from = centers.size - level.width
    pulls = tree.pulls[level.start..level.start + level.width]
    _ = follow(pulls, centers[from..], misses[i], edit moved[from..])
    swap(edit centers, edit moved)
  }

  found.offer(Leaf { misses, cost })
  last = misses.size - 1
  misses[last] += first_stride(misses[last])
  found.offer(Leaf { misses, cost: cost_above + tree.levels[last].cost(misses[last]) })
}

pub fn Walk.new(tree: Tree, root: [Lanes], batch: Size) -> Walk {
  require 0 < batch <= max_batch

  size = tree.levels.size
  var centers = List.filled(root.size + batch * tree.pulls.size, [0.0; 8])
  centers[..root.size].copy_from(root)
  Walk {
    batch,
    nodes: List.filled(size * batch, Node {}),
    queues: List.filled(size, Queue {}),
    centers,
  }
}

// Offers every vector within the shortlist's radius, and returns true unless it's cut short by the
// budget or by a crowd. Level i is held to `share(i)` 256ths of the radius.
pub simd fn Walk.run(
  edit self,
  tree: Tree,
  shares: [Int],
  edit found: Shortlist,
  edit budget: Budget,
) -> Bool {
  miss = @centers[0][tree.lane(0)]
  @nodes[0] = Node { cost: tree.levels[0].cost(miss), miss, stride: first_stride(miss) }
  @queues[0] = Queue { tail: 1 }

  var level: Size = 0
  loop {
    if @queues[level].head == @queues[level].tail {
      if level == 0 { return true }
      level -= 1
    } else if level + 1 == tree.levels.size {
      budget.charge(@take_leaves(tree, edit found))
      if found.is_crowded() { return false }
    } else {
      if budget.is_spent() { return false }
      budget.charge(@expand(tree, level, ((found.radius >> 8) + 1) * shares[level]))
      level += 1
    }
  }
}

// Tries counts at a level until the next one has a full batch, and returns how many it tried.
inline fn Walk.expand(edit self, tree: Tree, at: Size, radius: Cost) -> Size {
  (level, next, batch) = (tree.levels[at], tree.levels[at + 1], @batch)
  width = level.width
  pulls = tree.pulls[level.start..level.start + width]
  lane = tree.lane(at + 1)

  root_width = (tree.padding + tree.levels.size) / 8
  middle = root_width + batch * level.start
  parent_width = if at == 0 { root_width } else { tree.levels[at - 1].width }
  first = (if at == 0 { 0 } else { middle - batch * parent_width }) + parent_width - width
  expand(
    level,
    next,
    pulls,
    lane,
    radius,
    parent_width,
    edit @nodes[at * batch..(at + 2) * batch],
    edit @queues[at..at + 2],
    @centers[first..middle],
    edit @centers[middle..middle + batch * width],
  )
}

inline fn expand(
  level: Level,
  next: Level,
  pulls: [Pull],
  lane: Size,
  radius: Cost,
  parent_width: Size,
  edit nodes: [Node],
  edit queues: [Queue],
  centers: [Lanes],
  edit moved: [Lanes],
) -> Size {
  batch = nodes.size / 2
  width = pulls.size
  edit queue = queues[0]
  var head = queue.head, tail = queue.tail, count: Size = 0
  while head < tail and count < batch {
    place = queue.places[head % max_batch]
    head += 1
    Node { cost_above, cost, miss, stride, .. } = nodes[Int(place)]

    from = Int(place) * parent_width
    edit row = moved[count * width..(count + 1) * width]
    ahead = follow(pulls, centers[from..from + width], miss, edit row)
    nearest = row[0][lane]
    nearest_cost = cost + next.cost(nearest)
    nodes[batch + count] = Node {
      cost_above: cost,
      cost: nearest_cost,
      miss: nearest,
      stride: first_stride(nearest),
      parent: place,
      parent_miss: miss,
    }

    count += Int((cost + ahead <= radius) & (nearest_cost <= radius))

    edit node = nodes[Int(place)]
    node.miss = miss + stride
    node.stride = next_stride(stride)
    node.cost = cost_above + level.cost(node.miss)
    queue.places[tail % max_batch] = place
    tail += Int(node.cost <= radius)
  }

  tries = head - queue.head
  (queue.head, queue.tail) = (head, tail)
  queues[1] = Queue { places: in_order, tail: count }
  tries
}

const in_order: [u8; max_batch] = arrays.filled_by(i => u8(i))

// Offers the counts of the last level's nodes, and returns how many steps that took.
fn Walk.take_leaves(edit self, tree: Tree, edit found: Shortlist) -> Size {
  last = tree.levels.size - 1
  var steps: Size = 0
  for place in 0..@queues[last].tail {
    var node = copy @nodes[last * @batch + place]
    while node.cost <= found.radius and not found.is_crowded() {
      found.offer(Leaf { misses: @misses_of(node), cost: node.cost })
      node.miss += node.stride
      node.stride = next_stride(node.stride)
      node.cost = node.cost_above + tree.levels[last].cost(node.miss)
      steps += tree.levels.size
    }
  }

  @queues[last].head = @queues[last].tail
  steps
}

fn Walk.misses_of(self, leaf: Node) -> List<F64> {
  var misses = List.filled(@queues.size, leaf.miss), node = copy leaf
  for level in reverse 0..misses.size - 1 {
    misses[level] = node.parent_miss
    node = @nodes[level * @batch + Int(node.parent)]
  }

  misses
}

// The second nearest count is on the other side of the center.
inline fn first_stride(miss: F64) -> F64 {
  if miss < 0.0 { 1.0 } else { -1.0 }
}

inline fn next_stride(stride: F64) -> F64 { first_stride(stride) - stride }
