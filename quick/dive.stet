// Finds two good vectors without searching, which give a walk its first radius.

import ./cost { Cost }
import ./grid { load, store }
import ./shortlist { Leaf, Shortlist }
import ./tree { Tree, fraction_of, miss_at, moved }

// A runner-up usually leaves the best vector's path at one of this many last levels.
const turn_levels = 16

// Offers the vector that takes the nearest count at each level, and the best of those that *turn*
// to the next nearest at just one.
pub simd fn offer_two(tree: Tree, estimates: [F64], edit found: Shortlist) {
  var path = Path { centers: estimates.map(fraction_of) }
  path.centers.grow_to(tree.couplings.stride, 0.0)
  size = estimates.size
  while path.level < size - turn_levels { path.fix(tree, 0.0) }

  turn = path.best_turn(tree)
  while path.level < turn { path.fix(tree, 0.0) }
  var other = copy path
  other.fix(tree, 1.0)
  found.offer(path.finish(tree))
  found.offer(other.finish(tree))
}

// The list has misses for the levels that are fixed, and then centers.
type Path { centers: List<F64>, level: Size = 0, cost: Cost = Cost {} }

inline fn Path.fix(edit self, tree: Tree, offset: F64) {
  level = @level
  miss = miss_at(@centers[level], offset)
  couplings = tree.couplings.row(level)
  for at in level & ~7..couplings.size by 8 {
    var lanes = load(@centers, at)
    pulls = load(couplings, at)
    for k in 0..8 {
      center = moved(lanes[k], pulls[k], miss)
      lanes[k] = if at + k > level { center } else if at + k == level { miss } else { lanes[k] }
    }

    store(edit @centers, at, lanes)
  }

  @cost = @cost.plus_square(miss * tree.scales[level])
  @level += 1
}

inline fn Path.finish(take self, tree: Tree) -> Leaf {
  while @level < tree.scales.size { @fix(tree, 0.0) }
  @centers.truncate(@level)
  Leaf { misses: @centers, cost: @cost }
}

// Tries each level that's left as the turn, one in each lane, and returns the cheapest.
inline fn Path.best_turn(self, tree: Tree) -> Size {
  count = tree.scales.size - @level
  var centers = [[0.0; turn_levels]; turn_levels], costs = [0.0; turn_levels]
  for i in 0..count { centers[i] = [@centers[@level + i]; turn_levels] }
  for i in 0..count {
    var misses = copy centers[i]
    scale = tree.scales[@level + i]
    for k in 0..turn_levels {
      misses[k] = miss_at(misses[k], if k == i { 1.0 } else { 0.0 })
    }

    for k in 0..turn_levels { costs[k] += (misses[k] * scale) * (misses[k] * scale) }
    couplings = tree.couplings.row(@level + i)[@level..]
    for j in i + 1..count {
      coupling = couplings[j]
      for k in 0..turn_levels { centers[j][k] = moved(centers[j][k], coupling, misses[k]) }
    }
  }

  @level + (costs[..count].find_min_by(cost => cost) else panic("there's a level left"))
}
