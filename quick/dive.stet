// Finds two good vectors without searching, which give a walk its first reach.

import ./path { Path }
import ./shortlist { Shortlist }
import ./tree { Tree, miss_at, moved }

// A runner-up usually leaves the best vector's path at one of this many last levels.
const turn_levels = 16

// Offers the vector that takes the nearest count at each level, and the best of those that *turn*
// to the next nearest at just one.
pub simd fn offer_two(tree: Tree, estimates: [F64], edit found: Shortlist) {
  var path = Path.new(tree, estimates)
  size = estimates.size
  while path.level < size - turn_levels { path.fix(tree, 0.0) }

  turn = best_turn(path, tree)
  while path.level < turn { path.fix(tree, 0.0) }
  var other = copy path
  other.fix(tree, 1.0)
  found.offer(path.finish(tree))
  found.offer(other.finish(tree))
}

// Tries each level that's left as the turn, one in each lane, and returns the cheapest.
inline fn best_turn(path: Path, tree: Tree) -> Size {
  count = tree.scales.size - path.level
  var centers = [[0.0; turn_levels]; turn_levels], costs = [0.0; turn_levels]
  for i in 0..count { centers[i] = [path.centers[path.level + i]; turn_levels] }
  for i in 0..count {
    var misses = copy centers[i]
    scale = tree.scales[path.level + i]
    for k in 0..turn_levels {
      misses[k] = miss_at(misses[k], if k == i { 1.0 } else { 0.0 })
    }

    for k in 0..turn_levels { costs[k] += (misses[k] * scale) * (misses[k] * scale) }
    couplings = tree.couplings.row(path.level + i)[path.level..]
    for j in i + 1..count {
      coupling = couplings[j]
      for k in 0..turn_levels { centers[j][k] = moved(centers[j][k], coupling, misses[k]) }
    }
  }

  path.level + (costs[..count].find_min_by(cost => cost) else panic("there's a level left"))
}
