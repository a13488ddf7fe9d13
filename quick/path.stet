// One vector, fixed a level at a time. Every leaf is made this way, so a vector's misses are always
// the same floats.

import ./cost { Cost }
import ./grid { load, store }
import ./shortlist { Leaf }
import ./tree { Tree, fraction_of, miss_at, moved }

pub type Path {
  // These are misses for the levels that are fixed.
  pub readonly centers: List<F64>,
  pub readonly level: Size = 0,
  cost: Cost = Cost {},
}

pub inline fn Path.new(tree: Tree, estimates: [F64]) -> Path {
  var centers = List.filled(tree.couplings.stride, 0.0)
  for i, estimate in estimates { centers[i] = fraction_of(estimate) }
  Path { centers }
}

// Takes the count at an offset from the next level's nearest.
pub inline fn Path.fix(edit self, tree: Tree, offset: F64) {
  level = @level
  miss = miss_at(@centers[level], offset)
  couplings = tree.couplings.row(level)
  for at in level & ~7..couplings.size by 8 {
    var lanes = load(@centers, at)
    pulls = load(couplings, at)
    for k in 0..8 {
      center = moved(lanes[k], pulls[k], miss)
      lanes[k] = if at + k > level { center } else if at + k == level { miss } else { lanes[k] }
    }

    store(edit @centers, at, lanes)
  }

  @cost = @cost.plus_square(miss * tree.scales[level])
  @level += 1
}

// Returns what the levels that are fixed would cost with one more.
pub inline fn Path.cost_with(self, tree: Tree, offset: F64) -> F64 {
  @cost.plus_square(miss_at(@centers[@level], offset) * tree.scales[@level]).high
}

// Returns the least that any way to finish it can cost, once it has fixed a level.
pub inline fn Path.least_cost(self, tree: Tree) -> F64 {
  // The levels that are fixed have no weight.
  weights = tree.weights.row(@level - 1)
  var ahead = [0.0; 8]
  for at in @level & ~7..weights.size by 8 {
    (centers, lanes) = (load(@centers, at), load(weights, at))
    for k in 0..8 {
      ahead[k] = (centers[k] * lanes[k]).mul_add(centers[k], ahead[k])
    }
  }

  @cost.high + ahead.sum()
}

// Takes the nearest count at each level that's left.
pub inline fn Path.finish(take self, tree: Tree) -> Leaf {
  while @level < tree.scales.size { @fix(tree, 0.0) }
  @centers.truncate(@level)
  Leaf { misses: @centers, cost: @cost }
}
