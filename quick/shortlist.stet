// The vectors that a walk has found and can't rule out.

import ./cost { Cost }

// A vector, by its miss at each level. A vector always has the same misses, however it's reached.
pub data Leaf { misses: List<F64>, cost: Cost }

pub type Shortlist {
  // The radius is this many times the second leaf's cost.
  widening: F64,
  // Cheapest first.
  pub readonly leaves: List<Leaf> = [],
  // Anything that costs more than this is truly farther than two of the leaves.
  pub readonly radius: Cost = Cost { high: F64.infinity() },
  // True once so many vectors have been nearly tied that sharper bounds would be quicker.
  pub readonly is_crowded: Bool = false,
}

pub fn Shortlist.new(margin_bits: Size) -> Shortlist {
  Shortlist { widening: 1.0 + (1.0).ldexp(-margin_bits) }
}

pub fn Shortlist.offer(edit self, take leaf: Leaf) {
  if @leaves.any(held => held.misses == leaf.misses) { return }
  @leaves.insert(@leaves.count(held => leaf.cost.minus(held.cost) >= 0.0), leaf)
  if @leaves.size < 2 { return }
  radius = @leaves[1].cost.times(@widening)
  @leaves.retain(held => radius.minus(held.cost) >= 0.0)
  @radius = radius

  // Whole estimates of independent counts aren't a crowd, since they have two runners-up a level.
  if @leaves.size > 2 * @leaves[0].misses.size + 16 { @is_crowded = true }
}

// Takes in what another walk has found. That one may have passed over leaves if it was crowded, so
// this one stays crowded.
pub fn Shortlist.merge(edit self, other: Shortlist) {
  for leaf in other.leaves { @offer(leaf) }
  @is_crowded = @is_crowded or other.is_crowded
}
