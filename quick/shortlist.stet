// The vectors that a walk has found and can't rule out.

import ./tree { Cost }

// A vector, by its miss at each level. A vector always has the same misses, however it's reached.
pub data Leaf { misses: List<F64>, cost: Cost }

pub type Shortlist {
  margin_bits: Size,
  // Cheapest first.
  pub readonly leaves: List<Leaf> = [],
  // Anything that costs more than this is truly farther than two of the leaves.
  pub readonly radius: Cost = i128.max_value(),
}

pub fn Shortlist.new(margin_bits: Size) -> Shortlist { Shortlist { margin_bits } }

pub fn Shortlist.offer(edit self, take leaf: Leaf) {
  if @leaves.has(leaf) { return }
  @leaves.insert(@leaves.count(held => held.cost <= leaf.cost), leaf)
  if @leaves.size < 2 { return }
  radius = @leaves[1].cost + (@leaves[1].cost >> @margin_bits)
  @leaves.retain(held => held.cost <= radius)
  @radius = radius
}

// Returns true if so many vectors are nearly tied that sharper bounds would be quicker. Whole
// estimates of independent counts aren't enough for that, since they have two runners-up a level.
pub fn Shortlist.is_crowded(self) -> Bool { @leaves.size > 2 * @leaves[0].misses.size + 16 }
