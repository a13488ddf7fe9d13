// The vectors that a walk has found and can't rule out.

import ./cost { Cost }

// A vector, by its miss at each level. A vector always has the same misses, however it's reached.
pub data Leaf { misses: List<F64>, cost: Cost }

// A partial fix has no use for a runner-up that's worse than the best by both of these.
pub data Rule { ratio: F64, gap: F64 }

pub type Shortlist {
  // The radius is this many times the second leaf's cost.
  widening: F64,
  pub readonly rule: Rule?,
  // Cheapest first.
  pub readonly leaves: List<Leaf> = [],
  // Anything that costs more than this is truly farther than two of the leaves.
  pub readonly radius: Cost = Cost { high: F64.infinity() },
  // How far a walk has to look. That's the radius, unless a rule ends the first leaf's rivals
  // sooner.
  pub readonly reach: Cost = Cost { high: F64.infinity() },
  // True once so many vectors have been nearly tied that sharper bounds would be quicker.
  pub readonly is_crowded: Bool = false,
}
  // The radius always rests on two leaves that it still holds, and they're different vectors.
  claim identical(
    @radius,
    if @leaves.size < 2 { Cost { high: F64.infinity() } } else { @leaves[1].cost.times(@widening) },
  )
  claim @rule is not none or identical(@reach, @radius)
  claim every j in 0..@leaves.size {
    every i in 0..j { @leaves[i].misses != @leaves[j].misses }
  }
  claim every method {
    (@is_crowded or not old @is_crowded) and identical(@rule, old @rule)
  }

// Says that it holds a leaf's vector, or else that the leaf is beyond its radius.
pub spec fn Shortlist.accounts_for(self, leaf: Leaf) -> Bool {
  (any held in @leaves { identical(held, leaf) or held.misses == leaf.misses })
    or @radius.minus(leaf.cost) < 0.0
}

pub fn Shortlist.new(margin_bits: Size, rule: Rule? = none) -> Shortlist {
  claim identical(result.rule, rule)

  Shortlist { widening: 1.0 + (1.0).ldexp(-margin_bits), rule }
}

pub fn Shortlist.offer(edit self, take leaf: Leaf) {
  // It drops only what's beyond its radius, and makes nothing up.
  claim @accounts_for(leaf)
  claim every earlier in old @leaves { @accounts_for(earlier) }
  claim every held in @leaves {
    identical(held, leaf) or any earlier in old @leaves { identical(held, earlier) }
  }

  if @leaves.any(held => held.misses == leaf.misses) { return }
  @leaves.insert(@leaves.count(held => leaf.cost.minus(held.cost) >= 0.0), leaf)
  if @leaves.size < 2 { return }
  @radius = @leaves[1].cost.times(@widening)
  @reach = @radius
  if @rule is some(rule) {
    // One margin takes in any vector that's truly as close as the first leaf, and so the best. The
    // second usually takes in every contender, which `reaches` finds out.
    first = @leaves[0].cost.high
    cutoff = max(rule.ratio * first, first + rule.gap) * @widening * @widening
    if cutoff < @radius.high { @reach = Cost { high: cutoff } }
  }

  while @leaves.size > 2 and @radius.minus(@leaves[@leaves.size - 1].cost) < 0.0 {
    _ = @leaves.pop()
  }

  // Whole estimates of independent counts aren't a crowd, since they have two runners-up a level.
  if @leaves.size > 2 * @leaves[0].misses.size + 16 { @is_crowded = true }
}

// Says whether a finished search has seen the runner-up, or else all that costs at most this.
pub fn Shortlist.reaches(self, cost: F64) -> Bool { @reach == @radius or cost <= @reach.high }

// Takes in what another walk has found. That one may have passed over leaves if it was crowded, so
// this one stays crowded.
pub fn Shortlist.merge(edit self, other: Shortlist) {
  claim @is_crowded or not other.is_crowded
  claim Shortlist.offer.calls.size == other.leaves.size

  for leaf in other.leaves { @offer(leaf) }
  @is_crowded = @is_crowded or other.is_crowded
}
