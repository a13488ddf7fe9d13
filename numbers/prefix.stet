// Exact distances, worked out one level at a time.

import big { Integer }
import ./factors { Factors }
import ./fraction { Fraction }
import ./words { Divider }

// A choice of counts for the first few levels. Below, m is the minor of the levels that are fixed.
pub type Prefix {
  pub readonly counts: List<Integer>,
  // The denominator of the estimates that it started from.
  unit: Integer,
  // Over m * unit, these are the estimates of the other levels, given the counts so far.
  centers: List<Integer>,
  // Over m * unit², this is what the counts so far add to the squared distance.
  cost: Integer,
}

// Starts with no counts fixed, for the estimates numerators[i] / unit.
pub fn Prefix.new(take numerators: List<Integer>, take unit: Integer) -> Prefix {
  Prefix { counts: [], unit, centers: numerators, cost: Integer.from_int(0) }
}

// The first level that isn't fixed.
pub fn Prefix.level(self) -> Size { @counts.size }

// Returns the estimate of a level that isn't fixed, given the counts so far.
pub fn Prefix.center(self, factors: Factors, level: Size) -> Fraction {
  Fraction {
    numerator: @centers[level - @level()],
    denominator: factors.minors[@level()].mul(@unit),
  }
}

// Fixes the next level, by one more step of the elimination that made the factors.
pub fn Prefix.fix(edit self, factors: Factors, take count: Integer) {
  level = @level()
  previous = factors.minors[level]
  pivot = factors.minors[level + 1]
  overshoot = count.mul(@unit).mul(previous).sub(@centers.remove(0))

  var largest = max(words.bits(pivot), words.bits(overshoot))
  for row in factors.couplings[level + 1..] { largest = max(largest, words.bits(row[level])) }
  product_bits = max(
    words.bits(pivot) + max(words.most_bits(@centers), words.bits(@cost)),
    words.bits(overshoot) + largest,
  )

  divider = Divider.new(previous, product_bits)
  (by_pivot, by_overshoot) = (divider.multiplier(pivot), divider.multiplier(overshoot))
  for i, row in factors.couplings[level + 1..] {
    @centers[i] = divider.combine(by_pivot, @centers[i], by_overshoot, row[level])
  }

  @cost = divider.combine(by_pivot, @cost, by_overshoot, overshoot)
  @counts.push(count)
}

// Returns the squared distance so far, where the factors are those of a table times 2^places.
// Fixing more levels never makes it smaller.
pub fn Prefix.distance(self, factors: Factors, places: Size) -> Fraction {
  Fraction {
    numerator: @cost.shl(places),
    denominator: factors.minors[@level()].mul(@unit).mul(@unit),
  }
}

// Returns about how many 64-bit words each of its numbers takes.
pub fn Prefix.words(self, factors: Factors) -> Size {
  factors.minors[@level()].magnitude.limbs.size + @unit.magnitude.limbs.size
}
