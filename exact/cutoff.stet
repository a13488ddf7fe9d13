// The rule that says which vectors are too near the best to be ruled out of a partial fix.

import ./fraction { Fraction }

pub type Cutoff {
  // The smallest distance of any vector.
  best: Fraction,
  // The larger of ratio * best and best + gap.
  pub readonly distance: Fraction,
}

pub fn Cutoff.new(best: Fraction, ratio: F64, gap: F64) -> Cutoff {
  require ratio.is_finite(), gap.is_finite()

  by_ratio = fraction.product(best, Fraction.from_float(ratio))
  by_gap = fraction.sum(best, Fraction.from_float(gap))
  Cutoff { best, distance: if by_ratio.compare(by_gap) > 0 { by_ratio } else { by_gap } }
}

// Says whether a vector at this distance is a *contender*. If it isn't, nor is any that's farther.
pub fn Cutoff.admits(self, distance: Fraction) -> Bool {
  distance.compare(@distance) < 0 or distance.compare(@best) <= 0
}
