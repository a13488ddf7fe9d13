// The rule that says which vectors are too near the best to be ruled out of a partial fix.

import ../numbers/fraction { Fraction, units, units_in_one }
import ./verdict { is_at_most, is_less, is_worse_by }

// Says that distance >= best + gap.
spec fn is_behind_by(distance: Fraction, best: Fraction, gap: F64) -> Bool {
  distance.numerator.value() * best.denominator.value() * units_in_one()
    >= (best.numerator.value() * units_in_one() + units(gap) * best.denominator.value())
      * distance.denominator.value()
}

// Says that a distance is strictly farther than the best, and worse by both the ratio and the gap.
pub spec fn is_ruled_out(distance: Fraction, best: Fraction, ratio: F64, gap: F64) -> Bool {
  is_less(best, distance)
    and is_worse_by(distance, best, ratio)
    and is_behind_by(distance, best, gap)
}

pub type Cutoff {
  // The smallest distance of any vector.
  pub readonly best: Fraction,
  // The larger of ratio * best and best + gap.
  pub readonly distance: Fraction,
  pub readonly ratio: F64,
  pub readonly gap: F64,
}
  claim every other: Fraction {
    is_at_most(@distance, other)
      == (is_worse_by(other, @best, @ratio) and is_behind_by(other, @best, @gap))
  }

pub fn Cutoff.new(best: Fraction, ratio: F64, gap: F64) -> Cutoff {
  require ratio.is_finite(), gap.is_finite()
  claim result.best == best and identical(result.ratio, ratio) and identical(result.gap, gap)

  by_ratio = fraction.product(best, Fraction.from_float(ratio))
  by_gap = fraction.sum(best, Fraction.from_float(gap))
  prove every other: Fraction {
    is_at_most(by_ratio, other) == is_worse_by(other, best, ratio)
  } by {
    same_as_ratio(other, best, Fraction.from_float(ratio), ratio, by_ratio)
  }

  prove every other: Fraction { is_at_most(by_gap, other) == is_behind_by(other, best, gap) } by {
    same_as_gap(other, best, Fraction.from_float(gap), gap, by_gap)
  }

  prove every other: Fraction {
    if is_at_most(by_gap, by_ratio) and is_at_most(by_ratio, other) { is_at_most(by_gap, other) }
  }

  Cutoff {
    best,
    distance: if by_ratio.compare(by_gap) > 0 { by_ratio } else { by_gap },
    ratio,
    gap,
  }
}

// Says whether a vector at this distance is a *contender*. If it isn't, nor is any that's farther.
pub fn Cutoff.admits(self, distance: Fraction) -> Bool {
  claim result == not is_ruled_out(distance, @best, @ratio, @gap)

  distance.compare(@distance) < 0 or distance.compare(@best) <= 0
}

// With no gap, a runner-up is ruled out exactly when the verdict would accept the best.
pub proof fn no_gap_is_the_verdict(best: Fraction, runner_up: Fraction, ratio: F64) {
  claim if verdict.judge(best, runner_up, ratio, true) returns judged {
    is_ruled_out(runner_up, best, ratio, 0.0) == (judged is :accepted)
  }
}

// That's why a search can stop at a prefix or a runner-up that's ruled out.
pub proof fn farther_is_ruled_out_too(cutoff: Cutoff, near: Fraction, far: Fraction) {
  require is_at_most(near, far)
  claim if not cutoff.admits(near) { not cutoff.admits(far) }
}

proof fn same_as_ratio(
  other: Fraction,
  best: Fraction,
  x: Fraction,
  ratio: F64,
  by_ratio: Fraction,
) {
  require x.numerator.value() * units_in_one() == units(ratio) * x.denominator.value()
  require by_ratio.numerator.value() == best.numerator.value() * x.numerator.value()
  require by_ratio.denominator.value() == best.denominator.value() * x.denominator.value()
  claim is_at_most(by_ratio, other) == is_worse_by(other, best, ratio)
}

proof fn same_as_gap(other: Fraction, best: Fraction, x: Fraction, gap: F64, by_gap: Fraction) {
  require x.numerator.value() * units_in_one() == units(gap) * x.denominator.value()
  require by_gap.numerator.value()
    == best.numerator.value() * x.denominator.value()
      + x.numerator.value() * best.denominator.value()
  require by_gap.denominator.value() == best.denominator.value() * x.denominator.value()
  claim is_at_most(by_gap, other) == is_behind_by(other, best, gap)

  same_sign(
    other.numerator.value() * by_gap.denominator.value()
      - by_gap.numerator.value() * other.denominator.value(),
    units_in_one(),
    other.numerator.value() * best.denominator.value() * units_in_one()
      - (best.numerator.value() * units_in_one() + units(gap) * best.denominator.value())
        * other.denominator.value(),
    x.denominator.value(),
  )
}

pub proof fn same_sign(a: Int, a_scale: Int, b: Int, b_scale: Int) {
  require a_scale > 0, b_scale > 0, a * a_scale == b * b_scale
  claim (a >= 0) == (b >= 0)
}
