// The rule that says whether the closest counts can be trusted.

import ../numbers/fraction { Fraction, units, units_in_one }

pub type Verdict =
  // The search finished, and the runner-up is worse than the best by at least the ratio.
  | accepted
  // The search finished with one best vector, but the runner-up is too close to it.
  | too_close
  // The search finished, and the best and the runner-up are exactly as close as each other.
  | tie
  // The search ran out of steps, so there may be closer vectors than the two that it found.
  | unfinished
  // The search ran out of steps, and the two closest vectors that it found are tied.
  | unfinished_tie

pub spec fn is_equal(a: Fraction, b: Fraction) -> Bool {
  a.numerator.value() * b.denominator.value() == b.numerator.value() * a.denominator.value()
}

pub spec fn is_less(a: Fraction, b: Fraction) -> Bool {
  a.numerator.value() * b.denominator.value() < b.numerator.value() * a.denominator.value()
}

pub spec fn is_at_most(a: Fraction, b: Fraction) -> Bool { not is_less(b, a) }

pub proof fn at_most_is_transitive(a: Fraction, b: Fraction, c: Fraction) {
  claim if is_at_most(a, b) and is_at_most(b, c) { is_at_most(a, c) }
}

// Says that runner_up >= ratio * best.
pub spec fn is_worse_by(runner_up: Fraction, best: Fraction, ratio: F64) -> Bool {
  runner_up.numerator.value() * units_in_one() * best.denominator.value()
    >= units(ratio) * best.numerator.value() * runner_up.denominator.value()
}

// Judges a search by the squared distances of the two closest vectors that it found.
pub fn judge(best: Fraction, runner_up: Fraction, ratio: F64, is_finished: Bool) -> Verdict {
  claim (result is :accepted)
    == (is_finished and is_less(best, runner_up) and is_worse_by(runner_up, best, ratio))
  claim (result is :tie | :unfinished_tie) == is_equal(best, runner_up)
  claim (result is :unfinished | :unfinished_tie) == not is_finished

  order = best.compare(runner_up)
  if not is_finished {
    return if order == 0 { :unfinished_tie } else { :unfinished }
  }

  if order == 0 { return :tie }

  needed = fraction.product(Fraction.from_float(ratio), best)
  if order < 0 and runner_up.compare(needed) >= 0 { :accepted } else { :too_close }
}
