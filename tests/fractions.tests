// Puts the package's fractions in the model's terms, so that the model needn't know of them.

import wavecount { Fraction }
import ./model { Rational }

pub fn rational(x: Fraction) -> Rational { model.rational(x.numerator, x.denominator) }

pub fn rationals(xs: [Fraction]) -> List<Rational> { xs.map(rational) }

// Writes fractions in lowest terms, as in "1/2 3/1".
pub fn in_lowest_terms(xs: [Fraction]) -> Text {
  rationals(xs).map(x => "{x.top}/{x.bottom}").join(" ")
}

// Writes a fix's quantities, and then each row of their covariance.
pub fn shown_correction(fix: wavecount.PartialFix) -> Text {
  ([fix.quantities] + fix.covariance).map(row => in_lowest_terms(row)).join("; ")
}
