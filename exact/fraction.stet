// Exact fractions, and the exact values of floats.

import big { Integer }

// A fraction isn't kept in lowest terms, so use `compare` on two with different denominators.
pub data Fraction { numerator: Integer, denominator: Integer } where denominator.sign() > 0

// Returns the exact value of a finite float.
pub fn Fraction.from_float(x: F64) -> Fraction {
  require x.is_finite()

  places = binary_places([x])
  Fraction { numerator: scaled(x, places), denominator: power_of_two(places) }
}

// Returns -1, 0 or 1, as this fraction is less than, equal to or greater than `other`.
pub fn Fraction.compare(self, other: Fraction) -> Int {
  claim result
    == (
      @numerator.value() * other.denominator.value()
        - other.numerator.value() * @denominator.value()
    ).sign()

  if @denominator == other.denominator { return @numerator.compare(other.numerator) }
  @numerator.mul(other.denominator).compare(other.numerator.mul(@denominator))
}

// Returns the nearest float, which is infinite if the fraction is beyond the largest one.
pub fn Fraction.to_float(self) -> F64 {
  @numerator.divide_to_float(@denominator) else (F64(@numerator.sign()) * F64.infinity())
}

// Returns the nearest whole number and what's left over, which is at least -1/2 and below 1/2.
pub fn Fraction.split_at_nearest(self) -> (Integer, Fraction) {
  division = @numerator.div_rem_floor(@denominator) else panic("the denominator is positive")
  if division.remainder.shl(1).compare(@denominator) < 0 {
    return (
      division.quotient,
      Fraction { numerator: division.remainder, denominator: @denominator },
    )
  }

  rest = Fraction { numerator: division.remainder.sub(@denominator), denominator: @denominator }
  (division.quotient.add_int(1), rest)
}

pub fn power_of_two(exponent: Size) -> Integer { Integer.from_int(1).shl(exponent) }

// Returns how many binary places it takes to write all of these finite floats exactly.
pub fn binary_places(xs: [F64]) -> Size {
  var places: Size = 0
  for x in xs { places = max(places, -split(x).1) }
  places
}

// Returns x * 2^places, which has to be a whole number.
pub fn scaled(x: F64, places: Size) -> Integer {
  (odd, exponent) = split(x)
  Integer.from_int(odd).shl(exponent + places)
}

// Splits a finite float into an odd number and the power of two that multiplies it. Zero is (0, 0).
fn split(x: F64) -> (Int, Int) {
  if x == 0.0 { return (0, 0) }
  (fraction, exponent) = x.frexp()
  digits = (fraction * F64(1 << 53)).to_int() else panic("the float is finite")
  zeros = digits.trailing_zeros()
  (digits >> zeros, exponent - 53 + zeros)
}
