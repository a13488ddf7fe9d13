// The mean of two mirrored entries, which is what both of them stand for. It's often not a float.

import big { Integer, power }
import ./fraction { units, units_in_one }

// Returns how many binary places it takes to write the mean of two finite floats exactly.
pub fn binary_places(a: F64, b: F64) -> Size {
  if a == b { return fraction.binary_places([a]) }

  places = fraction.binary_places([a, b])
  sum = fraction.scaled(a, places).add(fraction.scaled(b, places))
  zeros = sum.magnitude.trailing_zeros() else return 0
  max(places + 1 - zeros, 0)
}

// Returns their mean times 2^places, which has to be a whole number.
pub fn scaled(a: F64, b: F64, places: Size) -> Integer {
  claim 2 * result.value() * units_in_one() == (units(a) + units(b)) * power(2, places)

  if a.bits() == b.bits() { return fraction.scaled(a, places) }

  extra = fraction.binary_places([a, b])
  sum = fraction.scaled(a, places + extra).add(fraction.scaled(b, places + extra))
  mean = sum.shr(extra + 1)
  if mean.shl(extra + 1).compare(sum) != 0 { panic("there are places enough for the mean") }
  proof {
    big.exponents_add(2, places, extra)
    prove (2 * mean.value() * units_in_one()) * power(2, extra)
      == ((units(a) + units(b)) * power(2, places)) * power(2, extra)
  }

  mean
}

// Returns the float that's nearest to their mean.
pub fn rounded(a: F64, b: F64) -> F64 {
  sum = a + b
  if sum.is_finite() { sum / 2.0 } else { a / 2.0 + b / 2.0 }
}

// Returns a + b - 2 * rounded(a, b), exactly, unless that sum overflows. This is Dekker's trick.
// It's twice what the rounding lost, since the loss itself may be half of the smallest float.
pub fn rest(a: F64, b: F64) -> F64 {
  (larger, smaller) = if a.abs() >= b.abs() { (a, b) } else { (b, a) }
  (larger - 2.0 * rounded(a, b)) + smaller
}
