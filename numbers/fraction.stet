// Exact fractions, and the exact values of floats.

import big { Integer, power }

// Every finite float is a whole number of *units*, each of which is 2^-most_places.
pub const most_places = 1074

// Returns a finite float's value in units, as IEEE 754 defines it.
pub spec fn units(x: F64) -> Int {
  bits = x.bits()
  (field, fraction) = (Int((bits >> 52) & 0x7ff), Int(bits & ((1 << 52) - 1)))
  size = if field == 0 { fraction } else { ((1 << 52) + fraction) * power(2, field - 1) }
  if bits >> 63 == 1 { -size } else { size }
}

pub spec fn units_in_one() -> Int {
  opaque

  claim result > 0

  power(2, most_places)
}

pub proof fn differ_in_units(a: F64, b: F64) {
  require a.is_finite(), b.is_finite(), a != b
  claim units(a) != units(b)

  (x, y) = (a.bits(), b.bits())
  (x_field, x_fraction) = (Int((x >> 52) & 0x7ff), Int(x & ((1 << 52) - 1)))
  (y_field, y_fraction) = (Int((y >> 52) & 0x7ff), Int(y & ((1 << 52) - 1)))
  sizes_rise(x_field, x_fraction, y_field, y_fraction)
  sizes_rise(y_field, y_fraction, x_field, x_fraction)
}

proof fn sizes_rise(field: Int, fraction: Int, later_field: Int, later_fraction: Int) {
  require field >= 0, later_field >= 0, 0 <= fraction < 1 << 52, 0 <= later_fraction < 1 << 52

  spec size = if field == 0 { fraction } else { ((1 << 52) + fraction) * power(2, field - 1) }
  spec later_size = if later_field == 0 {
    later_fraction
  } else {
    ((1 << 52) + later_fraction) * power(2, later_field - 1)
  }

  claim if field < later_field or (field == later_field and fraction < later_fraction) {
    0 <= size < later_size
  }
}

// A fraction isn't kept in lowest terms, so use `compare` on two with different denominators.
pub data Fraction { numerator: Integer, denominator: Integer } where denominator.sign() > 0

// Returns the exact value of a finite float.
pub fn Fraction.from_float(x: F64) -> Fraction {
  require x.is_finite()
  claim result.numerator.value() * units_in_one() == units(x) * result.denominator.value()

  places = binary_places([x])
  Fraction { numerator: scaled(x, places), denominator: power_of_two(places) }
}

// Returns digits * 2^exponent.
pub fn Fraction.from_binary(digits: Int, exponent: Int) -> Fraction {
  Fraction {
    numerator: Integer.from_int(digits).shl(max(exponent, 0)),
    denominator: power_of_two(max(-exponent, 0)),
  }
}

// Returns -1, 0 or 1, as this fraction is less than, equal to or greater than `other`.
pub fn Fraction.compare(self, other: Fraction) -> Int {
  claim result
    == (
      @numerator.value() * other.denominator.value()
        - other.numerator.value() * @denominator.value()
    ).sign()

  if @denominator == other.denominator { return @numerator.compare(other.numerator) }

  // The distances in a table of tiny numbers end in many zeros, which would only slow the products.
  zeros = min(zero_words(@numerator), zero_words(other.numerator))
  if zeros == 0 {
    return compare_products(@numerator, other.denominator, other.numerator, @denominator)
  }

  (own, others) = (without_words(@numerator, zeros), without_words(other.numerator, zeros))
  compare_products(own, other.denominator, others, @denominator)
}

// Compares a * b with c * d.
fn compare_products(a: Integer, b: Integer, c: Integer, d: Integer) -> Int {
  claim result == (a.value() * b.value() - c.value() * d.value()).sign()

  a.mul(b).compare(c.mul(d))
}

// Returns how many words of zeros a number ends in. Zero has no words.
fn zero_words(x: Integer) -> Size { x.magnitude.limbs.find_where(word => word != 0) else 0 }

// Drops some of the words of zeros that a number ends in.
fn without_words(x: Integer, count: Size) -> Integer {
  proved require count < x.magnitude.limbs.size, x.magnitude.limbs[..count].all(word => word == 0)
  claim x.value() == result.value() * big.place_value(2 * count)

  proof big.value_split_at_limb(x.magnitude.limbs, count)
  proof big.value_of_zeros(x.magnitude.limbs[..count])
  Integer.from_sign_and_magnitude(x.negative, big.Nat.from_limbs(x.magnitude.limbs[count..]))
}

// Returns the nearest float, which is infinite if the fraction is beyond the largest one.
pub fn Fraction.to_float(self) -> F64 {
  @numerator.divide_to_float(@denominator) else (F64(@numerator.sign()) * F64.infinity())
}

pub fn sum(a: Fraction, b: Fraction) -> Fraction {
  Fraction {
    numerator: a.numerator.mul(b.denominator).add(b.numerator.mul(a.denominator)),
    denominator: a.denominator.mul(b.denominator),
  }
}

pub fn difference(a: Fraction, b: Fraction) -> Fraction {
  sum(a, Fraction { ..b, numerator: b.numerator.neg() })
}

// Returns x * 2^exponent.
pub fn shifted(x: Fraction, exponent: Size) -> Fraction {
  Fraction { ..x, numerator: x.numerator.shl(exponent) }
}

pub fn product(a: Fraction, b: Fraction) -> Fraction {
  Fraction {
    numerator: a.numerator.mul(b.numerator),
    denominator: a.denominator.mul(b.denominator),
  }
}

// Returns a fraction's size to about 50 bits, in much less time than `to_float` takes.
pub fn rough_size(x: Fraction) -> F64 {
  (top, bottom) = (x.numerator.magnitude.limbs[..], x.denominator.magnitude.limbs[..])
  (leading_words(top) / leading_words(bottom)).ldexp(64 * (top.size - bottom.size))
}

fn leading_words(limbs: [u64]) -> F64 {
  F64(limbs.last() else 0) + F64(limbs.get(limbs.size - 2) else 0) / (F64(1 << 32) * F64(1 << 32))
}

// Returns the nearest whole number and what's left over, which is at least -1/2 and below 1/2.
pub fn Fraction.split_at_nearest(self) -> (Integer, Fraction) {
  spec left = result.1.numerator.value()
  spec denominator = @denominator.value()
  claim result.1.denominator == @denominator and -denominator <= 2 * left < denominator
  claim result.0.value() * denominator + left == @numerator.value()

  division = @numerator.div_rem_floor(@denominator) else panic("the denominator is positive")
  if division.remainder.shl(1).compare(@denominator) < 0 {
    return (
      division.quotient,
      Fraction { numerator: division.remainder, denominator: @denominator },
    )
  }

  rest = Fraction { numerator: division.remainder.sub(@denominator), denominator: @denominator }
  (division.quotient.add_int(1), rest)
}

pub fn power_of_two(exponent: Size) -> Integer {
  claim result.value() == power(2, exponent)

  Integer.from_int(1).shl(exponent)
}

// Returns how many binary places it takes to write all of these finite floats exactly.
pub fn binary_places(xs: [F64]) -> Size {
  var places: Size = 0
  for x in xs { places = max(places, -split(x).1) }
  places
}

// Returns x * 2^places, which has to be a whole number.
pub fn scaled(x: F64, places: Size) -> Integer {
  claim result.value() * units_in_one() == units(x) * power(2, places)

  (odd, exponent) = split(x)
  proof if exponent + places >= 0 {
    big.exponents_add(2, exponent + places, most_places)
    big.exponents_add(2, exponent + most_places, places)
  }

  Integer.from_int(odd).shl(exponent + places)
}

// Splits a finite float into an odd number and the power of two that multiplies it. Zero is (0, 0).
fn split(x: F64) -> (Int, Int) {
  claim result.1 >= -most_places and units(x) == result.0 * power(2, result.1 + most_places)

  bits = x.bits()
  (field, fraction) = (Int((bits >> 52) & 0x7ff), Int(bits & ((1 << 52) - 1)))
  digits = if field == 0 { fraction } else { (1 << 52) + fraction }
  if digits == 0 { return (0, 0) }

  zeros = digits.trailing_zeros()
  (odd, shift) = (digits >> zeros, max(field - 1, 0))
  prove digits == odd << zeros by bits
  proof big.power_of_two_is_shift(zeros)
  proof big.exponents_add(2, zeros, shift)
  (if bits >> 63 == 1 { -odd } else { odd }, zeros + shift - most_places)
}
