// Two-word fixed-point numbers.

import big { Integer }

// A number times 2^64. An *ulp* is 2^-64.
pub type Fixed = i128

pub const one: Fixed = 1 << 64

// A number within ±1/2, times 2^63.
pub type Small = Int where -(1 << 62) <= it <= 1 << 62

// A number from 0 to 1, times 2^52.
pub type Scale = Int where 0 <= it <= 1 << 52

pub const scale_bits = 52

pub spec fn is_rounded_down(x: Int, numerator: Int, denominator: Int) -> Bool {
  x * denominator <= numerator * (1 << 63) < (x + 1) * denominator
}

// Returns a fraction within ±1/2, rounded down by less than 2 ulps.
pub fn small(numerator: Integer, denominator: Integer) -> Small {
  claim if denominator.value() > 0 {
    is_rounded_down(result, numerator.value(), denominator.value())
  }

  shifted_quotient(numerator, denominator, 63).to_int() else panic("the fraction is within ±1/2")
}

// Returns numerator * 2^shift / denominator, rounded down.
pub fn shifted_quotient(numerator: Integer, denominator: Integer, shift: Int) -> Integer {
  shifted = if shift >= 0 { numerator.shl(shift) } else { numerator.shr(-shift) }
  division = shifted.div_rem_floor(denominator) else panic("the denominator is positive")
  division.quotient
}

// Returns a product, rounded down by less than an ulp.
pub fn times(x: Fixed, y: Small) -> Fixed {
  claim result * (1 << 63) <= x * y < (result + 1) * (1 << 63)

  i128(Int(x >> 64)) * y * 2 + ((i128(u64.wrap(x)) * y) >> 63)
}

// A Fixed as its nearest whole number and the rest, which is in ulps and so within ±1/2.
pub data Parts { whole: Int, rest: Int }

pub inline fn parts(x: Fixed) -> Parts {
  claim result.whole * one + result.rest == x

  Parts { whole: Int((x + one / 2) >> 64), rest: Int.wrap(x) }
}
