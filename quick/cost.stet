// Squared distances in two words, so that adding up the levels' costs loses nothing to rounding.

// The number high + low, where `low` is about as small as the rounding in `high`.
pub data Cost { high: F64 = 0.0, low: F64 = 0.0 }

// Adds x², keeping what rounding takes from the square and from the sum.
pub inline fn Cost.plus_square(self, x: F64) -> Cost {
  square = x * x
  high = @high + square
  kept = high - @high
  lost = (@high - (high - kept)) + (square - kept)
  Cost { high, low: @low + (lost + x.mul_add(x, -square)) }
}

// Returns how far this is above another cost.
pub inline fn Cost.minus(self, other: Cost) -> F64 { (@high - other.high) + (@low - other.low) }

pub inline fn Cost.times(self, factor: F64) -> Cost {
  high = @high * factor
  Cost { high, low: @low.mul_add(factor, @high.mul_add(factor, -high)) }
}
