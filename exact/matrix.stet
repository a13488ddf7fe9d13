// Matrices of big integers, as lists of rows.

import big { Integer }

pub type Matrix = List<List<Integer>>

// Divides by a positive number that's known to leave no remainder.
pub fn divide_exactly(dividend: Integer, divisor: Integer) -> Integer {
  division = dividend.div_rem_truncated(divisor) else panic("the divisor is positive")
  division.quotient
}
