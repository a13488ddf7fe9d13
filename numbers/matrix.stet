// Matrices of big integers, as lists of rows.

import big { Integer }

pub type Matrix = List<List<Integer>>

// Divides by a positive number that's known to leave no remainder.
pub fn divide_exactly(dividend: Integer, divisor: Integer) -> Integer {
  division = dividend.div_rem_truncated(divisor) else panic("the divisor is positive")
  division.quotient
}

pub fn identity(size: Size) -> Matrix {
  List.filled_by(size, i => List.filled_by(size, j => Integer.from_int(Int(i == j))))
}

pub fn transposed(square: Matrix) -> Matrix {
  List.filled_by(square.size, j => square.map(row => row[j]))
}

// Adds `multiple` times one row to another. If `from` is shorter, the rest of `to` is left alone.
pub fn add_multiple(edit to: [Integer], from: [Integer], multiple: Integer) {
  for j, x in from { to[j] = to[j].add(x.mul(multiple)) }
}
