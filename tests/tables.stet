// Tables that many tests start from. They share no code with the package.

pub fn diagonal(variances: [F64]) -> List<List<F64>> {
  List.filled_by(variances.size, i => {
    List.filled_by(variances.size, j => if i == j { variances[i] } else { 0.0 })
  })
}

pub fn identity(size: Size) -> List<List<F64>> { diagonal(List.filled(size, 1.0)) }

// Entry (i, j) is 0.01 exp(-rate (i - j)²), so the covariances fade to the smallest floats there
// are.
pub fn fading(size: Size, rate: Int = 1) -> List<List<F64>> {
  List.filled_by(size, i => List.filled_by(size, j => 0.01 * F64(-rate * (i - j) * (i - j)).exp()))
}

// This is 81 L Lᵀ, where L has -4/9 everywhere below its diagonal. It's already reduced, and yet
// the entries of L's inverse grow with each row.
pub fn steep(size: Size) -> List<List<F64>> {
  List.filled_by(size, i => List.filled_by(size, j => {
    F64(16 * min(i, j) + if i == j { 81 } else { -36 })
  }))
}

pub fn over(divisor: F64, rows: [List<F64>]) -> List<List<F64>> {
  rows.map(row => row.map(x => x / divisor))
}

// Multiplies each row and its column by 2^shift.
pub fn scaled(rows: [List<F64>], shifts: [Int]) -> List<List<F64>> {
  List.filled_by(rows.size, i => List.filled_by(rows.size, j => {
    rows[i][j].ldexp(shifts[i] + shifts[j])
  }))
}

pub fn without_tiny_entries(rows: [List<F64>]) -> List<List<F64>> {
  rows.map(row => row.map(x => if x.abs() < 1e-30 { 0.0 } else { x }))
}
