// Square matrices of floats, padded with zeros to whole tiles of 8 by 8.

pub type Lanes = [F64; 8]

// The most by which one operation rounds, as a share of its result. Comments call it u.
pub const roundoff = F64.epsilon() / 2.0

pub data Grid { size: Size, stride: Size, cells: List<F64> }

pub fn Grid.zeros(size: Size) -> Grid {
  stride = size.round_up(8)
  Grid { size, stride, cells: List.filled(stride * stride, 0.0) }
}

pub fn Grid.of(rows: [List<F64>]) -> Grid {
  var grid = Grid.zeros(rows.size)
  for i, row in rows { grid.row(i)[..row.size].copy_from(row) }
  grid
}

pub inline fn Grid.row(self, i: Size) -> edit [F64] { @cells[i * @stride..(i + 1) * @stride] }

pub inline fn Grid.at(self, i: Size, j: Size) -> edit F64 { @cells[i * @stride + j] }

// Returns the size of the largest entry, where none is NaN.
pub simd fn Grid.largest(self) -> F64 {
  var most = [0.0; 8]
  for at in 0..@cells.size by 8 {
    lanes = load(@cells, at)
    for k in 0..8 {
      most[k] = if lanes[k].abs() > most[k] { lanes[k].abs() } else { most[k] }
    }
  }

  var largest = 0.0
  for x in most {
    largest = if x > largest { x } else { largest }
  }

  largest
}

pub simd fn Grid.transposed(self) -> Grid {
  stride = @stride
  var other = Grid.zeros(@size)
  for top in 0..stride by 8 {
    for left in 0..stride by 8 {
      var tile = [[0.0; 8]; 8]
      for i in 0..8 { tile[i] = load(@cells, (top + i) * stride + left) }
      tile = interleaved(interleaved(interleaved(tile)))
      for i in 0..8 { store(edit other.cells, (left + i) * stride + top, tile[i]) }
    }
  }

  other
}

// Shuffles a tile like a deck of 64 cards. Three such shuffles swap its rows and columns.
inline fn interleaved(tile: [Lanes; 8]) -> [Lanes; 8] {
  var shuffled = [[0.0; 8]; 8]
  for i in 0..8 {
    (upper, lower) = (tile[i / 2], tile[i / 2 + 4])
    for k in 0..8 {
      from = 4 * (i % 2) + k / 2
      shuffled[i][k] = if k % 2 == 0 { upper[from] } else { lower[from] }
    }
  }

  shuffled
}

// Adds leftᵀ times right. If `is_symmetric`, the tiles below the diagonal are left alone.
pub simd fn Grid.add_product(edit self, left: Grid, right: Grid, is_symmetric: Bool = false) {
  require left.size == @size, right.size == @size

  stride = @stride
  for top in 0..stride by 8 {
    for column in (if is_symmetric { top } else { 0 })..stride by 8 {
      var tile = [[0.0; 8]; 8]
      for start in 0..@size * stride by stride {
        (down, across) = (left.cells[start + top..][..8], load(right.cells, start + column))
        for i in 0..8 { tile[i] = plus_multiple(tile[i], across, down[i]) }
      }

      for i in 0..8 {
        at = (top + i) * stride + column
        store(edit @cells, at, plus_multiple(load(@cells, at), tile[i], 1.0))
      }
    }
  }
}

// Returns the sum of the rows, each times its multiple.
pub simd fn Grid.sum_of_rows(self, multiples: [F64]) -> List<F64> {
  var sum = List.filled(@stride, 0.0)
  for i, multiple in multiples { add_multiple(edit sum, @row(i), multiple) }
  sum.truncate(@size)
  sum
}

// A symmetric table as L D Lᵀ, where L has ones on its diagonal.
pub data FloatFactors {
  // D, which is positive.
  variances: List<F64>,
  // Row j is column j of L, with zeros in place of the 1 and what's above it.
  columns: Grid,
}

// Factors a symmetric table, reading only its upper triangle. Returns none unless every variance
// comes out positive.
//
// Entry (i, j) of L D Lᵀ is within (size + 3) u sqrt(table[i][i] table[j][j]) of
// the table's. That's the usual limit for Cholesky's method, and holds whenever it finishes.
pub simd fn Grid.factor(take self) -> FloatFactors? {
  (size, stride) = (@size, @stride)
  var variances = List.filled(size, 0.0), pivot = List.filled(stride, 0.0)
  for j in 0..size {
    variance = @at(j, j)
    if not (variance > 0.0) { return none }
    variances[j] = variance
    reciprocal = 1.0 / variance

    edit cells = @cells[..]
    first = j & ~7
    for at in 0..first by 8 { store(edit cells, j * stride + at, [0.0; 8]) }
    for at in first..stride by 8 {
      var place = j * stride + at
      var lanes = load(cells, place)
      store(edit pivot, at, lanes)
      for k in 0..8 {
        lanes[k] = if at + k > j { lanes[k] * reciprocal } else { 0.0 }
      }

      store(edit cells, place, lanes)
      for x in pivot[j + 1..min(at + 8, size)] {
        place += stride
        store(edit cells, place, plus_multiple(load(cells, place), lanes, -x))
      }
    }
  }

  FloatFactors { variances, columns: self }
}

pub inline fn load(xs: [F64], at: Size) -> Lanes {
  var lanes = [0.0; 8]
  part = xs[at..at + 8]
  for k in 0..8 { lanes[k] = part[k] }
  lanes
}

pub inline fn store(edit xs: [F64], at: Size, lanes: Lanes) {
  edit part = xs[at..at + 8]
  for k in 0..8 { part[k] = lanes[k] }
}

// Returns sum + lanes * multiple, rounded once.
pub inline fn plus_multiple(sum: Lanes, lanes: Lanes, multiple: F64) -> Lanes {
  var result = sum
  for k in 0..8 { result[k] = lanes[k].mul_add(multiple, sum[k]) }
  result
}

// Both are a whole number of vectors long.
pub inline fn add_multiple(edit sum: [F64], xs: [F64], multiple: F64) {
  require sum.size == xs.size

  for at in 0..xs.size - 7 by 8 {
    store(edit sum, at, plus_multiple(load(sum, at), load(xs, at), multiple))
  }
}
