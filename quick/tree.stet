// A metric's factors, as a walk needs them to fix one level at a time.
//
// A level's *center* is its estimate given the counts before it, and a *miss* is a center less a
// count. Only the fractions of the centers matter to a distance, so only those are kept.

import ./grid { FloatFactors, Grid, load, plus_multiple, store }

pub type Tree {
  // A miss times its level's scale is a *scaled miss*, whose square is what the miss costs.
  pub readonly scales: List<F64>,
  // Row i says how far a miss at level i moves the later centers.
  pub readonly couplings: Grid,
  // Once level i is fixed, the later levels must still cost at least the squares of their centers'
  // fractions, times row i of this.
  pub readonly weights: Grid,
}

pub simd fn Tree.of(take factors: FloatFactors) -> Tree {
  FloatFactors { variances, columns } = take factors
  deviations = variances.map(variance => variance.sqrt())
  var roots = copy columns
  for level, deviation in deviations {
    roots.at(level, level) = 1.0
    edit row = roots.row(level)
    for at in level & ~7..row.size by 8 {
      store(edit row, at, plus_multiple([0.0; 8], load(row, at), deviation))
    }
  }

  // The shortfall is far more than all of the rounding in a weight and in its use.
  var weights = row_sums(roots)
  for level in 0..weights.size {
    edit row = weights.row(level)
    for at in level & ~7..row.size by 8 {
      var lanes = load(row, at)
      for k in 0..8 {
        lanes[k] = if lanes[k] > 0.0 { (1.0 - 1e-8) / lanes[k] } else { 0.0 }
      }

      store(edit row, at, lanes)
    }
  }

  Tree { scales: deviations.map(deviation => 1.0 / deviation), couplings: columns, weights }
}

// Once a level is fixed, the later ones have a table of their own, made from their columns of
// L sqrt(D). For each level, this adds up the rows of that table, ignoring signs. By Gershgorin's
// theorem, those sums as a diagonal table are above it, and so never make a distance longer.
simd fn row_sums(roots: Grid) -> Grid {
  (size, stride, cells) = (roots.size, roots.stride, roots.cells[..])
  var sums = Grid.zeros(size)
  for top in 0..stride by 8 {
    for left in 0..stride by 8 {
      // The table grows by one column at a time, and this is a tile of it.
      var tile = [[0.0; 8]; 8]
      for level in reverse 1..min(min(top, left) + 8, size) {
        across = load(cells, level * stride + left)
        down = cells[level * stride + top..level * stride + top + 8]
        for i in 0..8 { tile[i] = plus_multiple(tile[i], across, down[i]) }

        at = (level - 1) * stride + left
        var sum = load(sums.cells, at)
        for i in 0..8 {
          for k in 0..8 { sum[k] += tile[i][k].abs() }
        }

        store(edit sums.cells, at, sum)
      }
    }
  }

  sums
}

// Returns the fraction of a center, once a miss has moved it.
pub inline fn moved(center: F64, coupling: F64, miss: F64) -> F64 {
  fraction_of((-miss).mul_add(coupling, center))
}

pub inline fn fraction_of(x: F64) -> F64 { x - x.round_half_even() }

// Returns the miss of the count that's `offset` from the nearest one, toward the center. Offsets of
// 0, 1, -1, 2, -2 and so on give larger and larger misses.
pub inline fn miss_at(center: F64, offset: F64) -> F64 {
  if center < 0.0 { center + offset } else { center - offset }
}
