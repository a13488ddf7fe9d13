// A metric's factors, laid out for a walk that fixes one level at a time.
//
// A level's *center* is its estimate given the counts before it, and a *miss* is a center less a
// count. Only the fractions of the centers matter to a distance, so only those are kept. The
// centers of the last m levels are the last m lanes of as few vectors as will hold them.

import ./grid { Factors, Lanes, load, plus_multiple, store }

// A squared distance in two words. The unit is 2^-100 over the smallest variance.
pub type Cost = i128

const gap_bits = 50

pub data Level {
  // A miss times this is a *gap*, whose square is the miss's cost.
  scale: F64,
  // Where its pulls start, and how many vectors the levels after it take.
  start: Size,
  width: Size,
}

// What one level does to eight of the levels after it.
pub data Pull {
  // How far a miss moves their centers.
  couplings: Lanes,
  // The squares of the moved centers, times these, add up to no more than the high word of what
  // those levels must still cost.
  weights: Lanes,
}

pub type Tree {
  pub readonly levels: List<Level>,
  pub readonly pulls: List<Pull>,
  // The lanes that come before level 0's.
  pub readonly padding: Size,
  // The distance that a cost of 1 stands for.
  cost_unit: F64,
}

pub simd fn Tree.of(factors: Factors) -> Tree {
  Factors { variances, columns } = factors
  (size, stride) = (columns.size, columns.stride)
  padding = stride - size
  smallest = variances.min() else panic("a table has a row")

  // These are the columns of L, moved to the ends of their vectors, and the same times sqrt(D).
  var couplings = List.filled(size * stride, 0.0), roots = List.filled(size * stride, 0.0)
  couplings[padding..].copy_from(columns.cells[..size * stride - padding])
  var levels = List<Level>(), start: Size = 0
  levels.reserve(size)
  for level, variance in variances {
    deviation = variance.sqrt()
    for at in level * stride..(level + 1) * stride by 8 {
      store(edit roots, at, plus_multiple([0.0; 8], load(couplings, at), deviation))
    }

    roots[level * stride + padding + level] = deviation
    scale = F64(1 << gap_bits) * smallest.sqrt() / deviation
    levels.push(Level { scale, start, width: (size - level + 6) / 8 })
    start += levels[level].width
  }

  // The shortfall is far more than all of the rounding in a weight and in its use.
  unit = smallest * F64(1 << (2 * gap_bits - 64)) * (1.0 - 1e-8)
  sums = row_sums(roots, size)
  var pulls = List<Pull>()
  pulls.reserve(start)
  for i, level in levels {
    for at in (i + 1) * stride - 8 * level.width..(i + 1) * stride by 8 {
      var weights = load(sums, at + stride)
      for k in 0..8 {
        weights[k] = if weights[k] > 0.0 { unit / weights[k] } else { 0.0 }
      }

      pulls.push(Pull { couplings: load(couplings, at), weights })
    }
  }

  Tree { levels, pulls, padding, cost_unit: (1.0 / smallest).ldexp(-2 * gap_bits) }
}

// Once the levels before one are fixed, the rest have a table of their own. For each level, this
// adds up the rows of that table, ignoring signs. By Gershgorin's theorem, those sums as a diagonal
// table are above it, and so never make a distance longer.
simd fn row_sums(roots: [F64], size: Size) -> List<F64> {
  stride = size.round_up(8)
  var sums = List.filled(roots.size, 0.0)
  for top in 0..stride by 8 {
    for left in 0..stride by 8 {
      // The table grows by one column of L at a time, and this is a tile of it.
      var tile = [[0.0; 8]; 8]
      for level in reverse 1..min(top, left) + 8 - (stride - size) {
        across = load(roots, level * stride + left)
        down = roots[level * stride + top..level * stride + top + 8]
        for i in 0..8 { tile[i] = plus_multiple(tile[i], across, down[i]) }
        var sum = load(sums, level * stride + left)
        for i in 0..8 {
          for k in 0..8 { sum[k] += tile[i][k].abs() }
        }

        store(edit sums, level * stride + left, sum)
      }
    }
  }

  sums
}

// Returns the fractions of the first centers, which are the estimates.
pub fn Tree.root(self, estimates: [F64]) -> List<Lanes> {
  var centers = List.filled((@padding + estimates.size) / 8, [0.0; 8])
  for i, x in estimates {
    centers[(@padding + i) / 8][(@padding + i) % 8] = x - x.round_half_even()
  }

  centers
}

// Returns about the distance that a cost stands for.
pub fn Tree.distance(self, cost: Cost) -> F64 { F64(Int(cost >> 64) + 1) * @cost_unit.ldexp(64) }

// Returns an exponent such that any vector within a cost is truly nearer than 2^exponent.
pub fn Tree.exponent_above(self, cost: Cost) -> Int { @distance(cost).frexp().1 + 1 }

// Returns which lane of its first vector holds a level's center.
pub inline fn Tree.lane(self, level: Size) -> Size { (@padding + level) & 7 }

pub inline fn Level.cost(self, miss: F64) -> Cost {
  gap = (miss * @scale).to_int(-(1 << 62), 1 << 62) else panic("a miss is within the radius")
  i128(gap) * gap
}

// Moves the later levels' centers by a miss, and returns a lower bound on what those levels cost.
pub inline fn follow(pulls: [Pull], centers: [Lanes], miss: F64, edit moved: [Lanes]) -> Cost {
  require centers.size == pulls.size, moved.size == pulls.size

  var sums = [0.0; 8]
  for at, pull in pulls {
    var lanes = plus_multiple(centers[at], pull.couplings, -miss)
    for k in 0..8 { lanes[k] -= lanes[k].round_half_even() }
    moved[at] = lanes
    for k in 0..8 {
      sums[k] = (lanes[k] * pull.weights[k]).mul_add(lanes[k], sums[k])
    }
  }

  var half = [0.0; 4]
  for k in 0..4 { half[k] = sums[k] + sums[k + 4] }
  total = (half[0] + half[2]) + (half[1] + half[3])
  i128(total.to_int(0, 1 << 62) else panic("the centers are within ±1/2")) << 64
}
