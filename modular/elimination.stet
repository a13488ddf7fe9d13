// Factors a table modulo one group of primes, and finds xᵀ Q⁻¹ x from the factors.
//
// Every search on the quick route comes here, so this is tuned for that one job. minors.stet is
// more general, but won't do. It takes an inverse at each level, which would cost more than the
// rest of a small table's work. It also needs the floats made into Integers, and keeps no factors
// to use again.
//
// The table is cut into blocks of 2 by 2, and block (i, j) of its lower triangle is stored at
// row_start(i) + j. An inverse modulo a prime is slow, so nothing is divided. Column j is instead
// worked out times scale[j], which is a multiple of all the denominators before it:
//
//     U[i][j] = scale[j] Q[i][j] - the sum over k < j of U[i][k] W[j][k]ᵀ
//     W[j][k] = U[j][k] C[k]
//
// Here C[k] is the inverse of the pivot U[k][k], times scale[j] / scale[k].

import ./primes { Group, Lanes, minus_product, plus_product, product }
import ./remainders { Residues }
import ./triangle { row_start }
import ./wholes { Block, Wholes, reduced }

// A residue fits in half a float, which is enough for factors that are only read.
type PackedBlock = [[F32; 8]; 4]

// This many products of blocks can be added to a scaled entry, and stay below 2^53.
const products_per_sum = 60

// Two vectors side by side, as a row of blocks. Each is `plus` less `minus`.
pub data Pair { plus: Wholes, minus: Wholes }

// What a factoring leaves, apart from its blocks. Those have W below the diagonal, and C on it.
type Scales {
  group: Group,
  // There's one for each column, and one more. The last, over `denominator`, is the determinant.
  scales: List<Lanes>,
  denominator: Lanes,
}

pub type ModularFactors { scales: Scales, blocks: List<PackedBlock> }

// Room to factor a table in.
pub type Workspace { blocks: List<Block> }

pub fn Workspace.new(table: Wholes) -> Workspace {
  Workspace { blocks: List.filled(table.size(), [[0.0; 8]; 4]) }
}

// Returns factors to keep, or none if one of the group's primes divides a pivot.
pub simd fn Workspace.factors(edit self, table: Wholes, group: Group) -> ModularFactors? {
  scales = try factor(table, group, edit @blocks)
  var blocks = List.filled(@blocks.size, [[F32(0); 8]; 4])
  for i, block in @blocks {
    for q in 0..4 {
      for k in 0..8 { blocks[i][q][k] = F32(block[q][k]) }
    }
  }

  ModularFactors { scales, blocks }
}

// Returns the determinant, and then the determinant times xᵀ Q⁻¹ x for each vector in the pairs.
pub simd fn ModularFactors.solve(self, pairs: [Pair]) -> Residues {
  @scales.solve(pairs, at => {
    packed = @blocks[at]
    var block = [[0.0; 8]; 4]
    for q in 0..4 {
      for k in 0..8 { block[q][k] = F64(packed[q][k]) }
    }

    block
  })
}

// Does the work of `factors` and then `solve`, without keeping anything.
pub simd fn Workspace.solve(edit self, table: Wholes, group: Group, pairs: [Pair]) -> Residues? {
  scales = try factor(table, group, edit @blocks)
  scales.solve(pairs, at => @blocks[at])
}

simd fn factor(table: Wholes, group: Group, edit blocks: [Block]) -> Scales? {
  require blocks.size == table.size()

  size = (2 * blocks.size).isqrt()
  var scales = List.filled(size + 1, [1.0; 8])
  var scale = [1.0; 8], growth = [1.0; 8], all_scales = [1.0; 8]
  for j in 0..size {
    // The pivot's row goes first, since it's turned from U into W on the way.
    start = row_start(j)
    var pivot = scaled(table.residues(start + j, group), scale)
    var diagonal: Size = 0
    for k in 0..j {
      if k % products_per_sum == products_per_sum - 1 { pivot = reduced(pivot, group) }
      row = blocks[start + k]
      weights = reduced(times_symmetric(row, blocks[diagonal]), group)
      blocks[start + k] = weights
      pivot[0] = minus_product(minus_product(pivot[0], row[0], weights[0]), row[1], weights[1])
      pivot[2] = minus_product(minus_product(pivot[2], row[2], weights[0]), row[3], weights[1])
      pivot[3] = minus_product(minus_product(pivot[3], row[2], weights[2]), row[3], weights[3])
      diagonal += k + 2
    }

    (a, b, d) = (group.reduce(pivot[0]), group.reduce(pivot[2]), group.reduce(pivot[3]))
    growth = group.times(scale, group.reduce(minus_product(product(a, d), b, b)))

    eliminate_below(table, j, size, scale, group, edit blocks)

    // Each block of C is brought up to the next column's scale, and this column adds one.
    diagonal = 0
    for k in 0..j {
      for q in 0..3 {
        blocks[diagonal][q] = group.times(blocks[diagonal][q], growth)
      }

      diagonal += k + 2
    }

    blocks[start + j][0] = group.times(d, scale)
    blocks[start + j][1] = group.reduce(minus_product([0.0; 8], b, scale))
    blocks[start + j][2] = group.times(a, scale)
    all_scales = group.times(all_scales, scale)
    scale = group.times(scale, growth)
    scales[j + 1] = scale
  }

  if all_scales.has(0.0) { return none }
  Scales {
    group,
    scales,
    denominator: group.times(group.times(all_scales, all_scales), all_scales),
  }
}

// Works out column j of U below the pivot. The rows go two at a time, so that they share the loads
// of W. This is the innermost loop.
inline fn eliminate_below(
  table: Wholes,
  j: Size,
  size: Size,
  scale: Lanes,
  group: Group,
  edit blocks: [Block],
) {
  start = row_start(j)
  var upper = start + j + 1
  for i in j + 1..size - 1 by 2 {
    lower = upper + i + 1
    var first = scaled(table.residues(upper + j, group), scale)
    var second = scaled(table.residues(lower + j, group), scale)
    (weights, above, below) = (blocks[start..][..j], blocks[upper..][..j], blocks[lower..][..j])
    var from: Size = 0
    loop {
      to = min(from + products_per_sum, j)
      for k in from..to {
        w = weights[k]
        first = minus_times_transposed(first, above[k], w)
        second = minus_times_transposed(second, below[k], w)
      }

      (first, second, from) = (reduced(first, group), reduced(second, group), to)
      if to == j { break }
    }

    for q in 0..4 { blocks[upper + j][q] = first[q] }
    for q in 0..4 { blocks[lower + j][q] = second[q] }
    upper = lower + i + 2
  }

  if (size - j) % 2 == 0 {
    entry = scaled(table.residues(upper + j, group), scale)
    weights = blocks[start..start + j]
    last = eliminated(entry, blocks[upper..upper + j], group, k => weights[k])
    for q in 0..4 { blocks[upper + j][q] = last[q] }
  }
}

// Takes each pair as one more row of the table.
inline fn Scales.solve(self, pairs: [Pair], block_at: fn(Size) -> Block) -> Residues {
  (group, size) = (@group, @scales.size - 1)
  var numerators = List.filled(1 + 2 * pairs.size, @scales[size])
  var row = List.filled(size, [[0.0; 8]; 4])
  for i, pair in pairs {
    var first = [0.0; 8], second = [0.0; 8], start: Size = 0
    for j in 0..size {
      var entry = pair.plus.residues(j, group)
      minus = pair.minus.residues(j, group)
      for q in 0..4 {
        for k in 0..8 { entry[q][k] -= minus[q][k] }
      }

      block = eliminated(scaled(entry, @scales[j]), row[..j], group, k => block_at(start + k))
      row[j] = block
      weights = reduced(times_symmetric(block, block_at(start + j)), group)
      first =
        group.reduce(plus_product(plus_product(first, block[0], weights[0]), block[1], weights[1]))
      second =
        group.reduce(plus_product(plus_product(second, block[2], weights[2]), block[3], weights[3]))
      start += j + 1
    }

    numerators[1 + 2 * i] = first
    numerators[2 + 2 * i] = second
  }

  Residues { group, numerators, denominator: @denominator }
}

// Returns the entry less the sum of row[k] weights(k)ᵀ.
inline fn eliminated(
  entry: Block,
  row: [Block],
  group: Group,
  weights: fn(Size) -> Block,
) -> Block {
  // There are two sums for each entry, so that eight products can be under way at once.
  var sums = entry, from: Size = 0
  loop {
    var others = [[0.0; 8]; 4]
    to = min(from + products_per_sum, row.size)
    for k in from..to {
      (u, w) = (row[k], weights(k))
      for q in 0..4 {
        sums[q] = minus_product(sums[q], u[q & 2], w[2 * (q & 1)])
        others[q] = minus_product(others[q], u[(q & 2) + 1], w[2 * (q & 1) + 1])
      }
    }

    for q in 0..4 {
      for k in 0..8 { sums[q][k] += others[q][k] }
    }

    sums = reduced(sums, group)
    if to == row.size { return sums }
    from = to
  }
}

// Returns sum - u wᵀ.
inline fn minus_times_transposed(sum: Block, u: Block, w: Block) -> Block {
  [
    minus_product(minus_product(sum[0], u[0], w[0]), u[1], w[1]),
    minus_product(minus_product(sum[1], u[0], w[2]), u[1], w[3]),
    minus_product(minus_product(sum[2], u[2], w[0]), u[3], w[1]),
    minus_product(minus_product(sum[3], u[2], w[2]), u[3], w[3]),
  ]
}

inline fn scaled(block: Block, by: Lanes) -> Block {
  [product(block[0], by), product(block[1], by), product(block[2], by), product(block[3], by)]
}

// Multiplies by a block of C. That's symmetric, so only three of its entries are stored.
inline fn times_symmetric(block: Block, by: Block) -> Block {
  [
    plus_product(product(block[0], by[0]), block[1], by[1]),
    plus_product(product(block[0], by[1]), block[1], by[2]),
    plus_product(product(block[2], by[0]), block[3], by[1]),
    plus_product(product(block[2], by[1]), block[3], by[2]),
  ]
}
