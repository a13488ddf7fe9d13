// A reversible change of whole counts that's small enough for machine words.

import ./grid { Grid, load, roundoff, store }

// No row of Z may add up to more than this, ignoring signs. Its products with 32-bit numbers are
// then exact in floats.
const max_row_weight = 1 << 20

// The entries of Z's inverse are within ±2^31, and floats hold whole numbers up to 2^53. So a
// product with it is exact if the counts add up to less than this, ignoring signs.
const exact_count_sum = 1 << (53 - 31)

type Words = [i32; 16]

// A piece of a row of Z, and the same piece of that column of its inverse.
data Piece { forward: Words = [0; 16], backward: Words = [0; 16] }

// A change while it's being made. Its arithmetic wraps, since that leaves the result right whenever
// the result fits, however large the steps on the way. `checked` finds out whether it did.
pub type Steps {
  size: Size,
  // Each level has this many pieces.
  width: Size,
  pieces: List<Piece>,
}

pub fn Steps.new(size: Size) -> Steps {
  width = size.ceil_div(16)
  var pieces = List.filled(size * width, Piece {})
  for i in 0..size {
    edit piece = pieces[i * width + i / 16]
    (piece.forward[i % 16], piece.backward[i % 16]) = (1, 1)
  }

  Steps { size, width, pieces }
}

// Subtracts a multiple of an earlier level from a level.
pub inline fn Steps.subtract(edit self, level: Size, earlier: Size, multiple: i32) {
  @with_levels(earlier, level, (edit upper, edit lower) => {
    lower.forward = wrapped_sum(lower.forward, upper.forward, 0 -% multiple)
    upper.backward = wrapped_sum(upper.backward, lower.backward, multiple)
  })
}

// Subtracts a multiple of the level before from a level, and then swaps the two.
pub inline fn Steps.subtract_and_swap(edit self, level: Size, multiple: i32) {
  @with_levels(level - 1, level, (edit upper, edit lower) => {
    (a, b, c, d) = (upper.forward, lower.forward, upper.backward, lower.backward)
    upper.forward = wrapped_sum(b, a, 0 -% multiple)
    lower.forward = a
    upper.backward = d
    lower.backward = wrapped_sum(c, d, multiple)
  })
}

inline fn Steps.with_levels(edit self, earlier: Size, level: Size, f: fn(edit Piece, edit Piece)) {
  (width, start) = (@width, level * @width)
  edit pieces = @pieces[..]
  each_pair(edit pieces[..start][earlier * width..][..width], edit pieces[start..][..width], f)
}

inline fn each_pair(edit upper: [Piece], edit lower: [Piece], f: fn(edit Piece, edit Piece)) {
  require upper.size == lower.size

  for at in 0..upper.size { f(edit upper[at], edit lower[at]) }
}

inline fn wrapped_sum(sum: Words, words: Words, multiple: i32) -> Words {
  var result = sum
  for k in 0..16 { result[k] = sum[k] +% words[k] *% multiple }
  result
}

// The reduced counts are Z times the caller's. Z and its inverse both hold whole numbers, so the
// change neither loses a vector nor adds one.
pub type Change {
  // The columns of Z, and of its inverse.
  forward: Grid,
  backward: Grid,
  // No row of Z has more entries than this that aren't 0, or adds up to more than this with its
  // signs left out.
  pub readonly most_terms: F64,
  pub readonly most_weight: F64,
}

// Returns the change, unless it has grown too large or can't be exactly undone.
pub simd fn Steps.checked(self) -> Change? {
  var rows = Grid.zeros(@size), backward = Grid.zeros(@size)
  for i in 0..@size {
    for at in 0..rows.stride by 8 {
      piece = @pieces[i * @width + at / 16]
      store(edit rows.row(i), at, floats(piece.forward[at & 8..][..8]))
      store(edit backward.row(i), at, floats(piece.backward[at & 8..][..8]))
    }
  }

  forward = rows.transposed()
  var most_terms = 0.0, most_weight = 0.0
  for at in 0..forward.stride by 8 {
    var terms = [0.0; 8], weights = [0.0; 8]
    for j in 0..@size {
      lanes = load(forward.row(j), at)
      for k in 0..8 {
        terms[k] += if lanes[k] != 0.0 { 1.0 } else { 0.0 }
      }

      for k in 0..8 { weights[k] += lanes[k].abs() }
    }

    for x in terms {
      most_terms = if x > most_terms { x } else { most_terms }
    }

    for x in weights {
      most_weight = if x > most_weight { x } else { most_weight }
    }
  }

  if most_weight > F64(max_row_weight) { return none }
  var excess = Grid.zeros(@size)
  for i in 0..@size { excess.at(i, i) = -1.0 }
  excess.add_product(forward, backward.transposed())
  if excess.largest() == 0.0 { Change { forward, backward, most_terms, most_weight } } else { none }
}

inline fn floats(words: [i32]) -> [F64; 8] {
  require words.size == 8

  var lanes = [0.0; 8]
  for k in 0..8 { lanes[k] = F64(words[k]) }
  lanes
}

// Returns Z Q Zᵀ for a symmetric Q, and a limit on the error in any of its entries. What's below
// the diagonal may be left out. Q is the table plus half of any `rests` that rounding left out.
pub simd fn Change.reduced_table(self, table: Grid, rests: [List<F64>] = []) -> (Grid, F64) {
  // Most of Q Zᵀ cancels, so each entry of Q is split in two words. The high ones are whole
  // multiples of `unit`, and are short enough for their products and sums to be exact.
  unit = (1.0).ldexp((table.largest() * @most_weight).frexp().1 - 50)
  rounder = F64(3 << 51) * unit
  var words = copy table, partial = Grid.zeros(table.size)
  for edit x in words.cells { x = (x + rounder) - rounder }
  partial.add_product(words, @forward)
  for i, x in table.cells[..words.cells.size] { words.cells[i] = x - words.cells[i] }

  // A low word is within unit / 2, and half of a rest is within unit / 8. The limit allows each low
  // word a whole unit, which leaves room for their sum and for its rounding.
  for i, row in rests {
    for j, rest in row { words.at(i, j) += rest / 2.0 }
  }

  partial.add_product(words, @forward)

  words.cells.fill(0.0)
  words.add_product(@forward, partial, is_symmetric: true)
  (words, (@most_terms + 2.0) * roundoff * @most_weight * (partial.largest() + @most_weight * unit))
}

// Returns Z times a vector.
pub fn Change.to_reduced(self, xs: [F64]) -> List<F64> { @forward.sum_of_rows(xs) }

// Returns how many of the first levels it takes to determine each of the caller's counts.
pub fn Change.depths(self) -> List<Size> {
  var depths = List.filled(@backward.size, Size(0))
  for level in 0..depths.size {
    for i, edit depth in depths {
      if @backward.at(level, i) != 0.0 { depth = level + 1 }
    }
  }

  depths
}

// Undoes the change for whole counts, exactly. Returns none if floats can't hold the sums.
pub fn Change.to_original(self, counts: [F64]) -> List<F64>? {
  if counts.sum(count => count.abs()) >= F64(exact_count_sum) { return none }
  @backward.sum_of_rows(counts)
}
