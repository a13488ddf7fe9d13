// A reversible change of whole counts that's small enough for machine words.

import masks
import ./grid { Grid, load, plus_multiple, roundoff, store }

// No row of Z may add up to more than this, ignoring signs. Its products with 32-bit numbers are
// then exact in floats.
const max_row_weight = 1 << 20

pub type Words = [i32; 16]

// A change while it's being made. Its arithmetic wraps, since that leaves the result right whenever
// the result fits, however large the steps on the way. `checked` finds out whether it did.
pub type Steps {
  size: Size,
  // Each row takes this many vectors.
  width: Size,
  // The rows of Z, and the columns of its inverse.
  forward: List<Words>,
  backward: List<Words>,
}

pub fn Steps.new(size: Size) -> Steps {
  width = size.ceil_div(16)
  var identity = List.filled(size * width, [i32(0); 16])
  for i in 0..size { identity[i * width + i / 16][i % 16] = 1 }
  Steps { size, width, forward: identity, backward: identity }
}

// Subtracts a multiple of one level from another.
pub inline fn Steps.subtract(edit self, level: Size, other: Size, multiple: i32) {
  (to, from) = (level * @width, other * @width)
  for at in 0..@width {
    @forward[to + at] = wrapped_sum(@forward[to + at], @forward[from + at], 0 -% multiple)
    @backward[from + at] = wrapped_sum(@backward[from + at], @backward[to + at], multiple)
  }
}

// Subtracts a multiple of the level before from a level, and then swaps the two.
pub inline fn Steps.subtract_and_swap(edit self, level: Size, multiple: i32) {
  width = @width
  for upper in (level - 1) * width..level * width {
    lower = upper + width
    (a, b) = (@forward[upper], @forward[lower])
    (c, d) = (@backward[upper], @backward[lower])
    @forward[upper] = wrapped_sum(b, a, 0 -% multiple)
    @forward[lower] = a
    @backward[upper] = d
    @backward[lower] = wrapped_sum(c, d, multiple)
  }
}

inline fn wrapped_sum(sum: Words, words: Words, multiple: i32) -> Words {
  var result = sum
  for k in 0..16 { result[k] = sum[k] +% words[k] *% multiple }
  result
}

// An entry of Z that isn't zero. Most are, since the rows of a reduced basis are short.
data Term { column: u32, weight: F32 }

// The reduced counts are Z times the caller's. Z and its inverse both hold whole numbers, so the
// change neither loses a vector nor adds one.
pub type Change {
  // Row i of Z is terms[starts[i]..starts[i + 1]].
  terms: List<Term>,
  starts: List<Size>,
  // The columns of Z's inverse.
  backward: Grid,
  // No row of Z has more terms than this, or adds up to more than this with its signs left out.
  pub readonly most_terms: Size,
  pub readonly most_weight: F64,
}

// Returns the change, unless it has grown too large or can't be exactly undone.
pub simd fn Steps.checked(self) -> Change? {
  var terms = List<Term>(), starts: List<Size> = [0], backward = Grid.zeros(@size)
  terms.reserve(12 * @size)
  starts.reserve(@size)
  var most_terms: Size = 0, most_weight = 0
  for i in 0..@size {
    var row_weight = 0
    for at, words in @forward[i * @width..(i + 1) * @width] {
      var mask = u64(masks.bitmask_x16(k => words[k] != 0))
      while mask != 0 {
        k = masks.first_set_bit(mask)
        terms.push(Term { column: u32(16 * at + k), weight: F32(words[k]) })
        row_weight += Int(words[k]).abs()
        mask = masks.clear_first_set_bit(mask)
      }
    }

    most_terms = max(most_terms, terms.size - starts[i])
    most_weight = max(most_weight, row_weight)
    starts.push(terms.size)
    edit column = backward.row(i)
    for at in 0..column.size by 8 {
      words = @backward[i * @width + at / 16][at & 8..(at & 8) + 8]
      var lanes = [0.0; 8]
      for k in 0..8 { lanes[k] = F64(words[k]) }
      store(edit column, at, lanes)
    }
  }

  if most_weight > max_row_weight { return none }
  change = Change { terms, starts, backward, most_terms, most_weight: F64(most_weight) }
  var product = change.times(change.backward.transposed())
  for i in 0..@size { product.at(i, i) -= 1.0 }
  if product.cells.count(x => x != 0.0) == 0 { change } else { none }
}

inline fn Change.row(self, i: Size) -> [Term] { @terms[@starts[i]..@starts[i + 1]] }

// Returns Z times a matrix.
simd fn Change.times(self, right: Grid) -> Grid {
  var result = Grid.zeros(right.size)
  for i in 0..right.size { @row_times(i, right, 0, edit result.row(i)) }
  result
}

// Returns Z Q Zᵀ for a symmetric Q, and a limit on the error in any of its entries. What's below
// the diagonal may be left out.
pub simd fn Change.reduced_table(self, table: Grid) -> (Grid, F64) {
  // Most of Z Q cancels, so each entry of Q is split in two words. The high ones are whole
  // multiples of `unit`, and are short enough for their products and sums to be exact.
  unit = (1.0).ldexp((table.largest() * @most_weight).frexp().1 - 50)
  rounder = F64(3 << 51) * unit
  var halves = List.filled(table.cells.size / 8, [[0.0; 8]; 2])
  for at, edit half in halves {
    lanes = load(table.cells, 8 * at)
    for k in 0..8 { half[0][k] = (lanes[k] + rounder) - rounder }
    for k in 0..8 { half[1][k] = lanes[k] - half[0][k] }
  }

  width = table.stride / 8
  var partial = Grid.zeros(table.size)
  for i in 0..table.size {
    terms = @row(i)
    edit out = partial.row(i)
    for at in 0..width {
      var high = [0.0; 8], low = [0.0; 8]
      for term in terms {
        half = halves[Int(term.column) * width + at]
        high = plus_multiple(high, half[0], F64(term.weight))
        low = plus_multiple(low, half[1], F64(term.weight))
      }

      store(edit out, 8 * at, plus_multiple(high, low, 1.0))
    }
  }

  error = F64(@most_terms + 2) * roundoff * @most_weight * (partial.largest() + @most_weight * unit)
  right = partial.transposed()
  for i in 0..table.size { @row_times(i, right, i & ~7, edit partial.row(i)) }
  (partial, error)
}

// Works out row i of Z times a matrix, from a column on.
inline fn Change.row_times(self, i: Size, right: Grid, from: Size, edit out: [F64]) {
  (terms, stride, cells) = (@row(i), right.stride, right.cells[..])

  // Two vectors go side by side, and may be the same one at the end of a row.
  for at in from..stride by 16 {
    next = min(at + 8, stride - 8)
    var first = [0.0; 8], second = [0.0; 8]
    for term in terms {
      start = Int(term.column) * stride
      first = plus_multiple(first, load(cells, start + at), F64(term.weight))
      second = plus_multiple(second, load(cells, start + next), F64(term.weight))
    }

    store(edit out, at, first)
    store(edit out, next, second)
  }
}

// Returns Z times a vector.
pub fn Change.to_reduced(self, xs: [F64]) -> List<F64> {
  List.filled_by(xs.size, i => @row(i).sum(term => F64(term.weight) * xs[Int(term.column)]))
}

// Undoes the change for whole counts, exactly. Returns none if floats can't hold the sums.
pub simd fn Change.to_original(self, counts: [F64]) -> List<F64>? {
  if counts.sum(count => count.abs()) >= F64(1 << 22) { return none }
  var original = List.filled(@backward.stride, 0.0)
  for at in 0..original.size by 8 {
    var sum = [0.0; 8]
    for i, count in counts {
      sum = plus_multiple(sum, load(@backward.cells, i * @backward.stride + at), count)
    }

    store(edit original, at, sum)
  }

  original.truncate(counts.size)
  original
}
