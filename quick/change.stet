// A reversible change of whole counts that's small enough for machine words.

import masks
import ./grid { Grid, load, plus_multiple, store }

// No row of Z may add up to more than this, ignoring signs. Its products with 32-bit numbers are
// then exact in floats.
const max_row_weight = 1 << 20

pub type Words = [i32; 16]

// A change while it's being made. Its arithmetic wraps, since that leaves the result right whenever
// the result fits, however large the steps on the way. `checked` finds out whether it did.
pub type Steps {
  size: Size,
  // Each row takes this many vectors.
  width: Size,
  // The rows of Z, and the columns of its inverse.
  forward: List<Words>,
  backward: List<Words>,
}

pub fn Steps.new(size: Size) -> Steps {
  width = size.ceil_div(16)
  var identity = List.filled(size * width, [i32(0); 16])
  for i in 0..size { identity[i * width + i / 16][i % 16] = 1 }
  Steps { size, width, forward: identity, backward: identity }
}

// Subtracts a multiple of one level from another.
pub inline fn Steps.subtract(edit self, level: Size, other: Size, multiple: i32) {
  (to, from) = (level * @width, other * @width)
  for at in 0..@width {
    @forward[to + at] = wrapped_sum(@forward[to + at], @forward[from + at], 0 -% multiple)
    @backward[from + at] = wrapped_sum(@backward[from + at], @backward[to + at], multiple)
  }
}

// Subtracts a multiple of the level before from a level, and then swaps the two.
pub inline fn Steps.subtract_and_swap(edit self, level: Size, multiple: i32) {
  width = @width
  for upper in (level - 1) * width..level * width {
    lower = upper + width
    (a, b) = (@forward[upper], @forward[lower])
    (c, d) = (@backward[upper], @backward[lower])
    @forward[upper] = wrapped_sum(b, a, 0 -% multiple)
    @forward[lower] = a
    @backward[upper] = d
    @backward[lower] = wrapped_sum(c, d, multiple)
  }
}

inline fn wrapped_sum(sum: Words, words: Words, multiple: i32) -> Words {
  var result = sum
  for k in 0..16 { result[k] = sum[k] +% words[k] *% multiple }
  result
}

// An entry of Z that isn't zero. Most are, since the rows of a reduced basis are short.
data Term { column: u32, weight: F32 }

// The reduced counts are Z times the caller's. Z and its inverse both hold whole numbers, so the
// change neither loses a vector nor adds one.
pub type Change {
  // Row i of Z is terms[starts[i]..starts[i + 1]].
  terms: List<Term>,
  starts: List<Size>,
  // The columns of Z's inverse.
  backward: Grid,
}

// Returns the change, unless it has grown too large or can't be exactly undone.
pub simd fn Steps.checked(self) -> Change? {
  var terms = List<Term>(), starts: List<Size> = [0], backward = Grid.zeros(@size)
  terms.reserve(12 * @size)
  starts.reserve(@size)
  for i in 0..@size {
    var row_weight = 0
    for at, words in @forward[i * @width..(i + 1) * @width] {
      var mask = u64(masks.bitmask_x16(k => words[k] != 0))
      while mask != 0 {
        k = masks.first_set_bit(mask)
        terms.push(Term { column: u32(16 * at + k), weight: F32(words[k]) })
        row_weight += Int(words[k]).abs()
        mask = masks.clear_first_set_bit(mask)
      }
    }

    if row_weight > max_row_weight { return none }
    starts.push(terms.size)
    edit column = backward.row(i)
    for at in 0..column.size by 8 {
      words = @backward[i * @width + at / 16][at & 8..(at & 8) + 8]
      var lanes = [0.0; 8]
      for k in 0..8 { lanes[k] = F64(words[k]) }
      store(edit column, at, lanes)
    }
  }

  change = Change { terms, starts, backward }
  var product = change.times(change.backward.transposed())
  for i in 0..@size { product.at(i, i) -= 1.0 }
  if product.cells.count(x => x != 0.0) == 0 { change } else { none }
}

inline fn Change.row(self, i: Size) -> [Term] { @terms[@starts[i]..@starts[i + 1]] }

// Returns the most roundings that go into one entry of a product with Z.
pub fn Change.most_terms(self) -> Size {
  var most: Size = 0
  for i in 0..@backward.size { most = max(most, @row(i).size) }
  most
}

// Returns Z times a matrix.
pub simd fn Change.times(self, right: Grid) -> Grid {
  (stride, cells) = (right.stride, right.cells[..])
  var result = Grid.zeros(right.size)
  for i in 0..right.size {
    terms = @row(i)
    edit out = result.row(i)

    // Two vectors go side by side, and may be the same one at the end of a row.
    for left in 0..stride by 16 {
      next = min(left + 8, stride - 8)
      var first = [0.0; 8], second = [0.0; 8]
      for term in terms {
        from = Int(term.column) * stride
        first = plus_multiple(first, load(cells, from + left), F64(term.weight))
        second = plus_multiple(second, load(cells, from + next), F64(term.weight))
      }

      store(edit out, left, first)
      store(edit out, next, second)
    }
  }

  result
}

// Returns Z times a vector.
pub fn Change.to_reduced(self, xs: [F64]) -> List<F64> {
  List.filled_by(xs.size, i => @row(i).sum(term => F64(term.weight) * xs[Int(term.column)]))
}

// Returns the same product with the signs of Z's entries left out.
pub fn Change.magnified(self, xs: [F64]) -> List<F64> {
  List.filled_by(xs.size, i => @row(i).sum(term => F64(term.weight).abs() * xs[Int(term.column)]))
}

// Undoes the change for whole counts, exactly. Returns none if floats can't hold the sums.
pub simd fn Change.to_original(self, counts: [F64]) -> List<F64>? {
  if counts.sum(count => count.abs()) >= F64(1 << 22) { return none }
  var original = List.filled(@backward.stride, 0.0)
  for at in 0..original.size by 8 {
    var sum = [0.0; 8]
    for i, count in counts {
      sum = plus_multiple(sum, load(@backward.cells, i * @backward.stride + at), count)
    }

    store(edit original, at, sum)
  }

  original.truncate(counts.size)
  original
}
