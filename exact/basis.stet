// A reversible change of whole counts: the reduced counts are Z times the caller's.

import big { Integer }
import ../numbers/matrix { Matrix }
import ../numbers/words

// Z and its inverse both hold whole numbers, so the change neither loses a vector nor adds one.
pub type Basis {
  // The rows of Z.
  forward: Matrix,
  // The columns of Z's inverse.
  backward: Matrix,
}

pub fn Basis.identity(size: Size) -> Basis {
  Basis { forward: matrix.identity(size), backward: matrix.identity(size) }
}

// Takes the rows of a square Z and the columns of its inverse, or returns none if their product
// isn't the identity.
pub fn Basis.checked(forward: [List<Int>], backward: [List<Int>]) -> Basis? {
  for i, row in forward {
    for j, column in backward {
      var product: i128 = 0
      for k, x in row { product += i128(x) * column[k] }
      if product != Int(i == j) { return none }
    }
  }

  Basis {
    forward: forward.map(row => row.map(Integer.from_int)),
    backward: backward.map(column => column.map(Integer.from_int)),
  }
}

// Subtracts a multiple of an earlier level from a level.
pub fn Basis.subtract(edit self, level: Size, earlier: Size, multiple: Integer) {
  require earlier < level

  matrix.add_multiple(edit @forward[level], @forward[earlier], multiple.neg())
  matrix.add_multiple(edit @backward[earlier], @backward[level], multiple)
}

pub fn Basis.swap(edit self, a: Size, b: Size) {
  @forward.swap(a, b)
  @backward.swap(a, b)
}

pub fn Basis.to_reduced(self, original: List<Integer>) -> List<Integer> {
  words.product([original], matrix.transposed(@forward))[0]
}

// Takes several vectors at once, since most of the work is the same for all of them.
pub fn Basis.to_original(self, reduced: [List<Integer>]) -> List<List<Integer>> {
  words.product(reduced, @backward)
}

// Changes the caller's counts as much as moving one level by this many counts does.
pub fn Basis.move(self, edit original: [Integer], level: Size, by: Integer) {
  matrix.add_multiple(edit original, @backward[level], by)
}

// Returns how many of the first levels it takes to determine each of the caller's counts.
pub fn Basis.depths(self) -> List<Size> {
  List.filled_by(@backward.size, i => {
    1
      + (@backward.find_last_where(column => not column[i].is_zero())
        else panic("Z has an inverse"))
  })
}

// Returns Z Q Zᵀ for a symmetric Q, which is the covariance of the reduced counts.
pub fn Basis.reduced_table(self, table: Matrix) -> Matrix {
  words.product(@forward, matrix.transposed(words.product(@forward, table)))
}
