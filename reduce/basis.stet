// A reversible change of whole counts: the reduced counts are Z times the caller's.

import big { Integer }
import ../exact/matrix { Matrix }

// Z and its inverse both hold whole numbers, so the change neither loses a vector nor adds one.
pub type Basis {
  // The rows of Z.
  forward: Matrix,
  // The columns of Z's inverse.
  backward: Matrix,
}

pub fn Basis.identity(size: Size) -> Basis {
  Basis { forward: matrix.identity(size), backward: matrix.identity(size) }
}

// Subtracts a multiple of an earlier level from a level.
pub fn Basis.subtract(edit self, level: Size, earlier: Size, multiple: Integer) {
  require earlier < level

  matrix.add_multiple(edit @forward[level], @forward[earlier], multiple.neg())
  matrix.add_multiple(edit @backward[earlier], @backward[level], multiple)
}

pub fn Basis.swap(edit self, a: Size, b: Size) {
  @forward.swap(a, b)
  @backward.swap(a, b)
}

pub fn Basis.to_reduced(self, original: [Integer]) -> List<Integer> {
  matrix.times_vector(@forward, original)
}

pub fn Basis.to_original(self, reduced: [Integer]) -> List<Integer> {
  matrix.times_vector(matrix.transposed(@backward), reduced)
}

// Returns the lower triangle of Z Q Zᵀ, which is the covariance of the reduced counts.
pub fn Basis.reduced_table(self, table: Matrix) -> Matrix {
  List.filled_by(table.size, i => {
    half = matrix.times_vector(table, @forward[i])
    @forward[..i + 1].map(row => matrix.dot(row, half))
  })
}
