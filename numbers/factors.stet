// The exact factors of a covariance table, Q = L D Lᵀ, kept as whole numbers.
//
// The counts are fixed one at a time, and each is a *level*. D[i] is the variance of level i once
// the levels before it are fixed, and L[i][j] says how far an error at level j moves level i.

import big { Integer }
import ./matrix { Matrix }
import ./words { Divider }

pub data Factors {
  // minors[k] is the determinant of Q's first k rows and columns, so
  // D[i] = minors[i + 1] / minors[i]. All of them are positive.
  minors: List<Integer>,
  // Row i has i entries, and L[i][j] = couplings[i][j] / minors[j + 1].
  couplings: Matrix,
}

// Factors a symmetric table, reading only its lower triangle. Returns none if it isn't positive
// definite, which is exactly when some minor isn't positive.
pub fn Factors.of(table: [List<Integer>]) -> Factors? {
  claim if result is some(factors) {
    factors.minors.size == table.size + 1 and every minor in factors.minors { minor.value() > 0 }
  }

  var rows = List.filled_by(table.size, i => copy table[i][..i + 1])
  minors = try eliminate(edit rows, rows.size)
  Factors { minors, couplings: rows }
}

// Takes the first levels out of a lower triangle, by Bareiss's elimination. Returns their leading
// minors, starting with 1, or none if one of them isn't positive.
//
// Those levels' rows and columns are left holding their couplings. Each entry past them becomes the
// determinant of their block with its own row and column added.
pub fn eliminate(edit rows: [List<Integer>], levels: Size) -> List<Integer>? {
  claim if result is some(minors) {
    minors.size == levels + 1 and every minor in minors { minor.value() > 0 }
  }

  var minors: List<Integer> = [Integer.from_int(1)]
  for k in 0..levels {
    pivot = rows[k].remove(k)
    if pivot.sign() <= 0 { return none }
    take_out_level(edit rows[k + 1..], k, pivot, minors[k])
    minors.push(pivot)
  }

  minors
}

// Takes level k out of the rows that come after it. Their column k is left as its couplings.
fn take_out_level(edit rows: [List<Integer>], k: Size, pivot: Integer, previous: Integer) {
  var bits = words.bits(pivot)
  for row in rows { bits = max(bits, words.most_bits(row[k..])) }
  divider = Divider.new(previous, 2 * bits)
  by_pivot = divider.multiplier(pivot)

  column = rows.map(row => row[k])
  for i, edit row in rows {
    by_coupling = divider.multiplier(column[i].neg())
    for j, edit entry in row[k + 1..] {
      entry = divider.combine(by_pivot, entry, by_coupling, column[j])
    }
  }
}

pub fn Factors.size(self) -> Size { @couplings.size }
