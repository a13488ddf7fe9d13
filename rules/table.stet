// Checks the form of a caller's covariance table, and turns it into whole numbers.
//
// Two mirrored entries both stand for their mean. Floats can't hold the table of means, so the
// caller's rows are passed around as they are, and whatever reads an entry reads its mirror too.

import big { power }
import ../numbers/fraction { units, units_in_one }
import ../numbers/matrix { Matrix }
import ../numbers/means
import ./agreement { agree, are_close }
import ./problem { Problem }

// The table of means is exactly `entries` / 2^places.
pub data WholeTable { entries: Matrix, places: Size }

// Entry (i, j) of the table of means is exactly entries[i][j] / 2^(places[i] + places[j]).
pub data BalancedTable { entries: Matrix, places: List<Size> }

// Says that a table is square, finite and symmetric to within a valid drift, and isn't empty.
pub spec fn is_well_formed(rows: [List<F64>], drift: F64) -> Bool {
  agreement.is_valid(drift)
    and rows.size > 0
    and (every i in 0..rows.size { rows[i].size == rows.size })
    and (every i in 0..rows.size {
      every j in 0..rows.size { rows[i][j].is_finite() }
    })
    and (every i in 0..rows.size {
      every j in 0..i { agree(rows, i, j, drift) }
    })
}

// Reads a well-formed table.
pub fn read(rows: [List<F64>]) -> WholeTable {
  claim result.entries.size == rows.size and every i, row in result.entries {
    row.size == rows.size and every j, entry in row {
      2 * entry.value() * units_in_one()
        == (units(rows[i][j]) + units(rows[j][i])) * power(2, result.places)
    }
  }

  var places: Size = 0
  for i in 0..rows.size { places = max(places, row_places(rows, i)) }
  entries = List.filled_by(rows.size, i => {
    List.filled_by(rows.size, j => means.scaled(rows[i][j], rows[j][i], places))
  })

  WholeTable { entries, places }
}

// Reads one with a scale for each row, so that a tiny entry lengthens only the numbers in its own
// row and column.
pub fn read_balanced(rows: [List<F64>]) -> BalancedTable {
  places = List.filled_by(rows.size, i => Size(row_places(rows, i).ceil_div(2)))
  entries = List.filled_by(rows.size, i => {
    List.filled_by(rows.size, j => means.scaled(rows[i][j], rows[j][i], places[i] + places[j]))
  })

  BalancedTable { entries, places }
}

fn row_places(rows: [List<F64>], i: Size) -> Size {
  var places: Size = 0
  for j, x in rows[i] { places = max(places, means.binary_places(x, rows[j][i])) }
  places
}

pub simd fn is_symmetric(rows: [List<F64>]) -> Bool {
  every i, row in rows {
    every j, x in row[..i] { x == rows[j][i] }
  }
}

// Returns the symmetric table of floats that's nearest to the table of means.
pub fn rounded(rows: [List<F64>]) -> List<List<F64>> { by_pairs(rows, means.rounded) }

// Returns a symmetric table of *rests*, such that each mean is exactly its rounded entry plus half
// of its rest. It has no rows if every mean is a float.
pub fn rests(rows: [List<F64>]) -> List<List<F64>> {
  found = by_pairs(rows, means.rest)
  if found.all(row => row.all(x => x == 0.0)) { [] } else { found }
}

fn by_pairs(rows: [List<F64>], f: fn(F64, F64) -> F64) -> List<List<F64>> {
  List.filled_by(rows.size, i => List.filled_by(rows.size, j => f(rows[i][j], rows[j][i])))
}

// Returns the entries that are in these rows, and in the same columns.
pub fn block(rows: [List<F64>], kept: [Int]) -> List<List<F64>> {
  kept.map(i => kept.map(j => rows[i][j]))
}

pub simd fn check_form(rows: [List<F64>], drift: F64) fails Problem {
  claim succeeds == is_well_formed(rows, drift)
  claim (fails :bad_drift) == not agreement.is_valid(drift)

  // The pair that's named doesn't agree, and every pair before it does.
  claim if fails :not_symmetric(row, column) {
    0 <= column < row < rows.size
      and not agree(rows, row, column, drift)
      and (every i in 0..row {
        every j in 0..i { agree(rows, i, j, drift) }
      })
      and every j in 0..column { agree(rows, row, j, drift) }
  }

  if not (drift.is_finite() and drift >= 0.0) { fail :bad_drift }
  if rows.is_empty() { fail :empty }
  if rows.find_where(row => row.size != rows.size) is some(i) { fail :not_square(i) }
  for i, row in rows {
    if row.find_where(x => not x.is_finite()) is some(j) { fail :not_finite(i, j) }
  }

  for i in 0..rows.size {
    for j in 0..i {
      (a, b) = (rows[i][j], rows[j][i])
      if a != b and not are_close(a, b, drift, rows[i][i], rows[j][j]) { fail :not_symmetric(i, j) }
    }
  }
}
