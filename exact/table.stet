// Checks the form of a caller's covariance table, and turns it into whole numbers.

import big { power }
import ./fraction { units, units_in_one }
import ./matrix { Matrix }
import ./problem { Problem }

// The caller's table is exactly `entries` / 2^places.
pub data WholeTable { entries: Matrix, places: Size }

// Entry (i, j) of the caller's table is exactly entries[i][j] / 2^(places[i] + places[j]).
pub data BalancedTable { entries: Matrix, places: List<Size> }

// Says that a table is square, finite and symmetric, and isn't empty.
pub spec fn is_well_formed(rows: [List<F64>]) -> Bool {
  rows.size > 0
    and (every i in 0..rows.size { rows[i].size == rows.size })
    and (every i in 0..rows.size {
      every j in 0..rows.size { rows[i][j].is_finite() }
    })
    and (every i in 0..rows.size {
      every j in 0..i { rows[i][j] == rows[j][i] }
    })
}

pub fn read(rows: [List<F64>]) -> WholeTable fails Problem {
  claim succeeds == is_well_formed(rows)
  claim if succeeds {
    result.entries.size == rows.size and every i, row in result.entries {
      row.size == rows.size and every j, entry in row {
        entry.value() * units_in_one() == units(rows[i][j]) * power(2, result.places)
      }
    }
  }

  check_form(rows)
  var places: Size = 0
  for row in rows { places = max(places, fraction.binary_places(row)) }
  WholeTable { entries: rows.map(row => row.map(x => fraction.scaled(x, places))), places }
}

// Reads a well-formed table with a scale for each row, so that a tiny entry lengthens only the
// numbers in its own row and column.
pub fn read_balanced(rows: [List<F64>]) -> BalancedTable {
  places = rows.map(row => Size(fraction.binary_places(row).ceil_div(2)))
  entries = List.filled_by(rows.size, i => {
    List.filled_by(rows.size, j => fraction.scaled(rows[i][j], places[i] + places[j]))
  })

  BalancedTable { entries, places }
}

// Returns the entries that are in these rows, and in the same columns.
pub fn block(rows: [List<F64>], kept: [Int]) -> List<List<F64>> {
  kept.map(i => kept.map(j => rows[i][j]))
}

pub simd fn check_form(rows: [List<F64>]) fails Problem {
  claim succeeds == is_well_formed(rows)

  if rows.is_empty() { fail :empty }
  if rows.find_where(row => row.size != rows.size) is some(i) { fail :not_square(i) }
  for i, row in rows {
    if row.find_where(x => not x.is_finite()) is some(j) { fail :not_finite(i, j) }
  }

  for i in 0..rows.size {
    for j in 0..i {
      if rows[i][j] != rows[j][i] { fail :not_symmetric(i, j) }
    }
  }
}
