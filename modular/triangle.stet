// How both eliminations in this folder store a lower triangle: row after row, in one list.

// Entry (row, column) is at row_start(row) + column.
pub inline fn row_start(row: Size) -> Size { row * (row + 1) / 2 }
