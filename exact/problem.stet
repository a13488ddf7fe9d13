// Why an input is refused. Positions count from 0.
pub type Problem =
  // The table has no rows, so there are no counts to find.
  | empty
  // This row's length isn't the number of rows.
  | not_square(Int)
  // The entry in this row and column is infinite or NaN.
  | not_finite(Int, Int)
  // The entry in this row and column differs from its mirror image above the diagonal.
  | not_symmetric(Int, Int)
  // Some combination of the counts would have a variance of zero or less.
  | not_positive_definite

Problem is Shown {
  fn text(self) -> Text {
    match self {
      :empty => "the covariance table is empty"
      :not_square(row) => "covariance row {row} doesn't have one entry for each row"
      :not_finite(row, column) => "covariance[{row}][{column}] isn't finite"
      :not_symmetric(row, column) =>
        "covariance[{row}][{column}] differs from covariance[{column}][{row}]"
      :not_positive_definite => "the covariance table isn't positive definite"
    }
  }
}
