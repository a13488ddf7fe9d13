// Why an input is refused. Positions count from 0.
pub type Problem =
  // The table has no rows, so there are no counts to find.
  | empty
  // This row's length isn't the number of rows.
  | not_square(Int)
  // The entry in this row and column is infinite or NaN.
  | not_finite(Int, Int)
  // The entry in this row and column differs from its mirror image above the diagonal, by more
  // than the drift allows.
  | not_symmetric(Int, Int)
  // Some combination of the estimates would have a variance of zero or less. In a partial fix,
  // those include the other quantities.
  | not_positive_definite
  // The number of estimates isn't the number of rows.
  | wrong_estimate_count
  // This estimate is infinite or NaN.
  | estimate_not_finite(Int)
  // The ratio is below 1, infinite or NaN.
  | bad_ratio
  // This count doesn't fit in an Int. It's in the best vector or the runner-up, or a partial fix
  // has fixed it.
  | count_too_large(Int)
  // A partial fix's number of counts isn't from 1 to the number of rows.
  | bad_number_of_counts
  // The gap is below 0, infinite or NaN.
  | bad_gap
  // The drift is below 0, infinite or NaN.
  | bad_drift

Problem is Shown {
  fn text(self) -> Text {
    match self {
      :empty => "the covariance table is empty"
      :not_square(row) => "covariance row {row} doesn't have one entry for each row"
      :not_finite(row, column) => "covariance[{row}][{column}] isn't finite"
      :not_symmetric(row, column) =>
        "covariance[{row}][{column}] differs from covariance[{column}][{row}]"
      :not_positive_definite => "the covariance table isn't positive definite"
      :wrong_estimate_count => "there has to be one estimate for each row of the covariance table"
      :estimate_not_finite(i) => "estimate {i} isn't finite"
      :bad_ratio => "the ratio has to be finite, and at least 1"
      :count_too_large(i) => "count {i} doesn't fit in 64 bits"
      :bad_number_of_counts => "the number of counts has to be from 1 to the number of rows"
      :bad_gap => "the gap has to be finite, and at least 0"
      :bad_drift => "the drift has to be finite, and at least 0"
    }
  }
}
