import ../numbers/fraction { Fraction }

fn vector(counts: [Int]) -> List<Integer> { counts.map(Integer.from_int) }

test "a count stays open once any contender has differed in it" {
  best = Entry { counts: vector([4, -2, 7]), distance: Fraction.from_float(1.0) }
  var contest = Contest.new(best, 1.0, 15.0)
  expect not contest.is_disputed_by(best.counts) and contest.depth([3, 1, 2]) == 3

  contest.enter(vector([5, -2, 7]))
  expect contest.is_open == [true, false, false] and contest.depth([3, 1, 2]) == 2
  expect not contest.is_disputed_by(vector([9, -2, 7]))
  expect contest.is_disputed_by(vector([4, 2, 7]))

  contest.enter(vector([4, 2, 8]))
  expect contest.is_open == [true, true, true] and contest.depth([3, 1, 2]) == 0
}
