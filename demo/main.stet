// A surveyor watches a tower, and resolves three wave counts as the measurements improve.

import wavecount

fn report(title: Str, estimates: [F64], covariance: [List<F64>]) {
  Console.print(title)
  found = wavecount.resolve(estimates, covariance, ratio: 3.0) catch problem {
    Console.print("  Refused: {problem}.")
    return
  }

  Console.print("  best      {found.best.counts} at {found.best.distance.to_float().to_fixed(3)}")
  Console.print(
    "  runner-up {found.runner_up.counts} at {found.runner_up.distance.to_float().to_fixed(3)}"
  )
  Console.print(match found.verdict {
    :accepted => "  Accepted."
    :too_close => "  Too close to call. Keep measuring."
    :tie => "  A tie. Keep measuring."
    :unfinished | :unfinished_tie => "  The search ran out of steps."
  })
}

fn main() {
  report(
    "After one second, rounding would give [5, 3, 3]:",
    [5.45, 3.1, 2.97],
    [[6.29, 5.978, 0.544], [5.978, 6.292, 2.34], [0.544, 2.34, 6.288]],
  )

  report(
    "After a minute:",
    [5.12, 3.11, 3.98],
    [[0.629, 0.5978, 0.0544], [0.5978, 0.6292, 0.234], [0.0544, 0.234, 0.6288]],
  )

  report("Halfway between two counts:", [12.5], [[0.01]])
  report("With a slip in the table:", [5.1, 3.1], [[0.629, 5.978], [5.978, 0.6292]])
}
