fn judge_floats(best: F64, runner_up: F64, ratio: F64, is_finished: Bool) -> Verdict {
  judge(Fraction.from_float(best), Fraction.from_float(runner_up), ratio, is_finished)
}

test judge_floats {
  0.5, 1.5, 3.0, true                => :accepted
  0.5, 1.4999999999999998, 3.0, true => :too_close
  0.0, 1e-300, 1e300, true           => :accepted
  1.0, 1.0000000000000002, 1.0, true => :accepted
  0.5, 0.5, 1.0, true                => :tie
  0.5, 100.0, 3.0, false             => :unfinished
  0.5, 0.5, 3.0, false               => :unfinished_tie
}
