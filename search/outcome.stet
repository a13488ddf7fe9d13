// What a search finds, by either route.

import ../exact/fraction { Fraction }

// A vector of whole counts, with its exact squared distance from the estimates.
pub data Candidate { counts: List<Int>, distance: Fraction }

pub data Outcome {
  best: Candidate,
  runner_up: Candidate,
  is_runner_up_tied: Bool,
  is_finished: Bool,
}
