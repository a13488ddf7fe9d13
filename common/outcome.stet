// What a search finds, by either route.

import ../numbers/fraction { Fraction }
import ../rules/verdict { is_at_most }

// A vector of whole counts, with its exact squared distance from the estimates.
pub data Candidate { counts: List<Int>, distance: Fraction }

// That the two vectors are different is checked as each outcome is made.
pub data Outcome {
  best: Candidate,
  runner_up: Candidate,
  is_runner_up_tied: Bool,
  is_finished: Bool,
} where best.counts != runner_up.counts

pub spec fn Outcome.is_in_order(self) -> Bool { is_at_most(@best.distance, @runner_up.distance) }
