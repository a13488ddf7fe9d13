// The exact route, which takes any table and any estimates. It relies on no rounding in floats.

import big { Integer }
import ../common/budget { Budget }
import ../common/contest { Contest }
import ../common/outcome { Candidate, Outcome }
import ../common/ranking { Entry }
import ../rules/cutoff { Cutoff }
import ../rules/problem { Problem }
import ../rules/table { WholeTable }
import ./contenders
import ./lattice { Lattice }
import ./search { Search }
import ./space { Space }
import ./tail { Tail }
import ./trim { Trim }

pub type Exact {
  lattice: Lattice,
  tail: Tail,
  // The lattice is that of the table of means times 2^places, or else of a trimmed one.
  places: Size,
  trim: Trim?,
}

// Takes a well-formed table.
pub fn Exact.of(rows: [List<F64>]) -> Exact fails Problem {
  whole = table.read(rows)
  (short, trim) = Trim.of(whole) else return Exact.of_whole(rows, whole, none)
  Exact.of_whole(rows, short, trim)
}

// Takes the table as whole numbers too, with a `trim` if those were cut short.
pub fn Exact.of_whole(rows: [List<F64>], whole: WholeTable, take trim: Trim?) -> Exact
    fails Problem {
  lattice = Lattice.of(table.rounded(rows), whole.entries) else fail :not_positive_definite
  Exact { tail: Tail.of(lattice.factors), lattice, places: whole.places, trim }
}

pub fn Exact.space(self, estimates: [F64]) -> Space {
  Space.new(@lattice, @tail, @places, @trim, estimates)
}

// Takes one finite estimate for each row. Even if it runs out of steps, its two vectors are the
// closest among its own and those that were `seen` before.
pub fn Exact.search(
  self,
  estimates: [F64],
  edit budget: Budget,
  seen: [List<Integer>] = [],
) -> Outcome fails Problem {
  claim if succeeds {
    last search.run returned run and run.is_finished == result.is_finished
  }

  claim if succeeds { result.is_finished or budget.is_spent() }
  claim if succeeds { result.is_in_order() }
  claim if succeeds {
    last search.run returned run
      and result.best.counts == run.ranking.entries[0].counts.map(count => count.value())
      and result.runner_up.counts == run.ranking.entries[1].counts.map(count => count.value())
  }

  claim budget.follows(old budget)

  found = search.run(@space(estimates), seen, budget)
  budget = found.budget
  Outcome {
    best: candidate(found.ranking.entries[0]),
    runner_up: candidate(found.ranking.entries[1]),
    is_runner_up_tied: found.ranking.is_runner_up_tied(),
    is_finished: found.is_finished,
  }
}

// Finds the best vector, and opens each count in which a contender differs from it. Returns none if
// it runs out of steps.
pub fn Exact.contest(
  self,
  estimates: [F64],
  ratio: F64,
  gap: F64,
  edit budget: Budget,
  seen: [List<Integer>] = [],
) -> Contest? {
  claim if result is some(contest) {
    last search.run_for_best returned run
      and run.is_finished
      and contest.best == run.ranking.entries[0].counts
      and contest.cutoff.best == run.ranking.entries[0].distance
  } else {
    budget.is_spent()
  }

  // It stops at the closest two only if the runner-up is ruled out, and no ceiling hid a closer
  // one.
  claim if result is not none {
    (last Cutoff.admits returned false and last Search.reaches returned true)
      or contenders.run returned some(_)
  }

  claim before Cutoff.new(_, by_ratio, by_gap) {
    identical(by_ratio, ratio) and identical(by_gap, gap)
  }

  claim budget.follows(old budget)

  space = @space(estimates)
  found = search.run_for_best(space, seen, budget)
  budget = found.budget
  if not found.is_finished { return none }

  var contest = Contest.new(found.ranking.entries[0], ratio, gap)
  if found.ranking.entries.get(1) is some(rival) {
    if contest.cutoff.admits(rival.distance) {
      contest.enter(rival.counts)
    } else if found.reaches(rival.distance) {
      return contest
    }
  }

  contenders.run(space, contest, edit budget)
}

fn candidate(entry: Entry) -> Candidate fails Problem {
  claim if succeeds { result.distance == entry.distance }
  claim if succeeds { result.counts == entry.counts.map(count => count.value()) }

  var counts = List<Int>()
  for i, count in entry.counts { counts.push(count.to_int() else fail :count_too_large(i)) }
  Candidate { counts, distance: entry.distance }
}
