// The exact route, which takes any table and any estimates. It relies on no rounding in floats.

import big { Integer }
import ../exact/cutoff { Cutoff }
import ../exact/fraction
import ../exact/prefix { Prefix }
import ../exact/problem { Problem }
import ../exact/table { WholeTable }
import ../reduce/lattice { Lattice }
import ./budget { Budget }
import ./contenders
import ./contest { Contest }
import ./outcome { Candidate, Outcome }
import ./ranking { Entry }
import ./search { Search }
import ./tail { Tail }
import ./trim { Gauge, Trim }

pub type Exact {
  lattice: Lattice,
  tail: Tail,
  // The lattice is that of the table of means times 2^places, or else of a trimmed one.
  places: Size,
  trim: Trim?,
}

// Takes a well-formed table.
pub fn Exact.of(rows: [List<F64>]) -> Exact fails Problem {
  whole = table.read(rows)
  match trim.of(whole) {
    some((short, cut_off)) => Exact.of_whole(rows, short, cut_off)
    none => Exact.of_whole(rows, whole, none)
  }
}

// Takes the table as whole numbers too, which may have been trimmed.
pub fn Exact.of_whole(rows: [List<F64>], whole: WholeTable, take cut_off: Trim?) -> Exact
    fails Problem {
  lattice = Lattice.of(table.rounded(rows), whole.entries) else fail :not_positive_definite
  Exact { tail: Tail.of(lattice.factors), lattice, places: whole.places, trim: cut_off }
}

// Takes one finite estimate for each row. Even if it runs out of steps, its two vectors are the
// closest among its own and those that were `seen` before.
pub fn Exact.search(
  self,
  estimates: [F64],
  edit budget: Budget,
  seen: [List<Integer>] = [],
) -> Outcome fails Problem {
  claim if succeeds {
    last search.run returned run and run.is_finished == result.is_finished
  }

  claim if succeeds { result.is_finished or budget.is_spent() }
  claim if succeeds { result.is_in_order() }
  claim if succeeds {
    last search.run returned run
      and result.best.counts == run.ranking.entries[0].counts.map(count => count.value())
      and result.runner_up.counts == run.ranking.entries[1].counts.map(count => count.value())
  }

  claim budget.follows(old budget)

  found = search.run(@lattice, @tail, @start(estimates), seen, budget, @gauge(estimates))
  budget = found.budget

  // Both numerators are shifted alike, which keeps their order.
  proof if found.ranking.entries.size >= 2 {
    (first, second) = (found.ranking.entries[0].distance, found.ranking.entries[1].distance)
    factor = big.power(2, @places)
    prove first.numerator.value() * factor * second.denominator.value()
      <= second.numerator.value() * factor * first.denominator.value()
  }

  Outcome {
    best: @candidate(found.ranking.entries[0]),
    runner_up: @candidate(found.ranking.entries[1]),
    is_runner_up_tied: found.ranking.is_runner_up_tied(),
    is_finished: found.is_finished,
  }
}

// Finds the best vector, and opens each count in which a contender differs from it. Returns none if
// it runs out of steps.
pub fn Exact.contest(
  self,
  estimates: [F64],
  ratio: F64,
  gap: F64,
  edit budget: Budget,
  seen: [List<Integer>] = [],
) -> Contest? {
  claim if result is some(contest) {
    last search.run_for_best returned run
      and run.is_finished
      and contest.best == run.ranking.entries[0].counts
      and contest.cutoff.best == fraction.shifted(run.ranking.entries[0].distance, @places)
  } else {
    budget.is_spent()
  }

  // It stops at the closest two only if the runner-up is ruled out, and no ceiling hid a closer
  // one.
  claim if result is not none {
    (last Cutoff.admits returned false and last Search.reaches returned true)
      or contenders.run returned some(_)
  }

  claim before Cutoff.new(_, by_ratio, by_gap) {
    identical(by_ratio, ratio) and identical(by_gap, gap)
  }

  claim budget.follows(old budget)

  (start, gauge) = (@start(estimates), @gauge(estimates))
  found = search.run_for_best(@lattice, @tail, start, seen, budget, gauge)
  budget = found.budget
  if not found.is_finished { return none }

  entries = found.ranking.entries.map(entry => {
    Entry { ..entry, distance: fraction.shifted(entry.distance, @places) }
  })

  var contest = Contest.new(entries[0], ratio, gap)
  if entries.size > 1 {
    if contest.cutoff.admits(entries[1].distance) {
      contest.enter(entries[1].counts)
    } else if found.reaches(found.ranking.entries[1].distance) {
      return contest
    }
  }

  contenders.run(@lattice, @tail, @places, start, contest, edit budget, gauge)
}

fn Exact.start(self, estimates: [F64]) -> Prefix {
  places = fraction.binary_places(estimates)
  numerators = @lattice.basis.to_reduced(estimates.map(x => fraction.scaled(x, places)))
  Prefix.new(numerators, fraction.power_of_two(places))
}

fn Exact.gauge(self, estimates: [F64]) -> Gauge? { Gauge.new(try @trim, estimates) }

fn Exact.candidate(self, entry: Entry) -> Candidate fails Problem {
  claim if succeeds {
    result.distance.numerator.value() == entry.distance.numerator.value() * big.power(2, @places)
      and result.distance.denominator == entry.distance.denominator
  }

  claim if succeeds { result.counts == entry.counts.map(count => count.value()) }

  var counts = List<Int>()
  for i, count in entry.counts { counts.push(count.to_int() else fail :count_too_large(i)) }
  Candidate { counts, distance: fraction.shifted(entry.distance, @places) }
}
