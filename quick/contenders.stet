// The quick route's search for contenders, once the best vector is known.
//
// Like search/contenders.stet, it passes over the vectors that differ only in open counts. That
// means leaving a branch at its first leaf, so this takes one node at a time and not a pack.

part of route

// A hunt fails with this at a vector that's too large for floats or for the primes.
type TooLarge {}

type Hunt {
  contest: Contest,
  budget: Budget,
  depths: List<Size>,
  // The estimates, in the caller's basis and in the reduced one.
  fractions: List<F64>,
  reduced: List<F64>,
  // Any vector but the best costs its distance to within half of this share of it.
  margin: F64,
  // So one that costs less than `inner` is a contender, and one that costs more than `outer` isn't.
  inner: F64,
  outer: F64,
}
  claim every method {
    @budget.follows(old @budget)
      and @contest.best == old @contest.best
      and @contest.cutoff.best == old @contest.cutoff.best
  }

// Finds the best vector, and opens each count in which a contender differs from it. It's done with
// none if it runs out of steps. The estimates have to be within ±1/2, so that every count fits.
pub fn Quick.contest(
  self,
  fractions: [F64],
  ratio: F64,
  gap: F64,
  edit budget: Budget,
) -> Ending<Contest?> fails Problem {
  claim if succeeds and result is :done(some(contest)) {
    last Quick.fill returned :done(closest)
      and closest.is_finished
      and contest.best.map(count => count.value()) == closest.best.counts
      and contest.cutoff.best == closest.best.distance
  }

  claim if succeeds and result is :done(some(_)) {
    Hunt.explore never returned :out_of_steps and Hunt.explore never failed
  }

  claim if succeeds and result is :done(none) { budget.is_spent() }
  claim before Shortlist.new(margin_bits, _) { margin_bits == @metric.margin_bits }
  claim before Cutoff.new(_, by_ratio, by_gap) {
    identical(by_ratio, ratio) and identical(by_gap, gap)
  }

  claim budget.follows(old budget)

  var found = Shortlist.new(@metric.margin_bits, Rule { ratio, gap })
  outcome = match @fill(edit found, fractions, edit budget) {
    :done(outcome) => outcome
    :handed_over(seen) => return :handed_over(seen)
  }

  if not outcome.is_finished { return :done(none) }
  best = outcome.best.counts.map(Integer.from_int)
  runner_up = outcome.runner_up.counts.map(Integer.from_int)
  var contest =
    Contest.new(ranking.Entry { counts: best, distance: outcome.best.distance }, ratio, gap)
  (cutoff, margin) = (contest.cutoff.distance.to_float(), (1.0).ldexp(-@metric.margin_bits))
  outer = cutoff * (1.0 + margin)
  if contest.cutoff.admits(outcome.runner_up.distance) {
    contest.enter(runner_up)
  } else if found.reaches(outer) {
    return :done(contest)
  }

  depths = @metric.change.depths()
  if contest.depth(depths) == 0 { return :done(contest) }

  var hunt = Hunt {
    contest,
    budget,
    depths,
    fractions,
    reduced: @metric.change.to_reduced(fractions),
    margin,
    inner: cutoff * (1.0 - margin),
    outer,
  }

  branch = hunt.explore(self, Path.new(@tree, hunt.reduced)) catch TooLarge(_) {
    budget = hunt.budget
    return :handed_over([best, runner_up])
  }

  budget = hunt.budget
  :done(if branch is :out_of_steps { none } else { hunt.contest })
}

// Tries counts for the next level, nearest first, until one is already past the cutoff.
// allow(may-not-terminate): each call is one level deeper, and there's a level for each count.
simd fn Hunt.explore(edit self, quick: Quick, take path: Path) -> Branch fails TooLarge {
  claim if succeeds and result is :out_of_steps { @budget.is_spent() }

  // A branch that ran out of steps, or came to a vector that it couldn't judge, is never passed off
  // as done.
  claim if succeeds and result is not :out_of_steps { Hunt.explore never returned :out_of_steps }
  claim if succeeds { Hunt.explore never failed and Hunt.judge never failed }

  if path.level == @depths.size { return @judge(quick, path.finish(quick.tree)) }

  var offset = 0.0
  while path.cost_with(quick.tree, offset) <= @outer {
    if @budget.is_spent() { return :out_of_steps }
    @budget.charge(1)

    var longer = copy path
    longer.fix(quick.tree, offset)
    if longer.least_cost(quick.tree) <= @outer {
      match @explore(quick, longer) {
        :searched => {}
        :undisputed => if @contest.depth(@depths) <= path.level { return :undisputed }
        :out_of_steps => return :out_of_steps
      }
    }

    offset = if offset > 0.0 { -offset } else { 1.0 - offset }
  }

  :searched
}

// Enters a vector if it's a contender that disputes a count.
fn Hunt.judge(edit self, quick: Quick, leaf: Leaf) -> Branch fails TooLarge {
  claim if succeeds { result is not :out_of_steps }

  @budget.charge(4 * @depths.size)
  offsets = quick.metric.change.to_original(quick.counts_of(leaf, @reduced)) else fail TooLarge {}
  counts = offsets.map(whole)
  if not @contest.is_disputed_by(counts) { return :undisputed }

  cost = leaf.cost.high
  if cost >= @inner {
    @budget.charge(quick.table.steps_to_factor())
    exact = quick.table.distances(@fractions, [offsets], cost.frexp().1 + 1) else fail TooLarge {}
    if not ((fraction.rough_size(exact[0]) - cost).abs() <= cost * @margin / 2.0) {
      panic("a cost in floats is near its exact distance")
    }

    if not @contest.cutoff.admits(exact[0]) { return :searched }
  }

  @contest.enter(counts)
  :undisputed
}
