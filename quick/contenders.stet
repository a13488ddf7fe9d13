// The quick route's search for contenders, once the best vector is known.
//
// Like exact/contenders.stet, it passes over the vectors that differ only in open counts. That
// means leaving a branch at its first leaf, so this takes one node at a time and not a pack.

part of route

// A hunt fails with this at a vector that's too large for floats or for the primes.
type TooLarge {}

type Hunt {
  contest: Contest,
  budget: Budget,
  depths: List<Size>,
  // Any vector but the best costs its distance to within half of the metric's margin. So one that
  // costs less than `inner` is a contender, and one that costs more than `outer` isn't.
  inner: F64,
  outer: F64,
}
  claim every method {
    @budget.follows(old @budget)
      and @contest.best == old @contest.best
      and @contest.cutoff.best == old @contest.cutoff.best
  }

// Finds the best vector, and opens each count in which a contender differs from it. It's done with
// none if it runs out of steps. The estimates have to be within ±1/2, so that every count fits.
pub fn Quick.contest(
  self,
  fractions: [F64],
  ratio: F64,
  gap: F64,
  edit budget: Budget,
) -> Ending<Contest?> {
  claim if result is :done(some(contest)) {
    last plan.search returned true
      and last Closest.of returned closest
      and contest.cutoff.best == closest.first.distance
      and any whole_counts(offsets) returned counts {
        identical(offsets, closest.first.offsets) and contest.best == counts
      }
  }

  claim if result is :done(some(_)) {
    Hunt.explore never returned :out_of_steps and Hunt.explore never failed
  }

  claim if result is :done(none) { budget.is_spent() }
  claim before Shortlist.new(margin_bits, _) { margin_bits == @metric.margin_bits }
  claim before Cutoff.new(_, by_ratio, by_gap) {
    identical(by_ratio, ratio) and identical(by_gap, gap)
  }

  claim budget.follows(old budget)

  var found = Shortlist.new(@metric.margin_bits, Rule { ratio, gap })
  target = @target(fractions)
  is_finished = @fill(edit found, target, edit budget)
  Closest { first, second, .. } = match @rank(found, target) {
    :done(closest) => closest
    :handed_over(seen) => return :handed_over(seen)
  }

  if not is_finished { return :done(none) }

  // The rule may have ended the search short of the runner-up, so the rival is only the next
  // closest that it saw.
  (best, rival) = (whole_counts(first.offsets), whole_counts(second.offsets))
  var contest = Contest.new(Entry { counts: best, distance: first.distance }, ratio, gap)
  (cutoff, margin) = (contest.cutoff.distance.to_float(), @metric.margin())
  (inner, outer) = (cutoff * (1.0 - margin), cutoff * (1.0 + margin))
  if contest.cutoff.admits(second.distance) {
    contest.enter(rival)
  } else if found.reaches(outer) {
    return :done(contest)
  }

  depths = @metric.change.depths()
  if contest.depth(depths) == 0 { return :done(contest) }

  var hunt = Hunt { contest, budget, depths, inner, outer }
  branch = hunt.explore(self, target, Path.new(@tree, target.reduced)) catch TooLarge(_) {
    budget = hunt.budget
    return :handed_over([best, rival])
  }

  budget = hunt.budget
  :done(if branch is :out_of_steps { none } else { hunt.contest })
}

// Tries counts for the next level, nearest first, until one is already past the cutoff.
// allow(may-not-terminate): each call is one level deeper, and there's a level for each count.
simd fn Hunt.explore(edit self, quick: Quick, target: Target, take path: Path) -> Branch
    fails TooLarge {
  claim if succeeds and result is :out_of_steps { @budget.is_spent() }

  // A branch that ran out of steps, or came to a vector that it couldn't judge, is never passed off
  // as done.
  claim if succeeds and result is not :out_of_steps { Hunt.explore never returned :out_of_steps }
  claim if succeeds { Hunt.explore never failed and Hunt.judge never failed }

  if path.level == @depths.size { return @judge(quick, target, path.finish(quick.tree)) }

  var offset = 0.0
  while path.cost_with(quick.tree, offset) <= @outer {
    if @budget.is_spent() { return :out_of_steps }
    @budget.charge(1)

    var longer = copy path
    longer.fix(quick.tree, offset)
    if longer.least_cost(quick.tree) <= @outer {
      match @explore(quick, target, longer) {
        :searched => {}
        :undisputed => if @contest.depth(@depths) <= path.level { return :undisputed }
        :out_of_steps => return :out_of_steps
      }
    }

    offset = if offset > 0.0 { -offset } else { 1.0 - offset }
  }

  :searched
}

// Enters a vector if it's a contender that disputes a count.
fn Hunt.judge(edit self, quick: Quick, target: Target, leaf: Leaf) -> Branch fails TooLarge {
  claim if succeeds { result is not :out_of_steps }

  @budget.charge(4 * @depths.size)
  offsets = quick.offsets_of(leaf, target) else fail TooLarge {}
  counts = whole_counts(offsets)
  if not @contest.is_disputed_by(counts) { return :undisputed }

  if leaf.cost.high >= @inner {
    @budget.charge(quick.modular.steps_to_factor())
    exact = quick.measure([leaf], [offsets], target, leaf.cost.high) else fail TooLarge {}
    if not @contest.cutoff.admits(exact[0]) { return :searched }
  }

  @contest.enter(counts)
  :undisputed
}

fn whole_counts(offsets: [F64]) -> List<Integer> {
  offsets.map(x => Integer.from_int(x.to_int() else panic("an offset is small")))
}
