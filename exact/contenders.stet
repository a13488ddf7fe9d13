// The exact route's search for contenders, once the best vector is known.
//
// A weak table has too many contenders to list. But its weakest counts are at the last levels, and
// once those are open, the search passes over the vectors that differ only there.

import big { Integer }
import ../common/budget { Budget }
import ../common/contest { Branch, Contest }
import ../numbers/prefix { Prefix }
import ./basis { Basis }
import ./space { Completion, Space }
import ./walk { Walk }

type Hunt {
  contest: Contest,
  budget: Budget,
  // The best vector in the reduced basis.
  best: List<Integer>,
  depths: List<Size>,
}
  claim every method {
    @budget.follows(old @budget)
      and @contest.best == old @contest.best
      and @contest.cutoff.best == old @contest.cutoff.best
  }

// Opens each count in which a contender differs from the best. Returns none if it runs out of
// steps.
pub fn run(space: Space, take contest: Contest, edit budget: Budget) -> Contest? {
  claim if result is not none { Hunt.explore never returned :out_of_steps }
  claim if result is some(found) {
    found.best == contest.best and found.cutoff.best == contest.cutoff.best
  } else {
    budget.is_spent()
  }

  claim budget.follows(old budget)

  depths = space.lattice.basis.depths()
  if contest.depth(depths) == 0 { return contest }

  var hunt = Hunt { best: space.lattice.basis.to_reduced(contest.best), contest, budget, depths }
  branch = hunt.explore(space, space.start)
  budget = hunt.budget
  if branch is :out_of_steps { none } else { hunt.contest }
}

// Tries counts for the next level, nearest first, until one is already past the cutoff.
// allow(may-not-terminate): each call is one level deeper, and there's a level for each count.
fn Hunt.explore(edit self, space: Space, prefix: Prefix) -> Branch {
  claim if result is :out_of_steps { @budget.is_spent() }

  // A branch that ran out of steps is never passed off as done.
  claim if result is not :out_of_steps {
    not (Hunt.explore returned :out_of_steps) and not (Hunt.walk_tail returned :out_of_steps)
  }

  if prefix.level() == space.tail.start { return @walk_tail(space, prefix) }

  (nearest, rest) = prefix.center(space.lattice.factors, prefix.level()).split_at_nearest()
  side = if rest.numerator.negative { -1 } else { 1 }
  var offset = 0
  loop {
    if @budget.is_spent() { return :out_of_steps }

    var longer = copy prefix
    space.fix(edit longer, nearest.add_int(side * offset), edit @budget)
    if not @contest.cutoff.admits(space.least_distance(longer)) { return :searched }
    match @explore(space, longer) {
      :searched => {}
      :undisputed => if @contest.depth(@depths) <= prefix.level() { return :undisputed }
      :out_of_steps => return :out_of_steps
    }

    offset = if offset > 0 { -offset } else { 1 - offset }
  }
}

// Tries the ways to complete a prefix that ends where the tail starts.
fn Hunt.walk_tail(edit self, space: Space, prefix: Prefix) -> Branch {
  claim if result is :out_of_steps { @budget.is_spent() }

  room = space.room(prefix, @contest.cutoff.distance)
  (origin, estimates) = space.tail_centers(prefix)
  var walk = Walk.new(space.tail, estimates, :every_leaf, room.outer)
  while not @budget.is_spent() and walk.next(edit @budget) is some(leaf) {
    rest = leaf.counts_from(origin)
    counts = @to_original(space.lattice.basis, (copy prefix.counts) + rest)
    if @contest.is_disputed_by(counts) {
      if leaf.most >= room.inner {
        distance = space.measure(prefix, [Completion { rest, counts }], edit @budget)[0]
        if not @contest.cutoff.admits(distance) { continue }
      }

      @contest.enter(counts)
    }

    depth = @contest.depth(@depths)
    if depth <= space.tail.start { return :undisputed }
    walk.skip(depth - space.tail.start)
  }

  if walk.is_finished { :searched } else { :out_of_steps }
}

// Most contenders differ from the best at few levels, so this starts from the best.
fn Hunt.to_original(edit self, basis: Basis, reduced: [Integer]) -> List<Integer> {
  var counts = copy @contest.best
  @budget.charge_exact(counts.size, 1)
  for level, count in reduced {
    if count == @best[level] { continue }
    basis.move(edit counts, level, count.sub(@best[level]))
    @budget.charge_exact(counts.size, 1)
  }

  counts
}
