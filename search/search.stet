// Searches outward from the estimates for the two closest vectors of counts.
//
// A walk with fixed-point bounds prunes nearly everything, and the few vectors that it can't rule
// out are ranked by their exact distances. Any levels before the tail are searched exactly.

import big { Integer }
import ../exact/prefix { Prefix }
import ../reduce/lattice { Lattice }
import ./budget { Budget }
import ./fixed { Small }
import ./ranking { Entry, Ranking }
import ./tail { Tail }
import ./walk { Leaf, Walk }

// Most leaves are soon ruled out by a later one, so their exact distances are put off. Only near
// ties pile up, and then they're ranked this many at a time.
const leaves_per_batch = 8

pub type Search {
  pub readonly ranking: Ranking,
  pub readonly budget: Budget,
  pub readonly is_finished: Bool = true,
}
  // It gives up only when it's out of steps, and never forgets that it did.
  claim @is_finished or @budget.is_spent()
  claim every method {
    @budget.follows(old @budget) and (old @is_finished or not @is_finished)
  }

// Searches from a prefix that has no counts yet, and whose estimates are in the reduced basis. The
// ranking's counts are in the caller's, and so are the vectors that were `seen` before, which it
// ranks first. It has at least two entries, however few the steps.
pub fn run(
  lattice: Lattice,
  tail: Tail,
  start: Prefix,
  seen: [List<Integer>],
  budget: Budget,
) -> Search {
  claim result.budget.follows(budget)

  var search = Search { ranking: Ranking.new(), budget }
  for counts in seen {
    search.offer(lattice, start, lattice.basis.to_reduced(counts))
  }

  search.explore(lattice, tail, start)
  search
}

// Tries counts for the next level, nearest first, until one is already worse than the runner-up.
// allow(may-not-terminate): each call is one level deeper, and there's a level for each count.
fn Search.explore(edit self, lattice: Lattice, tail: Tail, prefix: Prefix) {
  claim if @is_finished and prefix.level() != tail.start { last Ranking.rules_out returned true }

  if prefix.level() == tail.start { return @walk_tail(lattice, tail, prefix) }

  (nearest, rest) = prefix.center(lattice.factors, prefix.level()).split_at_nearest()
  side = if rest.numerator.negative { -1 } else { 1 }
  var offset = 0
  loop {
    if @ranking.has_two() and @budget.is_spent() {
      @is_finished = false
      return
    }

    var longer = copy prefix
    fix(lattice, edit longer, nearest.add_int(side * offset), edit @budget)
    if @ranking.rules_out(longer.distance(lattice.factors)) { return }
    @explore(lattice, tail, longer)
    offset = if offset > 0 { -offset } else { 1 - offset }
  }
}

// Ranks the closest ways to complete a prefix that ends where the tail starts.
fn Search.walk_tail(edit self, lattice: Lattice, tail: Tail, prefix: Prefix) {
  claim if @is_finished {
    any Walk.next(walk, _) returned none { walk.is_finished }
  }

  // The walk prunes only by the leaves that it has found.
  claim before Walk.new(_, _, given_radius) { given_radius is none }

  (origin, estimates) = tail_centers(lattice, tail, prefix)
  var walk = Walk.new(tail, estimates), leaves = List<Leaf>()
  while walk.next(edit @budget) is some(leaf) {
    leaves.retain(earlier => not walk.rules_out(earlier))
    leaves.push(leaf)
    if leaves.size == leaves_per_batch {
      @rank(lattice, prefix, origin, leaves)
      leaves.clear()
    }
  }

  @rank(lattice, prefix, origin, leaves)
  if not walk.is_finished { @is_finished = false }
}

// Splits each center in the tail into its nearest whole number and the rest. A walk works in
// offsets from those numbers, so large counts cost it no precision.
pub fn tail_centers(lattice: Lattice, tail: Tail, prefix: Prefix) -> (List<Integer>, List<Small>) {
  centers = List.filled_by(tail.levels.size, at => {
    prefix.center(lattice.factors, tail.start + at).split_at_nearest()
  })

  (
    centers.map(((nearest, _)) => nearest),
    centers.map(((_, rest)) => fixed.small(rest.numerator, rest.denominator)),
  )
}

fn Search.rank(edit self, lattice: Lattice, prefix: Prefix, origin: [Integer], leaves: [Leaf]) {
  for leaf in leaves {
    @offer(lattice, prefix, List.filled_by(origin.size, at => origin[at].add_int(leaf.counts[at])))
  }
}

// Completes a prefix with the rest of its counts, and ranks that vector at its exact distance.
fn Search.offer(edit self, lattice: Lattice, prefix: Prefix, rest: [Integer]) {
  var whole = copy prefix
  for count in rest { fix(lattice, edit whole, count, edit @budget) }
  counts = lattice.basis.to_original(whole.counts)

  // The search comes again to the vectors that were seen before it began.
  if @ranking.holds(counts) { return }
  @ranking.offer(Entry { counts, distance: whole.distance(lattice.factors) })
}

// Fixes a prefix's next level, and pays for it.
pub fn fix(lattice: Lattice, edit prefix: Prefix, take count: Integer, edit budget: Budget) {
  claim budget.follows(old budget)

  prefix.fix(lattice.factors, count)
  levels_left = lattice.factors.size() - prefix.level()
  budget.charge_exact(levels_left + 4, prefix.words(lattice.factors))
}
