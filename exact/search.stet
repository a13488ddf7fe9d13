// Searches outward from the estimates for the two closest vectors of counts.
//
// A walk with fixed-point bounds prunes nearly everything, and the few vectors that it can't rule
// out are ranked by their exact distances. Any levels before the tail are searched exactly.

import big { Integer }
import ../common/budget { Budget }
import ../common/ranking { Entry, Ranking }
import ../numbers/fraction { Fraction }
import ../numbers/prefix { Prefix }
import ../rules/verdict { is_at_most }
import ./space { Completion, Space }
import ./walk { Leaf, Walk, no_ceiling }

// Most leaves are soon ruled out by a later one, so their exact distances are put off. Only near
// ties pile up, and then they're ranked this many at a time.
const leaves_per_batch = 8

// The first ceiling is about this many bits below what one count costs at a typical level.
const first_ceiling_bits = 6

pub type Search {
  pub readonly ranking: Ranking,
  pub readonly budget: Budget,
  pub readonly is_finished: Bool = true,
  // It looks no farther than this, and so may have fewer than two entries, or not the closest.
  pub readonly ceiling: Fraction? = none,
}
  // It gives up only when it's out of steps, and never forgets that it did.
  claim @is_finished or @budget.is_spent()
  claim every method {
    @budget.follows(old @budget)
      and (old @is_finished or not @is_finished)
      and @ceiling == old @ceiling
  }

// Ranks the vectors that were `seen` before, and then searches. Those and the ranking's counts are
// in the caller's basis. It has at least two entries, however few the steps.
pub fn run(space: Space, seen: [List<Integer>], budget: Budget) -> Search {
  claim result.budget.follows(budget) and result.ceiling is none

  var search = Search.new(space, seen, budget)
  search.explore(space, space.start)
  search
}

// Does the same for the best vector alone. The runner-up may be far beyond it, and so may the first
// vectors that a search comes to. So this starts under a low ceiling, and raises that until the
// best is under it.
pub fn run_for_best(space: Space, seen: [List<Integer>], budget: Budget) -> Search {
  claim result.budget.follows(budget)
  claim if result.is_finished and result.ceiling is some(ceiling) {
    result.ranking.entries.size > 0 and is_at_most(result.ranking.entries[0].distance, ceiling)
  }

  var search = Search.new(space, seen, budget)
  for ceiling in ceilings(space) {
    search.ceiling = ceiling
    search.explore(space, space.start)
    if not search.is_finished { return search }
    if search.ranking.entries.first() is some(best) and search.reaches(best.distance) {
      return search
    }
  }

  search.ceiling = none
  search.explore(space, space.start)
  search
}

// Returns ceilings that rise by a third or a half at a time, to about the distance of a vector that
// misses by a whole count at every level. No answer depends on them.
fn ceilings(space: Space) -> List<Fraction> {
  // Each ceiling repeats the levels before the tail, and most of them would cost more than it
  // saves.
  if space.tail.start > space.tail.levels.size { return [] }

  first_exponent = -first_ceiling_bits - space.typical_variance_bits() - 1
  List.filled_by(2 * (first_ceiling_bits + space.lattice.factors.size().bit_width()), at => {
    Fraction.from_binary(2 + at % 2, first_exponent + at / 2)
  })
}

fn Search.new(space: Space, seen: [List<Integer>], budget: Budget) -> Search {
  claim result.budget.follows(budget) and result.ceiling is none

  var search = Search { ranking: Ranking.new(), budget }
  search.offer(space, space.start, seen.map(counts => {
    Completion { rest: space.lattice.basis.to_reduced(counts), counts }
  }))

  search
}

// Says whether it looks as far as a distance.
pub fn Search.reaches(self, distance: Fraction) -> Bool {
  claim result == if @ceiling is some(ceiling) { is_at_most(distance, ceiling) } else { true }

  ceiling = @ceiling else return true
  distance.compare(ceiling) <= 0
}

// Tries counts for the next level, nearest first, until one is already worse than the runner-up, or
// past the ceiling.
// allow(may-not-terminate): each call is one level deeper, and there's a level for each count.
fn Search.explore(edit self, space: Space, prefix: Prefix) {
  claim if @is_finished and prefix.level() != space.tail.start {
    last Ranking.rules_out returned true or last Search.reaches returned false
  }

  if prefix.level() == space.tail.start { return @walk_tail(space, prefix) }

  (nearest, rest) = prefix.center(space.lattice.factors, prefix.level()).split_at_nearest()
  side = if rest.numerator.negative { -1 } else { 1 }
  var offset = 0
  loop {
    if (@ranking.has_two() or @ceiling is not none) and @budget.is_spent() {
      @is_finished = false
      return
    }

    var longer = copy prefix
    space.fix(edit longer, nearest.add_int(side * offset), edit @budget)
    distance = space.least_distance(longer)
    if @ranking.rules_out(distance) or not @reaches(distance) { return }
    @explore(space, longer)
    offset = if offset > 0 { -offset } else { 1 - offset }
  }
}

// Ranks the closest ways to complete a prefix that ends where the tail starts.
fn Search.walk_tail(edit self, space: Space, prefix: Prefix) {
  claim if @is_finished {
    any Walk.next(walk, _) returned none { walk.is_finished }
  }

  // The walk prunes only by the leaves that it has found, and by the search's ceiling if it has
  // one.
  claim before Walk.new(_, _, goal, ceiling, _) {
    goal is :closest_two and (old @ceiling is not none or ceiling == no_ceiling)
  }

  (origin, estimates) = space.tail_centers(prefix)
  ceiling = if @ceiling is some(distance) { space.room(prefix, distance).outer } else { no_ceiling }
  var walk = Walk.new(space.tail, estimates, :closest_two, ceiling, space.leaf_leeway(prefix))
  var leaves = List<Leaf>()
  while walk.next(edit @budget) is some(leaf) {
    leaves.retain(earlier => not walk.rules_out(earlier))
    leaves.push(leaf)
    if leaves.size == leaves_per_batch {
      @rank(space, prefix, origin, leaves)
      leaves.clear()
    }
  }

  @rank(space, prefix, origin, leaves)
  if not walk.is_finished { @is_finished = false }
}

fn Search.rank(edit self, space: Space, prefix: Prefix, origin: [Integer], leaves: [Leaf]) {
  if leaves.is_empty() { return }
  var rests = leaves.map(leaf => leaf.counts_from(origin)), vectors = List<Completion>()
  for counts in take space.lattice.basis.to_original(
    rests.map(rest => (copy prefix.counts) + rest)
  ) {
    vectors.push(Completion { rest: rests.remove(0), counts })
  }

  @offer(space, prefix, vectors)
}

// Ranks vectors that begin with a prefix, at their exact distances.
fn Search.offer(edit self, space: Space, prefix: Prefix, take vectors: List<Completion>) {
  if vectors.is_empty() { return }
  var distances = space.measure(prefix, vectors, edit @budget, are_first: not @ranking.has_two())
  for Completion { counts, .. } in take vectors {
    entry = Entry { counts, distance: distances.remove(0) }

    // The search comes again to the vectors that were seen before it began.
    if not @ranking.holds(entry.counts) { @ranking.offer(entry) }
  }
}
