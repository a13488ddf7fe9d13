// Searches outward from the estimates for the two closest vectors of counts.
//
// A walk with fixed-point bounds prunes nearly everything, and the few vectors that it can't rule
// out are ranked by their exact distances. Any levels before the tail are searched exactly.
//
// The lattice of a trimmed table gives lower bounds as they are. Its upper bounds need some leeway,
// and its exact distances come from a gauge.

import big { Integer }
import ../exact/factors { Factors }
import ../exact/fraction { Fraction }
import ../exact/prefix { Prefix }
import ../exact/verdict { is_at_most }
import ../exact/words
import ../reduce/lattice { Lattice }
import ./budget { Budget }
import ./fixed { Small }
import ./ranking { Entry, Ranking }
import ./tail { Tail }
import ./trim { Gauge }
import ./walk { Leaf, Walk, no_ceiling }

// Most leaves are soon ruled out by a later one, so their exact distances are put off. Only near
// ties pile up, and then they're ranked this many at a time.
const leaves_per_batch = 8

// The first ceiling is about this many bits below what one count costs at a typical level.
const first_ceiling_bits = 6

pub type Search {
  pub readonly ranking: Ranking,
  pub readonly budget: Budget,
  pub readonly is_finished: Bool = true,
  // It looks no farther than this, and so may have fewer than two entries, or not the closest.
  pub readonly ceiling: Fraction? = none,
  gauge: Gauge?,
}
  // It gives up only when it's out of steps, and never forgets that it did.
  claim @is_finished or @budget.is_spent()
  claim every method {
    @budget.follows(old @budget)
      and (old @is_finished or not @is_finished)
      and @ceiling == old @ceiling
  }

// Searches from a prefix that has no counts yet, and whose estimates are in the reduced basis. The
// ranking's counts are in the caller's, and so are the vectors that were `seen` before, which it
// ranks first. It has at least two entries, however few the steps.
pub fn run(
  lattice: Lattice,
  tail: Tail,
  start: Prefix,
  seen: [List<Integer>],
  budget: Budget,
  take gauge: Gauge? = none,
) -> Search {
  claim result.budget.follows(budget) and result.ceiling is none

  var search = Search.new(lattice, start, seen, budget, gauge)
  search.explore(lattice, tail, start)
  search
}

// Does the same for the best vector alone. The runner-up may be far beyond it, and so may the first
// vectors that a search comes to. So this starts under a low ceiling, and raises that until the
// best is under it.
pub fn run_for_best(
  lattice: Lattice,
  tail: Tail,
  start: Prefix,
  seen: [List<Integer>],
  budget: Budget,
  take gauge: Gauge?,
) -> Search {
  claim result.budget.follows(budget)
  claim if result.is_finished and result.ceiling is some(ceiling) {
    result.ranking.entries.size > 0 and is_at_most(result.ranking.entries[0].distance, ceiling)
  }

  var search = Search.new(lattice, start, seen, budget, gauge)
  for ceiling in ceilings(lattice.factors, tail) {
    search.ceiling = ceiling
    search.explore(lattice, tail, start)
    if not search.is_finished { return search }
    if search.ranking.entries.first() is some(best) and search.reaches(best.distance) {
      return search
    }
  }

  search.ceiling = none
  search.explore(lattice, tail, start)
  search
}

// Returns ceilings that rise by a third or a half at a time, to about the distance of a vector that
// misses by a whole count at every level. No answer depends on them.
fn ceilings(factors: Factors, tail: Tail) -> List<Fraction> {
  // Each ceiling repeats the levels before the tail, and most of them would cost more than it
  // saves.
  if tail.start > tail.levels.size { return [] }

  (size, bits) = (factors.size(), factors.minors.map(minor => words.bits(minor)))
  typical_variance_bits = List.filled_by(size, i => bits[i + 1] - bits[i]).sorted()[size / 2]
  List.filled_by(2 * (first_ceiling_bits + size.bit_width()), at => {
    exponent = at / 2 - first_ceiling_bits - typical_variance_bits
    Fraction {
      numerator: Integer.from_int(2 + at % 2).shl(max(exponent, 0)),
      denominator: fraction.power_of_two(1 + max(-exponent, 0)),
    }
  })
}

fn Search.new(
  lattice: Lattice,
  start: Prefix,
  seen: [List<Integer>],
  budget: Budget,
  take gauge: Gauge?,
) -> Search {
  claim result.budget.follows(budget) and result.ceiling is none

  var search = Search { ranking: Ranking.new(), budget, gauge }
  search.offer(lattice, start, seen.map(counts => lattice.basis.to_reduced(counts)))
  search
}

// Says whether it looks as far as a distance.
pub fn Search.reaches(self, distance: Fraction) -> Bool {
  claim result == if @ceiling is some(ceiling) { is_at_most(distance, ceiling) } else { true }

  ceiling = @ceiling else return true
  distance.compare(ceiling) <= 0
}

// Tries counts for the next level, nearest first, until one is already worse than the runner-up, or
// past the ceiling.
// allow(may-not-terminate): each call is one level deeper, and there's a level for each count.
fn Search.explore(edit self, lattice: Lattice, tail: Tail, prefix: Prefix) {
  claim if @is_finished and prefix.level() != tail.start {
    last Ranking.rules_out returned true or last Search.reaches returned false
  }

  if prefix.level() == tail.start { return @walk_tail(lattice, tail, prefix) }

  (nearest, rest) = prefix.center(lattice.factors, prefix.level()).split_at_nearest()
  side = if rest.numerator.negative { -1 } else { 1 }
  var offset = 0
  loop {
    if (@ranking.has_two() or @ceiling is not none) and @budget.is_spent() {
      @is_finished = false
      return
    }

    var longer = copy prefix
    fix(lattice, edit longer, nearest.add_int(side * offset), edit @budget)
    distance = longer.distance(lattice.factors)
    if @ranking.rules_out(distance) or not @reaches(distance) { return }
    @explore(lattice, tail, longer)
    offset = if offset > 0 { -offset } else { 1 - offset }
  }
}

// Ranks the closest ways to complete a prefix that ends where the tail starts.
fn Search.walk_tail(edit self, lattice: Lattice, tail: Tail, prefix: Prefix) {
  claim if @is_finished {
    any Walk.next(walk, _) returned none { walk.is_finished }
  }

  // The walk prunes only by the leaves that it has found, and by the search's ceiling if it has
  // one.
  claim before Walk.new(_, _, goal, ceiling, _) {
    goal is :closest_two and (old @ceiling is not none or ceiling == no_ceiling)
  }

  (origin, estimates) = tail_centers(lattice, tail, prefix)
  ceiling = if @ceiling is some(distance) {
    in_walk_costs(fraction.difference(distance, prefix.distance(lattice.factors)), tail.cost_bits)
  } else {
    no_ceiling
  }

  var walk = Walk.new(tail, estimates, :closest_two, ceiling, @leeway(lattice, tail, prefix))
  var leaves = List<Leaf>()
  while walk.next(edit @budget) is some(leaf) {
    leaves.retain(earlier => not walk.rules_out(earlier))
    leaves.push(leaf)
    if leaves.size == leaves_per_batch {
      @rank(lattice, prefix, origin, leaves)
      leaves.clear()
    }
  }

  @rank(lattice, prefix, origin, leaves)
  if not walk.is_finished { @is_finished = false }
}

// Returns a distance times 2^bits. A walk's costs all fit in an i128, so a larger radius would
// prune no less.
fn in_walk_costs(distance: Fraction, bits: Int) -> i128 {
  fixed.shifted_quotient(distance.numerator, distance.denominator, bits).to_i128() else no_ceiling
}

// Splits each center in the tail into its nearest whole number and the rest. A walk works in
// offsets from those numbers, so large counts cost it no precision.
pub fn tail_centers(lattice: Lattice, tail: Tail, prefix: Prefix) -> (List<Integer>, List<Small>) {
  centers = List.filled_by(tail.levels.size, at => {
    prefix.center(lattice.factors, tail.start + at).split_at_nearest()
  })

  (
    centers.map(((nearest, _)) => nearest),
    centers.map(((_, rest)) => fixed.small(rest.numerator, rest.denominator)),
  )
}

// Returns the most by which trimming can have lowered a leaf's cost, with its prefix's included.
fn Search.leeway(self, lattice: Lattice, tail: Tail, prefix: Prefix) -> i128 {
  gauge = @gauge else return 0

  // A leaf's own cost fits in an i128.
  own = gauge.excess(Fraction.from_float(1.0), 127)
  gauge.excess(prefix.distance(lattice.factors), tail.cost_bits).add(own).to_i128()
    else panic("a margin is far below the cost of one count")
}

fn Search.rank(edit self, lattice: Lattice, prefix: Prefix, origin: [Integer], leaves: [Leaf]) {
  @offer(lattice, prefix, leaves.map(leaf => {
    List.filled_by(origin.size, at => origin[at].add_int(leaf.counts[at]))
  }))
}

// Completes a prefix in each of these ways, and ranks those vectors at their exact distances.
fn Search.offer(edit self, lattice: Lattice, prefix: Prefix, rests: [List<Integer>]) {
  if rests.is_empty() { return }
  vectors = rests.map(rest => lattice.basis.to_original((copy prefix.counts) + rest))
  var distances = List<Fraction>()
  if @gauge is some(gauge) {
    // As on the quick route, the first vectors take no steps, since no search can do without them.
    if @ranking.has_two() { @budget.charge(gauge.steps_for(vectors.size)) }
    distances = gauge.distances(vectors)
  } else {
    for rest in rests {
      distances.push(complete(lattice, prefix, rest, edit @budget))
    }
  }

  for i, counts in vectors {
    // The search comes again to the vectors that were seen before it began.
    if not @ranking.holds(counts) { @ranking.offer(Entry { counts, distance: distances[i] }) }
  }
}

// Fixes the rest of a prefix's levels, and returns the lattice's distance for that vector.
pub fn complete(
  lattice: Lattice,
  take prefix: Prefix,
  rest: [Integer],
  edit budget: Budget,
) -> Fraction {
  claim budget.follows(old budget)

  for count in rest { fix(lattice, edit prefix, count, edit budget) }
  prefix.distance(lattice.factors)
}

// Fixes a prefix's next level, and pays for it.
pub fn fix(lattice: Lattice, edit prefix: Prefix, take count: Integer, edit budget: Budget) {
  claim budget.follows(old budget)

  prefix.fix(lattice.factors, count)
  levels_left = lattice.factors.size() - prefix.level()
  budget.charge_exact(levels_left + 4, prefix.words(lattice.factors))
}
