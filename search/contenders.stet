// The exact route's search for contenders, once the best vector is known.
//
// A weak table has too many contenders to list. But its weakest counts are at the last levels, and
// once those are open, the search passes over the vectors that differ only there.

import big { Integer }
import ../exact/fraction { Fraction }
import ../exact/prefix { Prefix }
import ../reduce/lattice { Lattice }
import ./budget { Budget }
import ./contest { Branch, Contest }
import ./fixed
import ./search
import ./tail { Tail }
import ./trim { Gauge }
import ./walk { Walk }

type Hunt {
  contest: Contest,
  budget: Budget,
  // The best vector in the reduced basis.
  best: List<Integer>,
  depths: List<Size>,
  // The contest's distances are the lattice's times 2^places.
  places: Size,
  // If the table was trimmed, the lattice's distances are only lower bounds.
  gauge: Gauge?,
}
  claim every method {
    @budget.follows(old @budget)
      and @contest.best == old @contest.best
      and @contest.cutoff.best == old @contest.cutoff.best
  }

// Opens each count in which a contender differs from the best, searching from a prefix that has no
// counts yet. Returns none if it runs out of steps.
pub fn run(
  lattice: Lattice,
  tail: Tail,
  places: Size,
  start: Prefix,
  take contest: Contest,
  edit budget: Budget,
  take gauge: Gauge?,
) -> Contest? {
  claim if result is not none { Hunt.explore never returned :out_of_steps }
  claim if result is some(found) {
    found.best == contest.best and found.cutoff.best == contest.cutoff.best
  } else {
    budget.is_spent()
  }

  claim budget.follows(old budget)

  depths = lattice.basis.depths()
  if contest.depth(depths) == 0 { return contest }

  var hunt = Hunt {
    best: lattice.basis.to_reduced(contest.best),
    contest,
    budget,
    depths,
    places,
    gauge,
  }

  branch = hunt.explore(lattice, tail, start)
  budget = hunt.budget
  if branch is :out_of_steps { none } else { hunt.contest }
}

// Tries counts for the next level, nearest first, until one is already past the cutoff.
// allow(may-not-terminate): each call is one level deeper, and there's a level for each count.
fn Hunt.explore(edit self, lattice: Lattice, tail: Tail, prefix: Prefix) -> Branch {
  claim if result is :out_of_steps { @budget.is_spent() }

  // A branch that ran out of steps is never passed off as done.
  claim if result is not :out_of_steps {
    not (Hunt.explore returned :out_of_steps) and not (Hunt.walk_tail returned :out_of_steps)
  }

  if prefix.level() == tail.start { return @walk_tail(lattice, tail, prefix) }

  (nearest, rest) = prefix.center(lattice.factors, prefix.level()).split_at_nearest()
  side = if rest.numerator.negative { -1 } else { 1 }
  var offset = 0
  loop {
    if @budget.is_spent() { return :out_of_steps }

    var longer = copy prefix
    search.fix(lattice, edit longer, nearest.add_int(side * offset), edit @budget)
    if not @contest.cutoff.admits(@distance(lattice, longer)) { return :searched }
    match @explore(lattice, tail, longer) {
      :searched => {}
      :undisputed => if @contest.depth(@depths) <= prefix.level() { return :undisputed }
      :out_of_steps => return :out_of_steps
    }

    offset = if offset > 0 { -offset } else { 1 - offset }
  }
}

// Tries the ways to complete a prefix that ends where the tail starts.
fn Hunt.walk_tail(edit self, lattice: Lattice, tail: Tail, prefix: Prefix) -> Branch {
  claim if result is :out_of_steps { @budget.is_spent() }

  room = fraction.difference(@contest.cutoff.distance, @distance(lattice, prefix))
  scaled_room = fixed.shifted_quotient(room.numerator, room.denominator, tail.cost_bits - @places)

  // A walk's costs all fit in an i128, so a larger radius would prune no less.
  radius = scaled_room.to_i128() else i128.max_value()
  sure_radius = @less_leeway(scaled_room, tail)
  (origin, estimates) = search.tail_centers(lattice, tail, prefix)
  var walk = Walk.new(tail, estimates, :every_leaf, radius)
  while not @budget.is_spent() and walk.next(edit @budget) is some(leaf) {
    rest = List.filled_by(origin.size, at => origin[at].add_int(leaf.counts[at]))
    counts = @to_original(lattice, (copy prefix.counts) + rest)
    if @contest.is_disputed_by(counts) {
      if not (leaf.most < sure_radius or @admits(lattice, prefix, rest, counts)) { continue }
      @contest.enter(counts)
    }

    depth = @contest.depth(@depths)
    if depth <= tail.start { return :undisputed }
    walk.skip(depth - tail.start)
  }

  if walk.is_finished { :searched } else { :out_of_steps }
}

// Takes from a walk's radius the most that trimming can have lowered a contender's cost by.
fn Hunt.less_leeway(self, radius: Integer, tail: Tail) -> i128 {
  leeway =
    @gauge?.excess(@contest.cutoff.distance, tail.cost_bits - @places) else Integer.from_int(0)
  rest = radius.sub(leeway)
  if rest.negative { 0 } else { rest.to_i128() else i128.max_value() }
}

// Judges a vector by its exact distance. It's given both in the caller's basis, as `counts`, and as
// a prefix and the rest.
fn Hunt.admits(
  edit self,
  lattice: Lattice,
  prefix: Prefix,
  rest: [Integer],
  counts: List<Integer>,
) -> Bool {
  distance = if @gauge is some(gauge) {
    @budget.charge(gauge.steps_for(1))
    gauge.distances([counts])[0]
  } else {
    search.complete(lattice, prefix, rest, edit @budget)
  }

  @contest.cutoff.admits(fraction.shifted(distance, @places))
}

fn Hunt.distance(self, lattice: Lattice, prefix: Prefix) -> Fraction {
  fraction.shifted(prefix.distance(lattice.factors), @places)
}

// Most contenders differ from the best at few levels, so this starts from the best.
fn Hunt.to_original(edit self, lattice: Lattice, reduced: [Integer]) -> List<Integer> {
  var counts = copy @contest.best
  @budget.charge_exact(counts.size, 1)
  for level, count in reduced {
    if count == @best[level] { continue }
    lattice.basis.move(edit counts, level, count.sub(@best[level]))
    @budget.charge_exact(counts.size, 1)
  }

  counts
}
