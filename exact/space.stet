// What the exact route searches: a reduced table, and one set of estimates.
//
// The lattice is that of a table which was scaled to whole numbers, and may have been trimmed. Both
// are allowed for here, so each Fraction that a search sees is in the caller's own scale.

import big { Integer }
import ../common/budget { Budget }
import ../numbers/fraction { Fraction }
import ../numbers/prefix { Prefix }
import ../numbers/words
import ./fixed { Small }
import ./lattice { Lattice }
import ./tail { Tail }
import ./trim { Trim }
import ./walk { no_ceiling }

pub type Space {
  pub readonly lattice: read Lattice,
  pub readonly tail: read Tail,
  // The lattice is that of the table times 2^places.
  places: Size,
  trim: read Trim?,
  estimates: [F64],
  // The prefix that has no counts yet.
  pub readonly start: Prefix,
}

// A vector that begins with some prefix. It's given both by the `rest` of its levels, and by its
// `counts` in the caller's basis.
pub data Completion { rest: List<Integer>, counts: List<Integer> }

// What a walk may spend before it comes to some distance. A leaf whose upper bound is below `inner`
// is closer than that, and one whose lower bound is above `outer` is farther.
pub data Room { inner: i128, outer: i128 }

pub fn Space.new(
  lattice: Lattice,
  tail: Tail,
  places: Size,
  trim: Trim?,
  estimates: [F64],
) -> Space {
  unit_places = fraction.binary_places(estimates)
  numerators = lattice.basis.to_reduced(estimates.map(x => fraction.scaled(x, unit_places)))
  start = Prefix.new(numerators, fraction.power_of_two(unit_places))
  Space { lattice, tail, places, trim, estimates, start }
}

// Returns about the base-two logarithm of the levels' median variance.
pub fn Space.typical_variance_bits(self) -> Int {
  (size, bits) = (@estimates.size, @lattice.factors.minors.map(minor => words.bits(minor)))
  List.filled_by(size, i => bits[i + 1] - bits[i]).sorted()[size / 2] - @places
}

// Fixes a prefix's next level, and pays for it.
pub fn Space.fix(self, edit prefix: Prefix, take count: Integer, edit budget: Budget) {
  claim budget.follows(old budget)

  prefix.fix(@lattice.factors, count)
  levels_left = @lattice.factors.size() - prefix.level()
  budget.charge_exact(levels_left + 4, prefix.words(@lattice.factors))
}

// No vector that begins with this prefix is closer than the result.
pub fn Space.least_distance(self, prefix: Prefix) -> Fraction {
  prefix.distance(@lattice.factors, @places)
}

// Returns the vectors' true distances, and pays for them. But a search can't do without its first
// vectors, so in a trimmed table those take no steps, as on the quick route.
pub fn Space.measure(
  self,
  prefix: Prefix,
  vectors: [Completion],
  edit budget: Budget,
  are_first: Bool = false,
) -> List<Fraction> {
  claim budget.follows(old budget)

  if @trim is some(trim) {
    if not are_first { budget.charge(trim.steps_to_measure(vectors.size)) }
    return trim.true_distances(@estimates, vectors.map(vector => vector.counts))
  }

  var distances = List<Fraction>()
  for vector in vectors {
    var complete = copy prefix
    for count in vector.rest { @fix(edit complete, count, edit budget) }
    distances.push(@least_distance(complete))
  }

  distances
}

// Splits each center in the tail into its nearest whole number and the rest. A walk works in
// offsets from those numbers, so large counts cost it no precision.
pub fn Space.tail_centers(self, prefix: Prefix) -> (List<Integer>, List<Small>) {
  centers = List.filled_by(@tail.levels.size, at => {
    prefix.center(@lattice.factors, @tail.start + at).split_at_nearest()
  })

  (
    centers.map(((nearest, _)) => nearest),
    centers.map(((_, rest)) => fixed.small(rest.numerator, rest.denominator)),
  )
}

// Takes a prefix that ends where the tail starts, and a distance that it hasn't passed.
pub fn Space.room(self, prefix: Prefix, distance: Fraction) -> Room {
  room = @cost_of(fraction.difference(distance, @least_distance(prefix)))
  Room { inner: to_limit(room.sub(@leeway(distance))), outer: to_limit(room) }
}

// Returns the leeway for any leaf at all that completes such a prefix. Its own cost fits in an
// i128.
pub fn Space.leaf_leeway(self, prefix: Prefix) -> i128 {
  if @trim is none { return 0 }

  most_in_tail = Fraction.from_binary(1, 127 - @cost_bits())
  @leeway(@least_distance(prefix)).add(@leeway(most_in_tail)).to_i128()
    else panic("a margin is far below the cost of one count")
}

// Returns the most that trimming can have taken from this much distance, as a walk's cost.
fn Space.leeway(self, distance: Fraction) -> Integer {
  trim = @trim else return Integer.from_int(0)
  @cost_of(distance).shr(trim.margin_bits).add_int(1)
}

// A walk's costs are distances times 2^cost_bits.
fn Space.cost_bits(self) -> Int { @tail.cost_bits - @places }

// Returns a distance as a walk's cost, rounded down.
fn Space.cost_of(self, distance: Fraction) -> Integer {
  fixed.shifted_quotient(distance.numerator, distance.denominator, @cost_bits())
}

fn to_limit(cost: Integer) -> i128 {
  if cost.negative { 0 } else { cost.to_i128() else no_ceiling }
}
