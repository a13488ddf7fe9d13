// The quick route, for a table whose factors can be certified in floats.

part contenders

import big { Integer }
import ../common/budget { Budget }
import ../common/contest { Branch, Contest }
import ../common/outcome { Candidate, Outcome }
import ../common/ranking { Entry }
import ../modular/distances { ModularTable }
import ../numbers/fraction { Fraction }
import ../rules/cutoff { Cutoff }
import ../rules/problem { Problem }
import ../rules/table
import ./closest { Closest, Measured, sort_closest_first }
import ./grid { Grid }
import ./metric { Metric }
import ./path { Path }
import ./plan
import ./shortlist { Leaf, Rule, Shortlist }
import ./sweeps
import ./tree { Tree }

pub type Quick { metric: Metric, tree: Tree, modular: ModularTable }

pub type Ending<Found> =
  | done(Found)
  // These estimates need the exact route. That may run out of steps before it finds as much, so it
  // starts with the closest vectors that were seen here.
  | handed_over(List<List<Integer>>)

// One set of estimates. A search works in offsets from their nearest whole numbers, so large counts
// cost it no precision.
data Target {
  estimates: [F64],
  // What's left without those whole numbers, in the caller's basis and in the reduced one.
  fractions: List<F64>,
  reduced: List<F64>,
}

// Takes a well-formed table. Returns none unless floats can certify its table of means.
pub fn Quick.of(rows: [List<F64>]) -> Quick? {
  claim (result is not none) == (Metric.certify returned some(_))

  if table.is_symmetric(rows) { return Quick.of_means(rows, []) }
  Quick.of_means(table.rounded(rows), table.rests(rows))
}

fn Quick.of_means(rounded: [List<F64>], rests: [List<F64>]) -> Quick? {
  floats = Grid.of(rounded)
  metric = try Metric.certify(floats, try sweeps.reduce(floats), rests)
  modular = ModularTable.of(rounded, metric.determinant_exponent(), rests)
  Quick { tree: Tree.of(metric.factors), metric, modular }
}

pub fn Quick.keep_factors(edit self) { @modular.keep_factors() }

pub fn Quick.rows(self) -> List<List<F64>> { @modular.rows() }

pub fn Quick.search(self, estimates: [F64], edit budget: Budget) -> Ending<Outcome> fails Problem {
  claim if succeeds and result is :done(outcome) {
    last plan.search returned is_finished and is_finished == outcome.is_finished
  }

  claim if succeeds and result is :done(outcome) {
    last Closest.of returned closest
      and outcome.best.distance == closest.first.distance
      and outcome.runner_up.distance == closest.second.distance
      and outcome.is_runner_up_tied == closest.is_second_tied
  }

  claim if succeeds and result is :done(outcome) { outcome.is_finished or budget.is_spent() }
  claim if succeeds and result is :done(outcome) { outcome.is_in_order() }
  claim before Shortlist.new(margin_bits, rule) {
    margin_bits == @metric.margin_bits and rule is none
  }

  claim budget.follows(old budget)

  var found = Shortlist.new(@metric.margin_bits)
  target = @target(estimates)
  is_finished = @fill(edit found, target, edit budget)
  match @rank(found, target) {
    :handed_over(seen) => :handed_over(seen)
    :done(Closest { first, second, is_second_tied }) => :done(Outcome {
      best: candidate(first, estimates),
      runner_up: candidate(second, estimates),
      is_runner_up_tied: is_second_tied,
      is_finished,
    })
  }
}

simd fn Quick.target(self, estimates: [F64]) -> Target {
  fractions = estimates.map(x => x - x.round_half_even())
  Target { estimates, reduced: @metric.change.to_reduced(fractions), fractions }
}

// Fills an empty shortlist, and returns true if the search finished.
fn Quick.fill(self, edit found: Shortlist, target: Target, edit budget: Budget) -> Bool {
  plan.search(@tree, @metric.factors.variances, target.reduced, edit found, edit budget)
}

// Ranks a shortlist by its exact distances, unless it's a crowd or a vector is too large.
simd fn Quick.rank(self, found: Shortlist, target: Target) -> Ending<Closest> {
  claim if result is :done(closest) {
    not found.is_crowded and last Closest.of returned ranked and identical(ranked, closest)
  }

  vectors = found.leaves.filter_map(leaf => @offsets_of(leaf, target))
  if vectors.size < found.leaves.size { return hand_over(vectors, target) }
  distances = @measure(found.leaves, vectors, target, found.radius.high)
    else return hand_over(vectors, target)

  var measured =
    List.filled_by(vectors.size, i => Measured { offsets: vectors[i], distance: distances[i] })
  if not found.is_crowded { return :done(Closest.of(measured)) }

  sort_closest_first(edit measured)
  hand_over(measured.first_items(ranking.most_entries).map(vector => vector.offsets), target)
}

// Returns a leaf's vector in the caller's basis, or none if it's too large for floats.
simd fn Quick.offsets_of(self, leaf: Leaf, target: Target) -> List<F64>? {
  // The counts are the estimates less L times the misses, to within far less than 1/2.
  var counts = @metric.factors.columns.sum_of_rows(leaf.misses)
  for i, edit count in counts {
    count = (target.reduced[i] - leaf.misses[i] - count).round_half_even()
  }

  @metric.change.to_original(counts)
}

// Takes leaves that cost at most `radius`, and their vectors. Returns their exact distances over
// one denominator, or none if those are too long for the primes.
fn Quick.measure(
  self,
  leaves: [Leaf],
  vectors: [List<F64>],
  target: Target,
  radius: F64,
) -> List<Fraction>? {
  distances = try @modular.distances(target.fractions, vectors, distance_exponent(radius))

  // The floats and the primes share no arithmetic. A wrong residue or too few primes would give a
  // wild distance, and a false certificate would give a cost that's outside its margin.
  margin = @metric.margin()
  for i, leaf in leaves {
    if not is_near(leaf.cost.high, fraction.rough_size(distances[i]), radius * margin) {
      panic("a cost in floats is near its exact distance")
    }
  }

  distances
}

// Returns an exponent such that a leaf within the radius has a true distance below 2^exponent.
fn distance_exponent(radius: F64) -> Int { radius.frexp().1 + 1 }

// A margin has to cover two costs that are off in opposite directions, so each may use half of it.
fn is_near(cost: F64, distance: F64, margin: F64) -> Bool {
  (cost - distance).abs() <= margin / 2.0
}

fn hand_over(vectors: [List<F64>], target: Target) -> Ending<Closest> {
  claim result is :handed_over(_)

  :handed_over(vectors.map(offsets => List.filled_by(offsets.size, i => {
    whole(target.estimates[i].round_half_even()).add(whole(offsets[i]))
  })))
}

fn whole(x: F64) -> Integer { Integer.from_float(x) else panic("it's finite") }

simd fn candidate(take vector: Measured, estimates: [F64]) -> Candidate fails Problem {
  claim if succeeds { result.distance == vector.distance }

  var counts = List.filled(estimates.size, 0)
  for i, edit count in counts {
    // An estimate may be beyond an Int while its count isn't, so it's taken in two halves.
    half = (estimates[i].round_half_even() / 2.0).floor()
    rest = estimates[i].round_half_even() - 2.0 * half + vector.offsets[i]
    doubled = 2 * i128(half.to_int() else fail :count_too_large(i))
    count = Int.of(doubled + (rest.to_int() else panic("an offset is small")))
      else fail :count_too_large(i)
  }

  Candidate { counts, distance: vector.distance }
}
