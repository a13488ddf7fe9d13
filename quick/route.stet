// The quick route, for a table whose factors can be certified in floats.

part contenders

import big { Integer }
import ../exact/cutoff { Cutoff }
import ../exact/fraction { Fraction }
import ../exact/problem { Problem }
import ../exact/table
import ../exact/verdict { is_at_most, is_less }
import ../modular/distances { Table }
import ../search/budget { Budget }
import ../search/contest { Branch, Contest }
import ../search/outcome { Candidate, Outcome }
import ../search/ranking
import ./grid { Grid }
import ./metric { Metric }
import ./path { Path }
import ./plan
import ./shortlist { Leaf, Rule, Shortlist }
import ./sweeps
import ./tree { Tree }

pub type Quick { metric: Metric, tree: Tree, table: Table }

pub type Ending<Found> =
  | done(Found)
  // These estimates need the exact route. That may run out of steps before it finds as much, so it
  // starts with the closest vectors that were seen here.
  | handed_over(List<List<Integer>>)

// A vector of counts, less the whole numbers that are nearest to the estimates.
data Entry { offsets: List<F64>, distance: Fraction }

// Takes a well-formed table. Returns none unless floats can certify its table of means.
pub fn Quick.of(rows: [List<F64>]) -> Quick? {
  claim (result is not none) == (Metric.certify returned some(_))

  if table.is_symmetric(rows) { return Quick.of_means(rows, []) }
  Quick.of_means(table.rounded(rows), table.rests(rows))
}

fn Quick.of_means(rounded: [List<F64>], rests: [List<F64>]) -> Quick? {
  floats = Grid.of(rounded)
  metric = try Metric.certify(floats, try sweeps.reduce(floats), rests)
  modular = Table.of(rounded, metric.determinant_exponent(), rests)
  Quick { tree: Tree.of(metric.factors), metric, table: modular }
}

pub fn Quick.keep_factors(edit self) { @table.keep_factors() }

pub fn Quick.rows(self) -> List<List<F64>> { @table.rows() }

pub fn Quick.search(self, estimates: [F64], edit budget: Budget) -> Ending<Outcome> fails Problem {
  claim if succeeds and result is :done(outcome) {
    last plan.search returned is_finished and is_finished == outcome.is_finished
  }

  claim if succeeds and result is :done(outcome) { outcome.is_finished or budget.is_spent() }
  claim if succeeds and result is :done(outcome) { outcome.is_in_order() }
  claim before Shortlist.new(margin_bits, rule) {
    margin_bits == @metric.margin_bits and rule is none
  }

  claim budget.follows(old budget)

  var found = Shortlist.new(@metric.margin_bits)
  @fill(edit found, estimates, edit budget)
}

// Fills an empty shortlist, and ranks it. If it has a rule, the runner-up that's returned may just
// be the closest that was seen.
simd fn Quick.fill(
  self,
  edit found: Shortlist,
  estimates: [F64],
  edit budget: Budget,
) -> Ending<Outcome> fails Problem {
  claim if succeeds and result is :done(outcome) {
    last plan.search returned is_finished and is_finished == outcome.is_finished
  }

  claim if succeeds and result is :done(outcome) { outcome.is_finished or budget.is_spent() }
  claim if succeeds and result is :done(outcome) { outcome.is_in_order() }
  claim budget.follows(old budget)

  // The search works in offsets from the nearest whole numbers, so large counts cost no precision.
  fractions = estimates.map(x => x - x.round_half_even())
  reduced = @metric.change.to_reduced(fractions)
  is_finished = plan.search(@tree, @metric.factors.variances, reduced, edit found, edit budget)

  vectors = found.leaves.filter_map(leaf => @metric.change.to_original(@counts_of(leaf, reduced)))
  if vectors.size < found.leaves.size { return hand_over(vectors, estimates) }
  exact = @table.distances(fractions, vectors, found.distance_exponent())
    else return hand_over(vectors, estimates)

  // The floats and the primes share no arithmetic. A wrong residue or too few primes would give a
  // wild distance, and a false certificate would give a cost that's outside its margin.
  for i, leaf in found.leaves {
    if not found.agrees_with(leaf, fraction.rough_size(exact[i])) {
      panic("a cost in floats is near its exact distance")
    }
  }

  var entries = List.filled_by(exact.size, i => Entry { offsets: vectors[i], distance: exact[i] })
  if not found.is_crowded { return :done(closest_two(entries, estimates, is_finished)) }

  sort_closest_first(edit entries)
  hand_over(entries.first_items(ranking.most_entries).map(entry => entry.offsets), estimates)
}

fn hand_over(vectors: [List<F64>], estimates: [F64]) -> Ending<Outcome> {
  claim result is :handed_over(_)

  :handed_over(vectors.map(offsets => List.filled_by(offsets.size, i => {
    whole(estimates[i].round_half_even()).add(whole(offsets[i]))
  })))
}

fn whole(x: F64) -> Integer { Integer.from_float(x) else panic("it's finite") }

// The second sort is stable, so tied vectors stay in dictionary order.
inline fn sort_closest_first(edit entries: List<Entry>) {
  claim is_permutation(entries, old entries)
  claim every j in 0..entries.size {
    every i in 0..j {
      entries[i].distance.numerator.value() <= entries[j].distance.numerator.value()
    }
  }

  entries.sort_with((a, b) => a.offsets < b.offsets)
  entries.sort_with((a, b) => a.distance.numerator.compare(b.distance.numerator) < 0)
}

spec fn count_closer(entries: [Entry], distance: Fraction) -> Int {
  opaque
  entries.count(entry => is_less(entry.distance, distance))
}

spec fn count_as_close(entries: [Entry], distance: Fraction) -> Int {
  opaque
  entries.count(entry => is_at_most(entry.distance, distance))
}

fn closest_two(take entries: List<Entry>, estimates: [F64], is_finished: Bool) -> Outcome
    fails Problem {
  proved require every entry in entries {
    entry.distance.denominator == entries[0].distance.denominator
  }

  claim if succeeds { result.is_in_order() and result.is_finished == is_finished }

  // The two distances are the smallest and the next, and the runner-up is tied exactly when a third
  // is no farther.
  claim if succeeds {
    count_closer(entries, result.best.distance) == 0
      and count_as_close(entries, result.best.distance) >= 1
      and count_closer(entries, result.runner_up.distance) <= 1
      and count_as_close(entries, result.runner_up.distance) >= 2
      and result.is_runner_up_tied == (count_as_close(entries, result.runner_up.distance) > 2)
  }

  spec unsorted = entries
  sort_closest_first(edit entries)

  // The counts are plain to see once the entries are sorted, and sorting doesn't change them.
  proof if entries.size >= 2 {
    counts_when_sorted(entries)
    counts_ignore_order(entries, unsorted, entries[0].distance)
    counts_ignore_order(entries, unsorted, entries[1].distance)
  }

  Outcome {
    best: entries[0].candidate(estimates),
    runner_up: entries[1].candidate(estimates),
    is_runner_up_tied: entries.size > 2 and entries[2].distance == entries[1].distance,
    is_finished,
  }
}

simd fn Entry.candidate(self, estimates: [F64]) -> Candidate fails Problem {
  claim if succeeds { result.distance == @distance }

  var counts = List.filled(estimates.size, 0)
  for i, edit count in counts {
    // An estimate may be beyond an Int while its count isn't, so it's taken in two halves.
    half = (estimates[i].round_half_even() / 2.0).floor()
    rest = estimates[i].round_half_even() - 2.0 * half + @offsets[i]
    doubled = 2 * i128(half.to_int() else fail :count_too_large(i))
    count = Int.of(doubled + (rest.to_int() else panic("an offset is small")))
      else fail :count_too_large(i)
  }

  Candidate { counts, distance: @distance }
}

// The counts are the estimates less L times the misses, to within far less than 1/2.
simd fn Quick.counts_of(self, leaf: Leaf, estimates: [F64]) -> List<F64> {
  var counts = @metric.factors.columns.sum_of_rows(leaf.misses)
  for i, edit count in counts {
    count = (estimates[i] - leaf.misses[i] - count).round_half_even()
  }

  counts
}

proof fn counts_when_sorted(entries: [Entry]) {
  require entries.size >= 2
  require every entry in entries {
    entry.distance.denominator == entries[0].distance.denominator
  }

  require every j in 0..entries.size {
    every i in 0..j {
      entries[i].distance.numerator.value() <= entries[j].distance.numerator.value()
    }
  }

  (first, second) = (entries[0].distance, entries[1].distance)
  claim is_at_most(first, second)
  claim count_closer(entries, first) == 0 and count_as_close(entries, first) >= 1
  claim count_closer(entries, second) <= 1 and count_as_close(entries, second) >= 2
  claim (entries.size > 2 and entries[2].distance == second)
    == (count_as_close(entries, second) > 2)

  prove every entry in entries[1..] { not is_less(entry.distance, second) }
  prove entries[..2].count(entry => is_at_most(entry.distance, second)) == 2
  if entries.size > 2 {
    entries[2].distance.numerator.equals_by_value(second.numerator)
    if entries[2].distance != second {
      prove every entry in entries[2..] { not is_at_most(entry.distance, second) }
    }
  }
}

proof fn counts_ignore_order(entries: [Entry], others: [Entry], distance: Fraction) {
  require is_permutation(entries, others)
  claim count_closer(entries, distance) == count_closer(others, distance)
  claim count_as_close(entries, distance) == count_as_close(others, distance)
}
