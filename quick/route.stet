// The quick route, for a table whose factors can be certified in floats.

import ../exact/fraction { Fraction }
import ../exact/problem { Problem }
import ../modular/distances { Table }
import ../search/budget { Budget }
import ../search/outcome { Candidate, Outcome }
import ./grid { Grid }
import ./metric { Metric }
import ./plan
import ./shortlist { Leaf, Shortlist }
import ./sweeps
import ./tree { Tree }

pub type Quick { metric: Metric, tree: Tree, table: Table }

// A vector of counts, less the whole numbers that are nearest to the estimates.
data Entry { offsets: List<F64>, distance: Fraction }

// Takes a table that's square, finite and symmetric. Returns none unless it's positive definite and
// this route suits it.
pub fn Quick.of(rows: [List<F64>]) -> Quick? {
  floats = Grid.of(rows)
  metric = try Metric.certify(floats, try sweeps.reduce(floats))
  table = try Table.of(rows, metric.determinant_exponent())
  Quick { tree: Tree.of(metric.factors), metric, table }
}

pub fn Quick.keep_factors(edit self) { @table.keep_factors() }

pub fn Quick.rows(self) -> List<List<F64>> { @table.rows() }

// Returns none if these estimates need the exact route.
pub simd fn Quick.search(self, estimates: [F64], edit budget: Budget) -> Outcome? fails Problem {
  claim if succeeds and result is some(outcome) {
    last plan.search returned is_finished and is_finished == outcome.is_finished
  }

  claim if succeeds and result is some(outcome) { outcome.is_finished or budget.is_spent() }
  claim budget.follows(old budget)

  // The search works in offsets from the nearest whole numbers, so large counts cost no precision.
  fractions = estimates.map(x => x - x.round_half_even())
  if not distances.can_take(fractions) { return none }
  reduced = @metric.change.to_reduced(fractions)
  var found = Shortlist.new(@metric.margin_bits)
  is_finished = plan.search(@tree, @metric.factors.variances, reduced, edit found, edit budget)
  if found.is_crowded { return none }

  var vectors = List<List<F64>>()
  for leaf in found.leaves {
    vectors.push(try @metric.change.to_original(@counts_of(leaf, reduced)))
  }

  exact = try @table.distances(fractions, vectors, found.radius.high.frexp().1 + 1)
  var entries = List.filled_by(exact.size, i => Entry { offsets: vectors[i], distance: exact[i] })
  entries.sort_with(comes_before)
  Outcome {
    best: entries[0].candidate(estimates),
    runner_up: entries[1].candidate(estimates),
    is_runner_up_tied: entries.size > 2 and entries[2].distance == entries[1].distance,
    is_finished,
  }
}

simd fn Entry.candidate(self, estimates: [F64]) -> Candidate fails Problem {
  var counts = List.filled(estimates.size, 0)
  for i, edit count in counts {
    // An estimate may be beyond an Int while its count isn't, so it's taken in two halves.
    half = (estimates[i].round_half_even() / 2.0).floor()
    rest = estimates[i].round_half_even() - 2.0 * half + @offsets[i]
    doubled = 2 * i128(half.to_int() else fail :count_too_large(i))
    count = Int.of(doubled + (rest.to_int() else panic("an offset is small")))
      else fail :count_too_large(i)
  }

  Candidate { counts, distance: @distance }
}

// The counts are the estimates less L times the misses, to within far less than 1/2.
simd fn Quick.counts_of(self, leaf: Leaf, estimates: [F64]) -> List<F64> {
  var counts = @metric.factors.columns.sum_of_rows(leaf.misses)
  for i, edit count in counts {
    count = (estimates[i] - leaf.misses[i] - count).round_half_even()
  }

  counts
}

// The distances all have the same denominator.
fn comes_before(a: Entry, b: Entry) -> Bool {
  order = a.distance.numerator.compare(b.distance.numerator)
  if order != 0 { order < 0 } else { a.offsets < b.offsets }
}
