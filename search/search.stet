// Searches outward from the estimates for the two closest vectors of counts.

import big { Integer }
import ../exact/prefix { Prefix }
import ../reduce/lattice { Lattice }
import ./budget { Budget }
import ./ranking { Entry, Ranking }

pub type Search {
  pub readonly ranking: Ranking,
  pub readonly budget: Budget,
  pub readonly is_finished: Bool = true,
}

// Searches from a prefix that has no counts yet, and whose estimates are in the reduced basis. The
// ranking's counts are in the caller's. It has at least two entries, however few the steps.
pub fn run(lattice: Lattice, start: Prefix, max_steps: Size) -> Search {
  var search = Search { ranking: Ranking.new(), budget: Budget.new(max_steps) }
  search.explore(lattice, start)
  search
}

// Tries counts for the next level, nearest first, until one is already worse than the runner-up.
fn Search.explore(edit self, lattice: Lattice, prefix: Prefix) {
  factors = lattice.factors
  if prefix.level() == factors.size() {
    counts = lattice.basis.to_original(prefix.counts)
    @ranking.offer(Entry { counts, distance: prefix.distance(factors) })
    return
  }

  (nearest, rest) = prefix.center(factors, prefix.level()).split_at_nearest()
  var offset = 0
  loop {
    if @ranking.has_two() and @budget.is_spent() {
      @is_finished = false
      return
    }

    var longer = copy prefix
    @fix(
      lattice,
      edit longer,
      nearest.add_int(if rest.numerator.negative { -offset } else { offset }),
    )
    if @ranking.rules_out(longer.distance(factors)) { return }
    @explore(lattice, longer)
    offset = if offset > 0 { -offset } else { 1 - offset }
  }
}

// Fixes a prefix's next level, and pays for it.
fn Search.fix(edit self, lattice: Lattice, edit prefix: Prefix, take count: Integer) {
  prefix.fix(lattice.factors, count)
  levels_left = lattice.factors.size() - prefix.level()
  @budget.charge_exact(levels_left + 4, prefix.words(lattice.factors))
}
