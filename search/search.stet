// Searches outward from the estimates for the two closest vectors of counts.

import ../exact/prefix { Prefix }
import ../reduce/lattice { Lattice }
import ./ranking { Entry, Ranking }

pub type Search { pub readonly ranking: Ranking }

// Searches from a prefix that has no counts yet, and whose estimates are in the reduced basis. The
// ranking's counts are in the caller's.
pub fn run(lattice: Lattice, start: Prefix) -> Search {
  var search = Search { ranking: Ranking.new() }
  search.explore(lattice, start)
  search
}

// Tries counts for the next level, nearest first, until one is already worse than the runner-up.
fn Search.explore(edit self, lattice: Lattice, prefix: Prefix) {
  factors = lattice.factors
  if prefix.level() == factors.size() {
    counts = lattice.basis.to_original(prefix.counts)
    @ranking.offer(Entry { counts, distance: prefix.distance(factors) })
    return
  }

  (nearest, rest) = prefix.center(factors, prefix.level()).split_at_nearest()
  var offset = 0
  loop {
    var longer = copy prefix
    longer.fix(factors, nearest.add_int(if rest.numerator.negative { -offset } else { offset }))
    if @ranking.rules_out(longer.distance(factors)) { return }
    @explore(lattice, longer)
    offset = if offset > 0 { -offset } else { 1 - offset }
  }
}
