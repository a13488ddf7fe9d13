// Searches outward from the estimates for the two closest vectors of counts.

import ../exact/factors { Factors }
import ../exact/prefix { Prefix }
import ./ranking { Entry, Ranking }

pub type Search { pub readonly ranking: Ranking }

// Searches from a prefix that has no counts yet.
pub fn run(factors: Factors, start: Prefix) -> Search {
  var search = Search { ranking: Ranking.new() }
  search.explore(factors, start)
  search
}

// Tries counts for the next level, nearest first, until one is already worse than the runner-up.
fn Search.explore(edit self, factors: Factors, prefix: Prefix) {
  if prefix.level() == factors.size() {
    @ranking.offer(Entry { counts: prefix.counts, distance: prefix.distance(factors) })
    return
  }

  center = prefix.center(factors, prefix.level())
  (nearest, rest) = center.split_at_nearest()
  var offset = 0
  loop {
    var longer = copy prefix
    longer.fix(factors, nearest.add_int(if rest.numerator.negative { -offset } else { offset }))
    if @ranking.rules_out(longer.distance(factors)) { return }
    @explore(factors, longer)
    offset = if offset > 0 { -offset } else { 1 - offset }
  }
}
