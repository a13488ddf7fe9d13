// The closest vectors that a search has found so far.

import big { Integer }
import ../exact/fraction { Fraction }

pub data Entry { counts: List<Integer>, distance: Fraction }

// Holds up to three entries, closest first. The third only shows whether the runner-up is tied.
pub type Ranking { pub readonly entries: List<Entry> = [] }

pub fn Ranking.new() -> Ranking { Ranking {} }

// Keeps an entry if it's among the three closest. Each vector may be offered only once.
pub fn Ranking.offer(edit self, take entry: Entry) {
  place = @entries.count(held => comes_before(held, entry))
  @entries.insert(place, entry)
  @entries.truncate(3)
}

// Returns true once there's a runner-up.
pub fn Ranking.has_two(self) -> Bool { @entries.size >= 2 }

// Returns true if a vector at this distance couldn't beat the runner-up, or even tie with it.
pub fn Ranking.rules_out(self, distance: Fraction) -> Bool {
  @has_two() and distance.compare(@entries[1].distance) > 0
}

pub fn Ranking.is_runner_up_tied(self) -> Bool {
  @entries.size == 3 and @entries[1].distance.compare(@entries[2].distance) == 0
}

// Tied vectors go in dictionary order, so that the order in which they're found doesn't matter.
fn comes_before(a: Entry, b: Entry) -> Bool {
  order = a.distance.compare(b.distance)
  if order != 0 { return order < 0 }
  for i, count in a.counts {
    if count != b.counts[i] { return count.compare(b.counts[i]) < 0 }
  }

  false
}
