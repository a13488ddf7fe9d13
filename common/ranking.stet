// The closest vectors that a search has found so far.

import big { Integer }
import ../numbers/fraction { Fraction }
import ../rules/verdict { is_at_most, is_equal, is_less }

pub data Entry { counts: List<Integer>, distance: Fraction }

// The third entry only shows whether the runner-up is tied.
pub const most_entries = 3

// Holds the closest entries, closest first.
pub type Ranking {
  pub readonly entries: List<Entry> = [],
  pub readonly offered: ProofOnly<List<Entry>> = proof_only([]),
}
  claim @entries.size == min(@offered.size, 3)
  claim every i in 1..@entries.size { is_at_most(@entries[i - 1].distance, @entries[i].distance) }
  // It holds only what it was offered, and has dropped nothing that's closer than its third.
  claim every entry in @entries { @entries.count_of(entry) <= @offered.count_of(entry) }
  claim every entry in @offered {
    @entries.has(entry) or (@entries.size == 3 and is_at_most(@entries[2].distance, entry.distance))
  }

pub fn Ranking.new() -> Ranking { Ranking {} }

// Keeps an entry if it's among the three closest. It mustn't hold that vector already.
pub fn Ranking.offer(edit self, take entry: Entry) {
  claim @offered == old @offered + [entry]

  spec held_before = @entries
  @offered = proof_only(@offered + [entry])
  place = @entries.find_where(held => not comes_before(held, entry)) else @entries.size
  @entries.insert(place, entry)
  @entries.truncate(most_entries)
  prove if held_before.size == 3 { is_at_most(@entries[2].distance, held_before[2].distance) }
  proof if held_before.size == 3 {
    prove every other in old @offered {
      if is_at_most(held_before[2].distance, other.distance) {
        is_at_most(@entries[2].distance, other.distance)
      }
    } by {
      verdict.at_most_is_transitive(@entries[2].distance, held_before[2].distance, other.distance)
    }
  }
}

pub fn Ranking.holds(self, counts: List<Integer>) -> Bool {
  @entries.any(entry => entry.counts == counts)
}

// Returns true once there's a runner-up.
pub fn Ranking.has_two(self) -> Bool { @entries.size >= 2 }

// Returns true if a vector at this distance couldn't beat the runner-up, or even tie with it.
pub fn Ranking.rules_out(self, distance: Fraction) -> Bool {
  claim result == (@entries.size >= 2 and is_less(@entries[1].distance, distance))

  @has_two() and distance.compare(@entries[1].distance) > 0
}

pub fn Ranking.is_runner_up_tied(self) -> Bool {
  claim result == (@entries.size == 3 and is_equal(@entries[1].distance, @entries[2].distance))

  @entries.size == 3 and @entries[1].distance.compare(@entries[2].distance) == 0
}

// Tied vectors go in dictionary order, so that the order in which they're found doesn't matter.
fn comes_before(a: Entry, b: Entry) -> Bool {
  claim if result { is_at_most(a.distance, b.distance) } else { is_at_most(b.distance, a.distance) }

  order = a.distance.compare(b.distance)
  if order != 0 { return order < 0 }
  for i, count in a.counts {
    if count != b.counts[i] { return count.compare(b.counts[i]) < 0 }
  }

  false
}
