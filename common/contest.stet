// Which counts are open, given the contenders that a search has found so far.

import big { Integer }
import ../rules/cutoff { Cutoff }
import ./ranking { Entry }

pub type Contest {
  pub readonly best: List<Integer>,
  pub readonly cutoff: Cutoff,
  pub readonly is_open: List<Bool>,
}
  claim @is_open.size == @best.size
  claim every method { @best == old @best and identical(@cutoff, old @cutoff) }

// Takes a vector that no other is closer than.
pub fn Contest.new(best: Entry, ratio: F64, gap: F64) -> Contest {
  claim result.best == best.counts and not result.is_open.has(true)
  claim result.cutoff.best == best.distance
    and identical(result.cutoff.ratio, ratio)
    and identical(result.cutoff.gap, gap)

  Contest {
    best: best.counts,
    cutoff: Cutoff.new(best.distance, ratio, gap),
    is_open: best.counts.map(_ => false),
  }
}

// Says whether a vector differs from the best in a count that isn't open yet.
pub fn Contest.is_disputed_by(self, counts: [Integer]) -> Bool {
  any i, count in @best { not @is_open[i] and counts[i] != count }
}

// Opens each count in which a contender differs from the best.
pub fn Contest.enter(edit self, contender: [Integer]) {
  claim every i in 0..@best.size {
    @is_open[i] == ((old @is_open)[i] or contender.get(i) != @best[i])
  }

  for i, count in @best {
    if contender[i] != count { @is_open[i] = true }
  }
}

// A count's *depth* is how many of the first levels it takes to determine it. This returns the
// greatest among the counts that aren't open, or 0 if all of them are. Once a vector disputes
// nothing, nor does any other that shares that many levels with it.
pub fn Contest.depth(self, depths: [Size]) -> Size {
  claim every i, depth in depths { @is_open.get(i) == true or depth <= result }

  var deepest: Size = 0
  for i, depth in depths {
    if not @is_open[i] { deepest = max(deepest, depth) }
  }

  deepest
}

// How a search for contenders left the vectors that share some first levels.
pub type Branch =
  // It entered each contender among them that disputed a count.
  | searched
  // One of them disputes nothing, and those levels go as deep as the contest does.
  | undisputed
  | out_of_steps
