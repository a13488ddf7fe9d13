// The inner loop of the search: Schnorr and Euchner's walk over a tail, in fixed point.
//
// It never ranks vectors. It prunes a branch only when a lower bound on its distance is above the
// upper bounds of two vectors that it has already found, and hands every other vector back.

import ./budget { Budget }
import ./fixed { Fixed, Scale, Small }
import ./tail { Tail, Weight }

// The estimates are within ±1/2, and a tail's variances are close enough that no count that's worth
// trying comes near this limit.
type Count = Int where -(1 << 38) <= it <= 1 << 38

// Counts for all of a tail's levels, and bounds on their squared distance in the tail's own units.
pub data Leaf { counts: List<Int>, least: i128, most: i128 }

// Where the walk is at one level.
type Frame {
  // The level's estimate given the counts above it, which is within `slack` of the true one.
  center: Fixed = 0,
  slack: Fixed = 0,
  // A lower bound on what the levels above add to the distance.
  cost_above: i128 = 0,
  // An upper bound on 1 plus the sizes of the misses above.
  reach: Int = 1,
  count: Count = 0,
  // What to add to get the next count. It changes sign each time, so the walk zigzags outward.
  stride: Int = 0,
  // The first level whose count has changed since this level's sums were worked out.
  stale_from: Size = 0,
  scale: Scale,
  error: Int,
}

pub type Walk {
  frames: List<Frame>,
  // M as a square, row by row.
  weights: List<Weight>,
  // At row i and column j, this is level i's center with only the first j counts taken into
  // account. Most moves change only the last count or two, so most of a row is reused.
  sums: List<Fixed>,
  level: Size = 0,
  // The two smallest upper bounds among the leaves so far. The second is the radius.
  closest: i128 = i128.max_value(),
  radius: i128 = i128.max_value(),
  pub readonly is_finished: Bool = false,
}

// Starts a walk around these estimates, one for each of the tail's levels.
pub fn Walk.new(tail: Tail, estimates: [Small]) -> Walk {
  size = tail.levels.size
  var weights = List.filled(size * size, Weight(0)), sums = List.filled(size * size, Fixed(0))
  for i, level in tail.levels {
    for j, weight in level.weights {
      weights[i * size + j] = weight
      sums[i * size] += fixed.times(weight, estimates[j])
    }
  }

  var frames = tail.levels.map(level => Frame { scale: level.scale, error: level.error })
  frames[0].begin(sums[0], 0, 1)
  Walk { frames, weights, sums }
}

// Returns true if two other leaves are certainly closer than this one.
pub fn Walk.rules_out(self, leaf: Leaf) -> Bool { leaf.least > @radius }

// Returns the next leaf that can't be ruled out, or none if the walk is finished or out of steps.
// It only gives up where it prunes, so it always finds two leaves first.
pub fn Walk.next(edit self, edit budget: Budget) -> Leaf? {
  if @is_finished { return none }

  steps_left = budget.steps_left()
  var steps = 0, level = @level, has_leaf = false
  loop {
    steps += 1
    frame = @frames[level]
    miss = frame.miss()
    cost = frame.cost_above + fixed.least_cost(miss, frame.slack, frame.scale)
    if cost > @radius {
      // The level's other counts are farther from its center, so they're ruled out too.
      @is_finished = level == 0
      if level == 0 or steps >= steps_left { break }
      level -= 1
      @frames[level].advance()
    } else if level + 1 < @frames.size {
      reach = frame.reach + Int((miss + frame.slack) >> 64) + 1
      level += 1
      center = @center(level)
      @frames[level].begin(center, cost, reach)
    } else {
      has_leaf = true
      break
    }
  }

  @level = level
  budget.charge(steps)
  if has_leaf { @take_leaf() } else { none }
}

// Brings a level's sums up to date with the counts above it, and returns the last.
inline fn Walk.center(edit self, level: Size) -> Fixed {
  row = level * @frames.size
  from = @frames[level].stale_from
  var sum = @sums[row + from]
  for j in from..level {
    sum -= @weights[row + j] * @frames[j].count
    @sums[row + j + 1] = sum
  }

  // The count just above will have moved before the walk comes here again.
  @frames[level].stale_from = level - 1
  if edit @frames.get(level + 1) is some(below) { below.stale_from = min(below.stale_from, from) }
  sum
}

// Describes the current counts, shrinks the radius if they allow it, and moves on.
fn Walk.take_leaf(edit self) -> Leaf {
  leaf = Leaf {
    counts: @frames.map(frame => Int(frame.count)),
    least: @frames.sum(frame => fixed.least_cost(frame.miss(), frame.slack, frame.scale)),
    most: @frames.sum(frame => fixed.most_cost(frame.miss(), frame.slack, frame.scale)),
  }

  @radius = min(@radius, max(@closest, leaf.most))
  @closest = min(@closest, leaf.most)
  @frames[@level].advance()
  leaf
}

// Starts a level at the count that's nearest to its center.
inline fn Frame.begin(edit self, center: Fixed, cost_above: i128, reach: Int) {
  @center = center
  @slack = i128(@error) * reach
  @cost_above = cost_above
  @reach = reach
  @count = Int((center + fixed.one / 2) >> 64)
  @stride = if center >= i128(@count) * fixed.one { 1 } else { -1 }
}

inline fn Frame.advance(edit self) {
  @count += @stride
  @stride = if @stride > 0 { -@stride - 1 } else { -@stride + 1 }
}

inline fn Frame.miss(self) -> Fixed { (@center - i128(@count) * fixed.one).abs() }
