// The inner loop of the search: Schnorr and Euchner's walk over a tail, in fixed point.
//
// It never ranks vectors. It prunes a branch only when a lower bound on its distance is above the
// upper bounds of two vectors that it has already found, or above its ceiling. It hands every other
// vector back.

import big { Integer }
import ../common/budget { Budget }
import ./fixed { Fixed, Parts, Scale, Small }
import ./tail { Tail }

// Counts for all of a tail's levels, and bounds on their squared distance in the tail's own units.
pub data Leaf { counts: List<Int>, least: i128, most: i128 }

// Returns its counts, where those were offsets from an origin.
pub fn Leaf.counts_from(self, origin: [Integer]) -> List<Integer> {
  List.filled_by(origin.size, at => origin[at].add_int(@counts[at]))
}

// Which of the leaves under its ceiling a walk has to find.
pub type Goal = closest_two | every_leaf

// Every cost fits in an i128, so this prunes nothing.
pub const no_ceiling = i128.max_value()

// Where the walk is at one level. A *scaled miss* is a miss times the level's scale, so its square
// is what the level adds to the distance.
type Frame {
  scale: Scale,
  error: Size,
  // The nearest count to the level's center, and the scaled miss from there to the center.
  nearest: Int = 0,
  scaled_at_nearest: Int = 0,
  // The most by which rounding can move one of this level's scaled misses.
  margin: Int = 2,
  // A lower bound on what the levels above add to the distance.
  cost_above: i128 = 0,
  // The center's error grows by this, which is at least 1 plus the sizes of the misses above.
  error_factor: Size = 0,
  count: Int = 0,
  // What to add to get the next count. It changes sign each time, so the walk zigzags outward.
  stride: Int = 1,
  // The first level whose count has changed since this level's sums were worked out.
  stale_from: Size = 0,
  // The center that the level began with.
  center: ProofOnly<Fixed> = proof_only(0),
}
  claim -fixed.one <= 2 * @rest() < fixed.one
  claim 0 <= @rest() * @scale - @scaled_at_nearest * fixed.one < fixed.one
  claim @slack() < fixed.one / 2 and @slack() * @scale < (@margin - 1) * fixed.one
  claim @turn_of(@count + @stride) == @turn_of(@count) + 1

spec fn Frame.rest(self) -> Int { @center - @nearest * fixed.one }

// Returns the most by which the center can be off, in ulps.
spec fn Frame.slack(self) -> Int { @error * @error_factor }

// Returns how far the count is from the center, in ulps.
spec fn Frame.miss(self) -> Int { (@count * fixed.one - @center).abs() }

// Returns how many counts are tried before this one. No two have the same turn.
spec fn Frame.turn_of(self, count: Int) -> Int {
  toward = if @rest() < 0 { @nearest - count } else { count - @nearest }
  if toward > 0 { 2 * toward - 1 } else { -2 * toward }
}

pub type Walk {
  frames: List<Frame>,
  // M as a square, row by row.
  weights: List<Parts>,
  // At row i and column j, this is level i's center with only the first j counts taken into
  // account. Most moves change only the last count or two, so most of a row is reused.
  sums: List<Fixed>,
  level: Size = 0,
  pub readonly goal: Goal,
  pub readonly ceiling: i128,
  // The smallest upper bound among the leaves so far.
  closest: i128 = i128.max_value(),
  // It prunes what costs more than this. In a walk for the closest two, that comes down from the
  // ceiling to the second smallest upper bound.
  radius: i128,
  // Each leaf's upper bound has this added, to allow for a table that was trimmed.
  leeway: i128,
  pub readonly is_finished: Bool = false,
  // The upper bounds of all the leaves so far.
  bounds: ProofOnly<List<i128>> = proof_only([]),
}
  // Nothing under the ceiling is pruned until two leaves are certainly within the radius, and then
  // only if the goal allows it.
  claim @closest == i128.max_value() or @bounds.count(most => most <= @closest) >= 1
  claim @radius == @ceiling
    or (@goal is :closest_two and @bounds.count(most => most <= @radius) >= 2)
  claim every method { @goal == old @goal and @ceiling == old @ceiling }

// Starts a walk around these estimates, one for each of the tail's levels.
pub fn Walk.new(
  tail: Tail,
  estimates: [Small],
  goal: Goal,
  ceiling: i128 = no_ceiling,
  leeway: i128 = 0,
) -> Walk {
  claim result.goal == goal and result.ceiling == ceiling

  size = tail.levels.size
  var weights = List.filled(size * size, fixed.parts(0)), sums = List.filled(size * size, Fixed(0))
  for i, level in tail.levels {
    for j, weight in level.weights {
      weights[i * size + j] = fixed.parts(weight)
      sums[i * size] += fixed.times(weight, estimates[j])
    }
  }

  var frames = tail.levels.map(level => Frame { scale: level.scale, error: level.error })
  frames[0].begin(sums[0], 0, 1)
  Walk { frames, weights, sums, goal, ceiling, radius: ceiling, leeway }
}

// Returns true if two other leaves are certainly closer than this one, or it's past the ceiling.
pub fn Walk.rules_out(self, leaf: Leaf) -> Bool { leaf.least > @radius }

// Returns the next leaf that can't be ruled out, or none if the walk is finished or out of steps.
// It only gives up where it prunes, so it always finds two leaves first if it has no ceiling.
pub fn Walk.next(edit self, edit budget: Budget) -> Leaf? {
  claim result is not none or @is_finished or budget.is_spent()

  // It's finished only once a count at the first level is beyond the radius.
  claim if @is_finished and not old @is_finished {
    result is none and @level == 0 and @frames[0].cost_above + @frames[0].least_cost() > @radius
  }

  // Past its limit, it only goes on down to the first count that it prunes, or to a leaf.
  claim budget.follows(old budget)
  claim budget.used <= max(budget.limit, old budget.used) + @frames.size

  if @is_finished { return none }

  steps_left = budget.steps_left()
  var steps = 0, level = @level, has_leaf = false
  loop {
    invariant not @is_finished and not has_leaf and @frames.size == (old @frames).size
    invariant 0 <= steps <= max(steps_left, 0) + level

    steps += 1
    frame = @frames[level]
    cost = frame.cost_above + frame.least_cost()
    if cost > @radius {
      // The level's other counts are farther from its center, so they're ruled out too.
      @is_finished = level == 0
      if level == 0 or steps >= steps_left { break }
      level -= 1
      @frames[level].advance()
    } else if level + 1 < @frames.size {
      error_factor = frame.error_factor + frame.most_miss()
      level += 1
      center = @center(level)
      @frames[level].begin(center, cost, error_factor)
    } else {
      has_leaf = true
      break
    }
  }

  @level = level
  budget.charge(steps)
  if has_leaf { @take_leaf() } else { none }
}

// Passes over the other vectors that share the latest leaf's first `depth` levels.
pub fn Walk.skip(edit self, depth: Size) {
  require depth > 0

  // Taking the leaf has already moved the last level on.
  if depth == @frames.size { return }
  @level = depth - 1
  @frames[@level].advance()
}

// Brings a level's sums up to date with the counts above it, and returns the last.
inline fn Walk.center(edit self, level: Size) -> Fixed {
  row = level * @frames.size
  from = @frames[level].stale_from
  var sum = @sums[row + from]
  for j in from..level {
    (weight, count) = (@weights[row + j], @frames[j].count)
    sum -= i128(weight.whole * count) * fixed.one + i128(weight.rest) * count
    @sums[row + j + 1] = sum
  }

  // The count just above will have moved before the walk comes here again.
  @frames[level].stale_from = level - 1
  if edit @frames.get(level + 1) is some(below) { below.stale_from = min(below.stale_from, from) }
  sum
}

// Describes the current counts, shrinks the radius if they allow it, and moves on.
fn Walk.take_leaf(edit self) -> Leaf {
  claim @bounds == old @bounds + [result.most]

  leaf = Leaf {
    counts: @frames.map(frame => frame.count),
    least: @frames.sum(frame => frame.least_cost()),
    most: @frames.sum(frame => frame.most_cost()) + @leeway,
  }

  if @goal is :closest_two { @radius = min(@radius, max(@closest, leaf.most)) }
  @closest = min(@closest, leaf.most)
  @bounds = proof_only(@bounds + [leaf.most])
  @frames[@level].advance()
  leaf
}

// Starts a level at the count that's nearest to its center.
inline fn Frame.begin(edit self, center: Fixed, cost_above: i128, error_factor: Size) {
  claim @center == center and @turn_of(@count) == 0

  @center = proof_only(center)
  Parts { whole, rest } = fixed.parts(center)
  @nearest = whole
  @count = whole
  @stride = (rest >> 63) | 1
  @scaled_at_nearest = Int((i128(rest) * @scale) >> 64)
  @cost_above = cost_above
  @error_factor = error_factor

  // The center is off by at most error * error_factor ulps, and a scale is at most 1. The 2 is for
  // rounding that down, and for rounding the scaled miss.
  @margin = ((@error * error_factor) >> (64 - fixed.scale_bits)) + 2
}

// No count is skipped, and none is nearer than the one before.
inline fn Frame.advance(edit self) {
  claim @turn_of(@count) == @turn_of(old @count) + 1 and @miss() >= (old self).miss()

  @count += @stride
  @stride = -@stride - ((@stride >> 63) | 1)
}

inline fn Frame.scaled_miss(self) -> Int {
  claim (result * fixed.one - @miss() * @scale).abs() < fixed.one

  ((@count - @nearest) * @scale - @scaled_at_nearest).abs()
}

// Returns an upper bound on the size of the true miss. The center is within 1/2 of `nearest`, and
// its error is less than 1/2, since that many ulps fit in an Int.
inline fn Frame.most_miss(self) -> Int {
  claim result * fixed.one >= @miss() + @slack()

  (@count - @nearest).abs() + 1
}

inline fn Frame.least_cost(self) -> i128 {
  spec least = max(@miss() - @slack(), 0) * @scale
  claim result * fixed.one * fixed.one <= least * least

  bound = max(@scaled_miss() - @margin, 0)
  proof squares_keep_order(bound * fixed.one, least)
  square(bound)
}

// The scale was rounded down by less than 1, so the true scaled miss may also be larger by the
// miss.
fn Frame.most_cost(self) -> i128 {
  spec most = (@miss() + @slack()) * (@scale + 1)
  claim result * fixed.one * fixed.one >= most * most

  bound = @scaled_miss() + @margin + @most_miss()
  proof squares_keep_order(most, bound * fixed.one)
  square(bound)
}

inline fn square(x: Int) -> i128 { i128(x) * x }

proof fn squares_keep_order(small: Int, large: Int) {
  require 0 <= small <= large
  claim small * small <= large * large
}
