// A slow, plain model of the spec, in textbook fractions. It shares no code with the package.

import big { Integer }

// A fraction in lowest terms, with a positive denominator.
pub data Rational { top: Integer, bottom: Integer }

pub fn rational(top: Integer, bottom: Integer) -> Rational {
  common = top.magnitude.gcd(bottom.magnitude).to_integer().mul_int(bottom.sign())
  Rational { top: quotient(top, common), bottom: quotient(bottom, common) }
}

fn quotient(a: Integer, b: Integer) -> Integer {
  a.div_rounded(b, :floor) else panic("division by zero")
}

pub fn whole(n: Int) -> Rational { rational(Integer.from_int(n), Integer.from_int(1)) }

pub fn exactly(x: F64) -> Rational {
  var doubled = x, bottom = Integer.from_int(1)
  while doubled != doubled.floor() {
    doubled *= 2.0
    bottom = bottom.mul_int(2)
  }

  rational(Integer.from_float(doubled) else panic("it isn't finite"), bottom)
}

pub fn Rational.plus(self, other: Rational) -> Rational {
  rational(@top.mul(other.bottom).add(other.top.mul(@bottom)), @bottom.mul(other.bottom))
}

pub fn Rational.minus(self, other: Rational) -> Rational {
  @plus(Rational { top: other.top.neg(), bottom: other.bottom })
}

pub fn Rational.times(self, other: Rational) -> Rational {
  rational(@top.mul(other.top), @bottom.mul(other.bottom))
}

pub fn Rational.over(self, other: Rational) -> Rational {
  rational(@top.mul(other.bottom), @bottom.mul(other.top))
}

pub fn Rational.is_below(self, other: Rational) -> Bool {
  @top.mul(other.bottom).compare(other.top.mul(@bottom)) < 0
}

pub fn mean(a: F64, b: F64) -> Rational { exactly(a).plus(exactly(b)).over(whole(2)) }

// Returns the first entry below the diagonal, row by row, that doesn't agree with its mirror.
pub fn first_disagreement(table: [List<F64>], drift: F64) -> (Int, Int)? {
  for i in 0..table.size {
    for j in 0..i {
      difference = exactly(table[i][j]).minus(exactly(table[j][i]))
      variances = exactly(table[i][i]).times(exactly(table[j][j]))
      limit = exactly(drift).times(exactly(drift)).times(variances)
      if difference != whole(0) and limit.is_below(difference.times(difference)) { return (i, j) }
    }
  }

  none
}

// Two mirrored entries both stand for their mean.
fn entry_at(table: [List<F64>], i: Int, j: Int) -> Rational { mean(table[i][j], table[j][i]) }

// Inverts a table by Gauss-Jordan elimination, or returns none if it isn't positive definite.
pub fn inverse(table: [List<F64>]) -> List<List<Rational>>? {
  n = table.size
  var rows = List.filled_by(n, i => {
    List.filled_by(n, j => entry_at(table, i, j)) + List.filled_by(n, j => whole(Int(i == j)))
  })

  for k in 0..n {
    pivot = rows[k][k]
    if not whole(0).is_below(pivot) { return none }
    rows[k] = rows[k].map(x => x.over(pivot))
    for i in 0..n {
      if i == k { continue }
      rows[i] = List.filled_by(2 * n, j => rows[i][j].minus(rows[i][k].times(rows[k][j])))
    }
  }

  rows.map(row => copy row[n..])
}

// Returns (estimates - counts)ᵀ weights (estimates - counts), where weights is the table's inverse.
pub fn distance(weights: [List<Rational>], estimates: [F64], counts: [Int]) -> Rational {
  misses = List.filled_by(counts.size, i => exactly(estimates[i]).minus(whole(counts[i])))
  var total = whole(0)
  for i, row in weights {
    var pull = whole(0)
    for j, weight in row { pull = pull.plus(weight.times(misses[j])) }
    total = total.plus(pull.times(misses[i]))
  }

  total
}

pub data Ranked { counts: List<Int>, distance: Rational }

// Lists every vector whose distance is at most `radius`, closest first and then in dictionary
// order. It tries a whole box, since such a vector has miss[i]² <= radius * table[i][i].
pub fn within(table: [List<F64>], estimates: [F64], radius: Rational) -> List<Ranked> {
  var vectors: List<List<Int>> = [[]]
  for i, estimate in estimates {
    counts = counts_near(estimate, radius.times(exactly(table[i][i])))
    vectors = vectors.flat_map(vector => counts.map(count => vector + [count]))
  }

  weights = inverse(table) else panic("the table is invalid")
  var ranked =
    vectors.map(counts => Ranked { counts, distance: distance(weights, estimates, counts) })
  ranked.retain(entry => not radius.is_below(entry.distance))
  ranked.sort_by(entry => entry.counts)
  ranked.sort_with((a, b) => a.distance.is_below(b.distance))
  ranked
}

fn counts_near(estimate: F64, squared_reach: Rational) -> List<Int> {
  var high = estimate.ceil().to_int() else panic("the estimate is too large")
  var low = high - 1
  while is_near(low, estimate, squared_reach) { low -= 1 }
  while is_near(high, estimate, squared_reach) { high += 1 }
  List.filled_by(high - low - 1, i => low + 1 + i)
}

fn is_near(count: Int, estimate: F64, squared_reach: Rational) -> Bool {
  miss = exactly(estimate).minus(whole(count))
  not squared_reach.is_below(miss.times(miss))
}

pub data Corrected { quantities: List<Rational>, covariance: List<List<Rational>> }

// Returns b - C Q⁻¹ (a - z) and P - C Q⁻¹ Cᵀ, where the counts that aren't none are z.
pub fn corrected(table: [List<F64>], estimates: [F64], counts: [Int?]) -> Corrected {
  fixed = List.filled_by(counts.size, i => i).filter(i => counts[i] is not none)
  others = List.filled_by(table.size - counts.size, i => counts.size + i)
  weights = inverse(fixed.map(i => fixed.map(j => table[i][j]))) else panic("the table is invalid")
  misses = fixed.map(i => exactly(estimates[i]).minus(whole(counts[i] else panic("it's fixed"))))
  links = others.map(i => fixed.map(j => entry_at(table, i, j)))
  gains = links.map(link => weights.map(row => dot(row, link)))
  Corrected {
    quantities: List.filled_by(others.size, i => {
      exactly(estimates[others[i]]).minus(dot(gains[i], misses))
    }),
    covariance: List.filled_by(others.size, i => List.filled_by(others.size, j => {
      entry_at(table, others[i], others[j]).minus(dot(gains[i], links[j]))
    })),
  }
}

fn dot(xs: [Rational], ys: [Rational]) -> Rational {
  var total = whole(0)
  for i, x in xs { total = total.plus(x.times(ys[i])) }
  total
}

pub fn is_contender(distance: Rational, best: Rational, ratio: F64, gap: F64) -> Bool {
  distance == best
    or distance.is_below(best.times(exactly(ratio)))
    or distance.is_below(best.plus(exactly(gap)))
}

// Returns a vector that no other is closer than.
pub fn closest(table: [List<F64>], estimates: [F64]) -> Ranked {
  var radius = rational(Integer.from_int(1), Integer.from_int(16))
  while within(table, estimates, radius).is_empty() { radius = radius.times(whole(2)) }
  within(table, estimates, radius)[0]
}

// Returns each count's value if every contender has the same one, and otherwise none.
pub fn fixed_counts(table: [List<F64>], estimates: [F64], ratio: F64, gap: F64) -> List<Int?> {
  best = closest(table, estimates)
  (by_ratio, by_gap) = (best.distance.times(exactly(ratio)), best.distance.plus(exactly(gap)))
  near = within(table, estimates, if by_ratio.is_below(by_gap) { by_gap } else { by_ratio })
  contenders = near.filter(entry => is_contender(entry.distance, best.distance, ratio, gap))
  List.filled_by(estimates.size, i => {
    if contenders.all(entry => entry.counts[i] == best.counts[i]) {
      some(best.counts[i])
    } else {
      none
    }
  })
}
