// Made-up surveys for the tests.

import random { Rng }
import ./surveys { Survey }
import ./tables

// Small whole numbers in the table and quarters in the estimates, so that ties are common.
pub fn coarse(edit rng: Rng, size: Size) -> Survey {
  roots = List.filled_by(size, _ => List.filled_by(size, _ => F64(rng.between(-2, 2))))
  Survey {
    estimates: List.filled_by(size, _ => F64(rng.between(-12, 12)) / 4.0),
    covariance: covariance_of(roots, 1.0),
  }
}

// Numbers that use every bit of a float. A smaller `noise` makes the errors more correlated.
pub fn fine(edit rng: Rng, size: Size, noise: F64) -> Survey {
  roots = List.filled_by(size, _ => List.filled_by(size / 2 + 1, _ => rng.normal()))
  Survey {
    estimates: List.filled_by(size, _ => rng.normal() * 1000.0),
    covariance: covariance_of(roots, noise),
  }
}

// L has about -1/2 everywhere below its diagonal. No swap of neighbors improves such a table, but
// each count more than doubles how much its rounding matters. The first count is independent.
pub fn fragile(edit rng: Rng, size: Size, first_variance: F64) -> Survey {
  roots = List.filled_by(size, i => List.filled_by(size, j => {
    if i == j {
      if i == 0 { first_variance.sqrt() } else { 1.0 }
    } else if 0 < j < i {
      0.02 * rng.float() - 0.49
    } else {
      0.0
    }
  }))

  Survey {
    estimates: List.filled_by(size, i => rng.normal() * roots[i][i]),
    covariance: covariance_of(roots, 0.0),
  }
}

// Returns roots * rootsᵀ, with `noise` added to the diagonal.
fn covariance_of(roots: [List<F64>], noise: F64) -> List<List<F64>> {
  List.filled_by(roots.size, i => List.filled_by(roots.size, j => {
    var total = if i == j { noise } else { 0.0 }
    for k, root in roots[i] { total += root * roots[j][k] }
    total
  }))
}

// Adds independent counts whose estimates are halves, or within `nudge` of that. Each doubles the
// number of vectors that are tied, or nearly.
pub fn with_halves(take survey: Survey, edit rng: Rng, count: Size, nudge: F64) -> Survey {
  for _ in 0..count {
    for edit row in survey.covariance { row.push(0.0) }
    survey.covariance.push(List.filled(survey.estimates.size, 0.0) + [[0.01, 1.0][rng.below(2)]])
    survey.estimates.push(F64(rng.between(-3, 3)) + 0.5 + nudge * rng.normal())
  }

  survey
}

// Some counts are far more certain than others, and a few are added to each other, so a partial fix
// leaves only some of them open. Many distances are whole, and so fall right on a cutoff.
pub fn patchy(edit rng: Rng, size: Size) -> Survey {
  var estimates = List<F64>(), roots = List.filled(size, List.filled(size, 0.0))
  for i in 0..size {
    roots[i][i] = [0.125, 0.125, 0.25, 0.25, 0.5][rng.below(5)]
    estimates.push(F64(rng.between(-3, 3)) + roots[i][i] * F64(rng.between(-4, 4)) / 2.0)
    if i > 0 and rng.below(3) == 0 { roots[i][rng.below(i)] = F64(rng.between(-2, 2)) / 16.0 }
  }

  for _ in 0..rng.below(size) {
    from = rng.below(size)
    (to, sign) = ((from + 1 + rng.below(size - 1)) % size, [-1.0, 1.0][rng.below(2)])
    estimates[to] += sign * estimates[from]
    for k in 0..size { roots[to][k] += sign * roots[from][k] }
  }

  Survey { estimates, covariance: covariance_of(roots, 0.0) }
}

// Returns two finite floats of any size, which are often close, equal or opposite.
pub fn two_floats(edit rng: Rng) -> (F64, F64) {
  a = any_float(edit rng)
  others = [a, a.nextafter(0.0), a * rng.float(), 0.0, any_float(edit rng)]
  b = others[rng.below(others.size)] * [1.0, -1.0][rng.below(2)]
  if rng.below(2) == 0 { (a, b) } else { (b, a) }
}

fn any_float(edit rng: Rng) -> F64 {
  exponent = [0, 1024, rng.between(-1074, -1018), rng.between(-1074, 1024)][rng.below(4)]
  (F64(rng.between(1 - (1 << 53), (1 << 53) - 1))).ldexp(exponent - 53)
}

// Moves each entry that's off the diagonal by up to `share` of its scale, as a filter would.
pub fn drifted(take survey: Survey, edit rng: Rng, share: F64) -> Survey {
  deviations = List.filled_by(survey.covariance.size, i => survey.covariance[i][i].sqrt())
  for i, edit row in survey.covariance {
    for j, edit x in row {
      if i != j {
        x += (2.0 * rng.float() - 1.0) * share * deviations[i] * deviations[j]
      }
    }
  }

  survey
}

// Returns a table of 11 counts, in which a miss in the first moves the last nine by a million times
// as much. So its closest vectors may be too far from the estimates for the quick route's floats.
pub fn levered() -> List<List<F64>> {
  var roots = tables.identity(11)
  for i in 1..11 { roots[i][min(i - 1, 1)] = 1000.0 }
  tables.over(1024.0, covariance_of(roots, 0.0))
}
