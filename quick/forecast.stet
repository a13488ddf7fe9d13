// Guesses how long a search will be, so as to choose how much to do first. No answer depends on it.

import math { tau }

// Returns about how many nodes a walk has within a radius. At each level, that's the volume of a
// ball over the volume that one node takes.
pub fn nodes(variances: [F64], radius: F64) -> F64 {
  // The ball's volume goes up by 2 pi radius / k from level k - 2 to level k.
  var earlier = 1.0, latest = 2.0 * (radius * variances[0]).sqrt(), total = latest
  for k in 1..variances.size {
    growth = tau * radius / F64(k + 1) * (variances[k - 1] * variances[k]).sqrt()
    (earlier, latest) = (latest, earlier * growth)
    total += latest
  }

  total
}

// Returns the first level by which a walk has had about this many nodes, or else the last.
pub fn level_after(count: F64, variances: [F64], radius: F64) -> Size {
  var level = 1
  while level + 1 < variances.size and nodes(variances[..level], radius) < count { level += 1 }
  level
}

// Returns about how far the runner-up is, for estimates whose errors are as the table says.
pub fn usual_radius(variances: [F64]) -> F64 {
  // The true counts are about `size` away, and one count more at the last level is the next step.
  size = F64(variances.size)
  neighbor = size + 1.0 / variances[variances.size - 1]

  // But a ball of about this radius holds a vector by chance.
  mean = variances.sum(variance => variance.ln()) / size
  min(neighbor, 1.1 * size / tau * (-1.0 - mean).exp())
}
