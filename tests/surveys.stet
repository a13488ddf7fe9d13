// A survey, as every test and benchmark holds it.

import ./tables

pub data Survey {
  estimates: List<F64>,
  covariance: List<List<F64>>,
  // These are given only if they're known. Any estimates past them are of other quantities.
  true_counts: List<Int> = [],
}

// Count i is truly i, and the covariances fade.
pub fn fading(size: Size) -> Survey {
  Survey {
    estimates: List.filled_by(size, i => F64(i) + F64(i % 7) / 100.0),
    covariance: tables.fading(size),
    true_counts: List.filled_by(size, i => i),
  }
}

// Every estimate is near 0, and is linked to every other.
pub fn network(size: Size) -> Survey {
  Survey {
    estimates: List.filled_by(size, i => F64(i % 7) / 1000.0),
    covariance: List.filled_by(
      size,
      i => List.filled_by(size, j => 0.0001 / F64(1 + (i - j).abs())),
    ),
  }
}

// Keeps the first `size` estimates and their block, which by default are the true counts'.
pub fn Survey.counts_alone(self, size: Size? = none) -> Survey {
  kept = size else @true_counts.size
  Survey {
    estimates: @estimates[..kept],
    covariance: @covariance[..kept].map(row => copy row[..kept]),
    true_counts: @true_counts.first_items(kept),
  }
}

// Multiplies each standard deviation by 2^shift, and leaves the estimates alone.
pub fn Survey.scaled(take self, shifts: [Int]) -> Survey {
  @covariance = tables.scaled(@covariance, shifts)
  self
}
