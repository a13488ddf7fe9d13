// The rule that says how far two mirrored entries may have drifted apart.

import ./fraction { units, units_in_one }

pub spec fn is_valid(drift: F64) -> Bool { drift.is_finite() and drift >= 0.0 }

// Says that entry (i, j) equals its mirror, or that the square of their difference is at most
// drift² times the variances in rows i and j.
pub spec fn agree(rows: [List<F64>], i: Int, j: Int, drift: F64) -> Bool {
  rows[i][j] == rows[j][i]
    or is_within(units(rows[i][j]) - units(rows[j][i]), drift, rows[i][i], rows[j][j])
}

pub spec fn is_within(difference: Int, drift: F64, first: F64, second: F64) -> Bool {
  difference * difference * units_in_one() * units_in_one()
    <= units(drift) * units(drift) * units(first) * units(second)
}

// Says whether (a - b)² <= drift² * first * second, for finite floats. In floats, either side could
// round, overflow or vanish.
pub fn are_close(a: F64, b: F64, drift: F64, first: F64, second: F64) -> Bool {
  claim result == is_within(units(a) - units(b), drift, first, second)

  places = fraction.binary_places([a, b, drift, first, second])
  difference = fraction.scaled(a, places).sub(fraction.scaled(b, places)).shl(places)
  share = fraction.scaled(drift, places)
  variances = fraction.scaled(first, places).mul(fraction.scaled(second, places))
  difference.mul(difference).compare(share.mul(share).mul(variances)) <= 0
}
