// The rule that says how far two mirrored entries may have drifted apart.

import big
import ../numbers/fraction { units, units_in_one }
import ./cutoff

pub spec fn is_valid(drift: F64) -> Bool { drift.is_finite() and drift >= 0.0 }

// Says that entry (i, j) equals its mirror, or that the square of their difference is at most
// drift² times the variances in rows i and j.
pub spec fn agree(rows: [List<F64>], i: Int, j: Int, drift: F64) -> Bool {
  rows[i][j] == rows[j][i]
    or is_within(units(rows[i][j]) - units(rows[j][i]), drift, rows[i][i], rows[j][j])
}

pub spec fn is_within(difference: Int, drift: F64, first: F64, second: F64) -> Bool {
  difference * difference * units_in_one() * units_in_one()
    <= units(drift) * units(drift) * units(first) * units(second)
}

// Says whether (a - b)² <= drift² * first * second, for finite floats. In floats, either side could
// round, overflow or vanish.
pub fn are_close(a: F64, b: F64, drift: F64, first: F64, second: F64) -> Bool {
  claim result == is_within(units(a) - units(b), drift, first, second)

  places = fraction.binary_places([a, b, drift, first, second])
  difference = fraction.scaled(a, places).sub(fraction.scaled(b, places)).shl(places)
  share = fraction.scaled(drift, places)
  variances = fraction.scaled(first, places).mul(fraction.scaled(second, places))
  proof same_in_units(
    difference.value(),
    share.value(),
    variances.value(),
    units(a) - units(b),
    units(drift),
    units(first) * units(second),
    units_in_one(),
    big.power(2, places),
  )

  difference.mul(difference).compare(share.mul(share).mul(variances)) <= 0
}

// With no drift, a table has to be symmetric to the last bit.
pub proof fn no_drift_is_symmetry(rows: [List<F64>], i: Int, j: Int, drift: F64) {
  require 0 <= j < i < rows.size, every row in rows { row.size == rows.size }
  require rows[i][j].is_finite(), rows[j][i].is_finite(), drift == 0.0
  claim agree(rows, i, j, drift) == (rows[i][j] == rows[j][i])

  prove units(drift) == 0

  if rows[i][j] != rows[j][i] { fraction.differ_in_units(rows[i][j], rows[j][i]) }
}

// Both sides of the rule are the same multiple of what they are in units.
proof fn same_in_units(
  difference: Int,
  share: Int,
  variances: Int,
  difference_units: Int,
  share_units: Int,
  variances_units: Int,
  one: Int,
  scale: Int,
) {
  require one > 0, scale > 0
  require difference * one == difference_units * scale * scale
  require share * one == share_units * scale
  require variances * one * one == variances_units * scale * scale

  spec room = share * share * variances - difference * difference
  spec room_units =
    share_units * share_units * variances_units - difference_units * difference_units * one * one
  claim (room >= 0) == (room_units >= 0)

  products_are_equal(
    share * one * share * one,
    share_units * scale * share_units * scale,
    variances * one * one,
    variances_units * scale * scale,
  )
  products_are_equal(
    difference * one * difference * one,
    difference_units * scale * scale * difference_units * scale * scale,
    one * one,
    one * one,
  )
  cutoff.same_sign(room, one * one * one * one, room_units, scale * scale * scale * scale)
}

proof fn products_are_equal(a: Int, same_as_a: Int, b: Int, same_as_b: Int) {
  require a == same_as_a, b == same_as_b
  claim a * b == same_as_a * same_as_b
}
