// Lemmas for the claims in words.stet.

part of words

proof fn wraps_by(x: Int, y: Int, times: Int, width: Int) {
  require x - y == times * radix(width)
  claim wraps_to(x, y, width)

  unfold wraps_to(x, y, width)
  big.congruent_by_multiple(x, y, times, radix(width))
}

// How many times the radix two numbers are apart.
spec fn laps(x: Int, y: Int, width: Int) -> Int {
  opaque

  claim if wraps_to(x, y, width) { x == y + result * radix(width) }

  (x - y) / radix(width)
}

proof fn add_row_step(
  before: [u64],
  after: [u64],
  first: [u64],
  xs: [u64],
  j: Int,
  y: Int,
  carry: Int,
  next: Int,
) {
  require 0 <= j < before.size,
    after.size == before.size,
    first.size == before.size,
    xs.size >= before.size
  require after[..j] == before[..j]
  require limbs_value(before[..j]) + radix(j) * carry
    == limbs_value(first[..j]) + limbs_value(xs[..j]) * y
  require after[j] + (1 << 64) * next == first[j] + xs[j] * y + carry
  claim limbs_value(after[..j + 1]) + radix(j + 1) * next
    == limbs_value(first[..j + 1]) + limbs_value(xs[..j + 1]) * y

  big.prefix_value_step(after, j)
  big.prefix_value_step(first, j)
  big.prefix_value_step(xs, j)
  big.limb_and_carry_value(j, after[j], next, first[j] + xs[j] * y + carry)
}

// Adding to the words from `at` on adds at that place, and the words of xs that don't fit are lost.
proof fn added_at(before: [u64], after: [u64], at: Int, xs: [u64], y: Int) {
  require 0 <= at < before.size, after.size == before.size, xs.size == before.size
  require after[..at] == before[..at]
  require wraps_to(
    limbs_value(after[at..]),
    limbs_value(before[at..]) + limbs_value(xs[..xs.size - at]) * y,
    xs.size - at,
  )
  claim wraps_to(limbs_value(after), limbs_value(before) + radix(at) * limbs_value(xs) * y, xs.size)

  kept = xs.size - at
  big.value_split_at_limb(before, at)
  big.value_split_at_limb(after, at)
  big.value_of_concat(xs[..kept], xs[kept..])
  prove xs[..kept] + xs[kept..] == xs
  big.place_value_of_sum(2 * at, 2 * kept)
  times =
    laps(limbs_value(after[at..]), limbs_value(before[at..]) + limbs_value(xs[..kept]) * y, kept)
  wraps_by(
    limbs_value(after),
    limbs_value(before) + radix(at) * limbs_value(xs) * y,
    times - limbs_value(xs[kept..]) * y,
    xs.size,
  )
}

// Numbers that wrap to each other still do after the same is added to both.
proof fn wraps_in_turn(x: Int, y: Int, z: Int, added: Int, width: Int) {
  require wraps_to(x, y + added, width), wraps_to(y, z, width)
  claim wraps_to(x, z + added, width)

  wraps_by(x, z + added, laps(x, y + added, width) + laps(y, z, width), width)
}
