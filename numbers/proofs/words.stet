// Lemmas for the claims in words.stet and its other parts.

part of words

proof fn wraps_by(x: Int, y: Int, times: Int, width: Int) {
  require x - y == times * radix(width)
  claim wraps_to(x, y, width)
}

// How many times the radix two numbers are apart.
spec fn laps(x: Int, y: Int, width: Int) -> Int {
  opaque

  claim if wraps_to(x, y, width) { x == y + result * radix(width) }

  (x - y) / radix(width)
}

// One more word of xs * a + ys * b, where `before` and `after` hold the result so far.
pub proof fn carry_step(
  before: [u64],
  after: [u64],
  xs: [u64],
  a: Int,
  ys: [u64],
  b: Int,
  at: Int,
  carry: Int,
  next: Int,
) {
  require 0 <= at < before.size,
    after.size == before.size,
    xs.size == before.size,
    ys.size >= before.size
  require after[..at] == before[..at]
  require limbs_value(before[..at]) + radix(at) * carry
    == limbs_value(xs[..at]) * a + limbs_value(ys[..at]) * b
  require after[at] + (1 << 64) * next == xs[at] * a + ys[at] * b + carry
  claim limbs_value(after[..at + 1]) + radix(at + 1) * next
    == limbs_value(xs[..at + 1]) * a + limbs_value(ys[..at + 1]) * b

  big.prefix_value_step(after, at)
  big.prefix_value_step(xs, at)
  big.limb_and_carry_value(at, after[at], next, xs[at] * a + ys[at] * b + carry)
}

// Adding to the words from `at` on adds at that place, and the words of xs that don't fit are lost.
proof fn added_at(before: [u64], after: [u64], at: Int, xs: [u64], y: Int) {
  require 0 <= at < before.size, after.size == before.size, xs.size == before.size
  require after[..at] == before[..at]
  require wraps_to(
    limbs_value(after[at..]),
    limbs_value(before[at..]) + limbs_value(xs[..xs.size - at]) * y,
    xs.size - at,
  )
  claim wraps_to(limbs_value(after), limbs_value(before) + radix(at) * limbs_value(xs) * y, xs.size)

  kept = xs.size - at
  big.value_split_at_limb(before, at)
  big.value_split_at_limb(after, at)
  big.value_of_concat(xs[..kept], xs[kept..])
  big.place_value_of_sum(2 * at, 2 * kept)
  times =
    laps(limbs_value(after[at..]), limbs_value(before[at..]) + limbs_value(xs[..kept]) * y, kept)
  wraps_by(
    limbs_value(after),
    limbs_value(before) + radix(at) * limbs_value(xs) * y,
    times - limbs_value(xs[kept..]) * y,
    xs.size,
  )
}

// Numbers that wrap to each other still do after the same is added to both.
proof fn wraps_in_turn(x: Int, y: Int, z: Int, added: Int, width: Int) {
  require wraps_to(x, y + added, width), wraps_to(y, z, width)
  claim wraps_to(x, z + added, width)
}

proof fn wraps_negated(minus: Int, plus: Int, number: Int, width: Int) {
  require wraps_to(minus, -plus, width), wraps_to(plus, number, width)
  claim wraps_to(minus, -number, width)
}

proof fn wraps_in_product(sum: Int, first: Int, words: Int, number: Int, x: Int, width: Int) {
  require wraps_to(sum, first + words * x, width), wraps_to(words, number, width)
  claim wraps_to(sum, first + number * x, width)
}

proof fn value_of_ones(words: [u64]) {
  require every word in words { word == u64.max_value() }
  claim limbs_value(words) == radix(words.size) - 1

  if words.size > 0 { value_of_ones(words[1..]) }
}

proof fn lowest_word_is_kept(odd: [u64], low: [u64]) {
  require low.size > 0, limbs_value(odd) % 2 == 1
  require limbs_value(low) == limbs_value(odd) % pow256(8 * low.size)
  claim odd.size > 0 and odd[0] % 2 == 1 and low[0] == odd[0]

  big.limb_place_value(low.size)
  prove odd.size > 0 and limbs_value(odd) == odd[0] + (1 << 64) * limbs_value(odd[1..])
}

proof fn is_wide_enough(odd: Int, shift: Int, divisor_bits: Int, product_bits: Int, width: Int) {
  require odd > 0, shift >= 0, divisor_bits >= 1, product_bits >= 0
  require power(2, divisor_bits - 1) <= odd * power(2, shift)
  require 64 * width >= product_bits - divisor_bits + 3 + shift, width >= 0
  claim 4 * power(2, product_bits) <= radix(width) * odd

  big.limb_place_value(width)
  big.exponents_add(2, 64 * width, divisor_bits - 1)
  big.exponents_add(2, product_bits + 2, shift)
  big.power_of_two_is_monotonic(product_bits + 2 + shift, 64 * width + divisor_bits - 1)
  prove power(2, product_bits + 2) * power(2, shift) <= radix(width) * odd * power(2, shift)
}

proof fn product_fits(a: Integer, x: Integer, a_bits: Int, product_bits: Int) {
  require a_bits >= 0, a.magnitude.value() < power(2, a_bits)
  require a_bits + big.bit_size(x.magnitude.value()) <= product_bits
  claim (a.value() * x.value()).abs() < power(2, product_bits)

  x_bits = big.bit_size(x.magnitude.value())
  big.bit_size_upper_bound(x.magnitude.value())
  big.exponents_add(2, a_bits, x_bits)
}

// Words that wrap to a number that fits in them are that number.
proof fn signed_value_is_unique(words: [u64], number: Int) {
  require wraps_to(limbs_value(words), number, words.size), 2 * number.abs() < radix(words.size)
  claim signed_value(words) == number

  big.value_upper_bound(words)
}

// A multiple of the divisor, times the inverse of its odd part, is the quotient times its even
// part.
proof fn quotient_is_left(
  sum: [u64],
  inverted: Int,
  total: Int,
  divisor: Int,
  even: Int,
  limit: Int,
) {
  require divisor > 0, even > 0, divisor % even == 0, total % divisor == 0
  require total.abs() < 2 * limit, 4 * limit <= radix(sum.size) * (divisor / even)
  require wraps_to(inverted * (divisor / even), 1, sum.size)
  require wraps_to(limbs_value(sum), inverted * total, sum.size)
  claim signed_value(sum) == total / divisor * even and signed_value(sum) % even == 0

  (odd, left) = (divisor / even, total / divisor * even)
  signed_value_is_unique(sum, left)
}

proof fn top_bit_is_sign(words: [u64]) {
  require words.size > 0
  claim (words[words.size - 1] >> 63 == 1) == (2 * limbs_value(words) >= radix(words.size))
}

proof fn negation_is_size(words: [u64], negated: [u64]) {
  require negated.size == words.size, 2 * limbs_value(words) >= radix(words.size)
  require wraps_to(limbs_value(negated), -limbs_value(words), words.size)
  claim limbs_value(negated) == -signed_value(words)

  big.value_upper_bound(negated)
}

spec fn shifted_word(words: [u64], at: Int, offset: Int) -> u64 {
  require 0 <= offset < 64

  ((words.get(at) else 0) >> offset) | (((words.get(at + 1) else 0) <<% 1) <<% (63 - offset))
}

spec fn low_bits(words: [u64], offset: Int) -> Int {
  require 0 <= offset < 64

  (words.first() else 0) & ((u64(1) << offset) - 1)
}

proof fn shifted_by_offset(words: [u64], shifted: [u64], offset: Int) {
  require 0 <= offset < 64, shifted.size == words.size
  require every j in 0..words.size { shifted[j] == shifted_word(words, j, offset) }
  claim limbs_value(words) == (1 << offset) * limbs_value(shifted) + low_bits(words, offset)

  if words.size > 0 {
    shifted_by_offset(words[1..], shifted[1..], offset)
    joined_words(words[0], words.get(1) else 0, offset)
  }
}

proof fn joined_words(low: u64, high: u64, offset: Int) {
  require 0 <= offset < 64

  (joined, mask) = ((low >> offset) | ((high <<% 1) <<% (63 - offset)), (u64(1) << offset) - 1)
  claim (1 << offset) * joined + (low & mask) == low + (1 << 64) * (high & mask)
}

proof fn shifted_value(words: [u64], shifted: [u64], skipped: Int, offset: Int) {
  require 0 <= offset < 64, 0 <= skipped, shifted.size == words.size - skipped
  require every j in 0..shifted.size { shifted[j] == shifted_word(words[skipped..], j, offset) }
  claim limbs_value(shifted) == limbs_value(words) / power(2, 64 * skipped + offset)

  shifted_by_offset(words[skipped..], shifted, offset)
  big.power_of_two_is_shift(offset)
  big.division_is_unique(
    limbs_value(words[skipped..]),
    power(2, offset),
    limbs_value(shifted),
    low_bits(words[skipped..], offset),
  )

  big.value_of_concat(words[..skipped], words[skipped..])
  big.value_upper_bound(words[..skipped])
  big.division_is_unique(
    limbs_value(words),
    radix(skipped),
    limbs_value(words[skipped..]),
    limbs_value(words[..skipped]),
  )

  big.limb_place_value(skipped)
  big.exponents_add(2, 64 * skipped, offset)
  big.division_by_product(limbs_value(words), radix(skipped), power(2, offset))
}

proof fn other_slots_stay(before: [u64], after: [u64], at: Int, size: Int, width: Int) {
  require 0 <= at < size, width >= 0, before.size == size * width, after.size == before.size
  require after[..at * width] == before[..at * width]
  require after[(at + 1) * width..] == before[(at + 1) * width..]
  claim every i in 0..size { i == at or slot(after, i, width) == slot(before, i, width) }
}

proof fn dot_is_bounded(
  row: [Integer],
  rows: [List<Integer>],
  column: Int,
  left_bits: Int,
  right_bits: Int,
) {
  require left_bits >= 0, right_bits >= 0, fits_in(row, left_bits)
  require every xs in rows { fits_in(xs, right_bits) }
  claim dot(row, rows, column).abs() <= row.size * power(2, left_bits + right_bits)

  if row.last() is some(last) {
    dot_is_bounded(row[..row.size - 1], rows, column, left_bits, right_bits)
    big.bit_size_upper_bound(last.magnitude.value())
    if rows.get(row.size - 1)?.get(column) is some(entry) {
      product_fits(last, entry, left_bits, left_bits + right_bits)
    }
  }
}

proof fn dots_fit(
  row: [Integer],
  rows: [List<Integer>],
  left_bits: Int,
  right_bits: Int,
  size_bits: Int,
  width: Int,
) {
  require left_bits >= 0, right_bits >= 0, fits_in(row, left_bits)
  require every xs in rows { fits_in(xs, right_bits) }
  require 0 <= size_bits <= 64, row.size < 1 << size_bits
  require 64 * width > left_bits + right_bits + size_bits
  claim every j in 0..rows.size { 2 * dot(row, rows, j).abs() < radix(width) } by {
    bits = left_bits + right_bits
    dot_is_bounded(row, rows, j, left_bits, right_bits)
    big.power_of_two_is_shift(size_bits)
    big.exponents_add(2, size_bits, bits)
    big.power_of_two_is_monotonic(size_bits + bits + 1, 64 * width)
    big.limb_place_value(width)
  }
}
