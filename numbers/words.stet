// The multiword inner loops of the exact arithmetic. Numbers here are 64-bit words, lowest first,
// in two's complement, and sums wrap at a width that's chosen to hold the result.

part divider, product, proofs/words

import big { Integer, Nat, limbs_value, power }
import u128 { U128 }
import big/limbs

// Returns 2^(64 * width).
pub spec fn radix(width: Int) -> Int { big.place_value(2 * width) }

// Reads words in two's complement.
spec fn signed_value(words: [u64]) -> Int {
  value = limbs_value(words)
  if 2 * value < radix(words.size) { value } else { value - radix(words.size) }
}

// A number of any size, for a proof to pass along.
spec data Whole { value: Int }

// Says that two numbers are the same in their lowest `width` words.
spec fn wraps_to(x: Int, y: Int, width: Int) -> Bool {
  opaque
  big.is_congruent(x, y, radix(width))
}

spec fn fits_in(xs: [Integer], bits: Int) -> Bool {
  every x in xs { big.bit_size(x.magnitude.value()) <= bits }
}

pub fn bits(x: Integer) -> Size { x.magnitude.bit_length() }

// Returns the size of the largest of these numbers.
pub fn most_bits(xs: [Integer]) -> Size {
  claim fits_in(xs, result)

  var most: Size = 0
  for x in xs { most = max(most, bits(x)) }
  most
}

// Adds x times a number that's given along with its negation.
inline fn add_signed_product(
  edit sum: [u64],
  plus: [u64],
  minus: [u64],
  x: Integer,
  number: ProofOnly<Whole>,
) {
  require plus.size == sum.size, minus.size == sum.size
  proved require wraps_to(limbs_value(plus), number.value, plus.size)
  proved require wraps_to(limbs_value(minus), -number.value, plus.size)
  claim wraps_to(limbs_value(sum), limbs_value(old sum) + number.value * x.value(), sum.size)

  spec first = limbs_value(sum)
  xs = if x.negative { minus } else { plus }
  add_product(edit sum, xs, x.magnitude.limbs)
  proof wraps_in_product(
    limbs_value(sum),
    first,
    limbs_value(xs),
    if x.negative { -number.value } else { number.value },
    x.magnitude.value(),
    sum.size,
  )
}

// Adds xs * ys to `sum`. ys is a magnitude of any length.
fn add_product(edit sum: [u64], xs: [u64], ys: [u64]) {
  require xs.size == sum.size
  claim wraps_to(
    limbs_value(sum),
    limbs_value(old sum) + limbs_value(xs) * limbs_value(ys),
    sum.size,
  )

  count = min(ys.size, sum.size)
  spec (first, x, width) = (limbs_value(sum), limbs_value(xs), sum.size)
  for i in 0..count {
    // The words of ys from `count` on would only add multiples of the radix.
    invariant wraps_to(limbs_value(sum), first + x * limbs_value(ys[..i]), width)

    spec before = limbs_value(sum)
    add_row_at(edit sum, i, xs, ys[i])
    proof big.prefix_value_step(ys, i)
    proof wraps_in_turn(
      limbs_value(sum),
      before,
      first + x * limbs_value(ys[..i]),
      radix(i) * x * ys[i],
      width,
    )
  }

  proof big.value_of_concat(ys[..count], ys[count..])
}

// Adds xs * y to `sum`, starting at one of its words.
inline fn add_row_at(edit sum: [u64], at: Size, xs: [u64], y: u64) {
  require at < sum.size, xs.size == sum.size
  claim wraps_to(limbs_value(sum), limbs_value(old sum) + radix(at) * limbs_value(xs) * y, sum.size)
  claim sum[..at] == (old sum)[..at] and sum[at] == ((old sum)[at] + xs[0] * y) % (1 << 64)

  spec before = sum
  add_row(edit sum[at..], xs, y)
  proof added_at(before, sum, at, xs, y)
}

inline fn add_row(edit sum: [u64], xs: [u64], y: u64) {
  require xs.size >= sum.size
  claim wraps_to(limbs_value(sum), limbs_value(old sum) + limbs_value(xs[..sum.size]) * y, sum.size)
  claim sum.size == 0 or sum[0] == ((old sum)[0] + xs[0] * y) % (1 << 64)

  spec first = sum
  var carry: u64 = 0
  for j in 0..sum.size {
    invariant sum[j..] == first[j..]
    invariant limbs_value(sum[..j]) + radix(j) * carry
      == limbs_value(first[..j]) + limbs_value(xs[..j]) * y

    spec before = sum
    total =
      u128.mul_wide(xs[j], y).wrapping_add(U128 { low: sum[j] }).wrapping_add(U128 { low: carry })
    sum[j] = total.low
    proof carry_step(before, sum, first, 1, xs, y, j, carry, total.high)
    carry = total.high
  }
}

fn negate(edit words: [u64]) {
  claim wraps_to(limbs_value(words), -limbs_value(old words), words.size)

  spec first = words
  var carry: u64 = 1
  for i in 0..words.size {
    invariant limbs_value(words[..i]) + radix(i) * carry == radix(i) - limbs_value(first[..i])

    spec (before, carried) = (words, carry)
    words[i] = ~words[i] +% carry
    carry &= u64(words[i] == 0)
    proof {
      prove words[i] + (1 << 64) * carry == (1 << 64) - 1 - first[i] + carried
      big.prefix_value_step(words, i)
      big.limb_place_value(i)
    }
  }
}

// Returns words / 2^shift, which has to be a whole number.
fn into_integer(take words: List<u64>, shift: Size) -> Integer {
  claim if signed_value(words) % power(2, shift) == 0 {
    result.value() * power(2, shift) == signed_value(words)
  }

  spec first = words
  negative = words[words.size - 1] >> 63 == 1
  proof top_bit_is_sign(words)
  if negative {
    negate(edit words)
    proof negation_is_size(first, words)
  }

  shift_right(edit words, shift)
  Integer.from_sign_and_magnitude(negative, Nat { limbs: words })
}

// Leaves no zero words at the top.
inline fn shift_right(edit words: List<u64>, shift: Size) {
  claim limbs_value(words) == limbs_value(old words) / power(2, shift)

  spec first = words
  (skipped, offset) = (shift / 64, shift % 64)
  var size = words.size - skipped
  for i in 0..size {
    above = words.get(i + skipped + 1) else 0
    words[i] = (words[i + skipped] >> offset) | ((above <<% 1) <<% (63 - offset))
  }

  proof if size >= 0 { shifted_value(first, words[..size], skipped, offset) }
  spec value = limbs_value(first) / power(2, shift)
  while size > 0 and words[size - 1] == 0 {
    invariant size <= words.size and (size < 0 or limbs_value(words[..size]) == value)

    proof big.prefix_value_step(words, size - 1)
    size -= 1
  }

  words.truncate(size)
}
