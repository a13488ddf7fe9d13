// The multiword inner loops of the exact arithmetic. Numbers here are 64-bit words, lowest first,
// in two's complement, and sums wrap at a width that's chosen to hold the result.

part proofs/words

import big { Integer, Nat, limbs_value }
import u128 { U128 }

// Returns 2^(64 * width).
pub spec fn radix(width: Int) -> Int { big.place_value(2 * width) }

// Says that two numbers are the same in their lowest `width` words.
spec fn wraps_to(x: Int, y: Int, width: Int) -> Bool {
  opaque
  big.is_congruent(x, y, radix(width))
}

// Works out (a * x + b * y) / divisor where that leaves no remainder, which is the one step of
// every elimination here.
//
// Such a quotient is a product with the divisor's inverse modulo a power of two. So nothing is
// divided, the high halves of the products are never made, and a and b are multiplied by the
// inverse only once for many x and y.
pub type Divider {
  // Each product has to fit in this many bits.
  product_bits: Size,
  // The divisor is an odd number times 2^shift, and this is the odd number's inverse.
  inverse: List<u64>,
  shift: Size,
}

// A number times a Divider's inverse, and its negation.
pub type Multiplier { bits: Size, plus: List<u64>, minus: List<u64> }

pub fn Divider.new(divisor: Integer, product_bits: Size) -> Divider {
  require not divisor.negative

  shift = divisor.magnitude.trailing_zeros() else panic("the divisor isn't zero")

  // The sum has a bit more than a product, the quotient may round up to another, and one is a sign.
  quotient_bits = max(product_bits - bits(divisor), 0) + 3
  width = (quotient_bits + shift).ceil_div(64)
  Divider { product_bits, inverse: inverse(divisor.magnitude.shr(shift).limbs, width), shift }
}

pub fn Divider.multiplier(self, a: Integer) -> Multiplier {
  var plus = List.filled(@inverse.size, u64(0))
  add_product(edit plus, @inverse, a.magnitude.limbs)
  var minus = copy plus
  if a.negative { negate(edit plus) } else { negate(edit minus) }
  Multiplier { bits: bits(a), plus, minus }
}

// Returns (a * x + b * y) / divisor, which has to be a whole number.
pub fn Divider.combine(self, a: Multiplier, x: Integer, b: Multiplier, y: Integer) -> Integer {
  require a.bits + bits(x) <= @product_bits, b.bits + bits(y) <= @product_bits

  var sum = List.filled(@inverse.size, u64(0))
  add_product(edit sum, if x.negative { a.minus } else { a.plus }, x.magnitude.limbs)
  add_product(edit sum, if y.negative { b.minus } else { b.plus }, y.magnitude.limbs)
  into_integer(sum, @shift)
}

// Multiplies two matrices, where `right` is square. Each row of the result is summed in one buffer.
pub fn product(left: [List<Integer>], right: [List<Integer>]) -> List<List<Integer>> {
  size = right.size
  width = (most_row_bits(left) + most_row_bits(right) + size.bit_width() + 1).ceil_div(64)
  plus = right.map(row => pack(row, width, is_negated: false))
  minus = right.map(row => pack(row, width, is_negated: true))

  left.map(row => {
    var sums = List.filled(size * width, u64(0))
    for k, x in row {
      packed = if x.negative { minus[k][..] } else { plus[k][..] }
      for i, word in x.magnitude.limbs {
        for at in 0..sums.size by width {
          add_row(edit sums[at + i..at + width], packed[at..], word)
        }
      }
    }

    List.filled_by(size, j => into_integer(copy sums[j * width..(j + 1) * width], 0))
  })
}

// Lays numbers side by side, each in `width` words.
fn pack(xs: [Integer], width: Size, is_negated: Bool) -> List<u64> {
  var packed = List.filled(xs.size * width, u64(0))
  for j, x in xs {
    edit slot = packed[j * width..(j + 1) * width]
    slot[..x.magnitude.limbs.size].copy_from(x.magnitude.limbs)
    if x.negative != is_negated { negate(edit slot) }
  }

  packed
}

fn most_row_bits(rows: [List<Integer>]) -> Size {
  var most: Size = 0
  for row in rows { most = max(most, most_bits(row)) }
  most
}

pub fn bits(x: Integer) -> Size { x.magnitude.bit_length() }

// Returns the size of the largest of these numbers.
pub fn most_bits(xs: [Integer]) -> Size {
  var most: Size = 0
  for x in xs { most = max(most, bits(x)) }
  most
}

// Returns the inverse of an odd number modulo 2^(64 * width).
fn inverse(odd: [u64], width: Size) -> List<u64> {
  // An odd number is its own inverse modulo 8, and each of Newton's steps doubles the good bits.
  var low_inverse = odd[0]
  for _ in 0..5 { low_inverse = low_inverse *% (2 -% odd[0] *% low_inverse) }

  // This holds odd * words - 1, and each word is chosen to clear the lowest word that's left of it.
  var excess = List.filled(width, u64.max_value()), words = List<u64>()
  padded = Nat.from_limbs(odd).low_limbs(width)
  for i in 0..width {
    words.push(0 -% excess[i] *% low_inverse)
    add_row(edit excess[i..], padded, words[i])
  }

  words
}

// Adds xs * ys to `sum`. ys is a magnitude of any length.
fn add_product(edit sum: [u64], xs: [u64], ys: [u64]) {
  require xs.size == sum.size
  claim wraps_to(
    limbs_value(sum),
    limbs_value(old sum) + limbs_value(xs) * limbs_value(ys),
    sum.size,
  )

  count = min(ys.size, sum.size)
  spec (first, x, width) = (limbs_value(sum), limbs_value(xs), sum.size)
  proof wraps_by(first, first, 0, width)
  for i in 0..count {
    invariant wraps_to(limbs_value(sum), first + x * limbs_value(ys[..i]), width)

    spec before = limbs_value(sum)
    add_row_at(edit sum, i, xs, ys[i])
    proof big.prefix_value_step(ys, i)
    proof wraps_in_turn(
      limbs_value(sum),
      before,
      first + x * limbs_value(ys[..i]),
      radix(i) * x * ys[i],
      width,
    )
  }

  proof {
    big.value_of_concat(ys[..count], ys[count..])
    prove ys[..count] + ys[count..] == ys
    times = laps(limbs_value(sum), first + x * limbs_value(ys[..count]), width)
    wraps_by(
      limbs_value(sum),
      first + x * limbs_value(ys),
      times - x * limbs_value(ys[count..]),
      width,
    )
  }
}

// Adds xs * y to `sum`, starting at one of its words.
inline fn add_row_at(edit sum: [u64], at: Size, xs: [u64], y: u64) {
  require at < sum.size, xs.size == sum.size
  claim wraps_to(limbs_value(sum), limbs_value(old sum) + radix(at) * limbs_value(xs) * y, sum.size)

  spec before = sum
  add_row(edit sum[at..], xs, y)
  proof added_at(before, sum, at, xs, y)
}

inline fn add_row(edit sum: [u64], xs: [u64], y: u64) {
  require xs.size >= sum.size
  claim wraps_to(limbs_value(sum), limbs_value(old sum) + limbs_value(xs[..sum.size]) * y, sum.size)

  spec first = sum
  var carry: u64 = 0
  for j in 0..sum.size {
    invariant sum[j..] == first[j..]
    invariant limbs_value(sum[..j]) + radix(j) * carry
      == limbs_value(first[..j]) + limbs_value(xs[..j]) * y

    spec before = sum
    total =
      u128.mul_wide(xs[j], y).wrapping_add(U128 { low: sum[j] }).wrapping_add(U128 { low: carry })
    sum[j] = total.low
    proof add_row_step(before, sum, first, xs, j, y, carry, total.high)
    carry = total.high
  }

  proof wraps_by(
    limbs_value(sum),
    limbs_value(first) + limbs_value(xs[..sum.size]) * y,
    -Int(carry),
    sum.size,
  )
}

fn negate(edit words: [u64]) {
  claim wraps_to(limbs_value(words), -limbs_value(old words), words.size)

  spec first = words
  var carry: u64 = 1
  for i in 0..words.size {
    invariant carry <= 1 and words[i..] == first[i..]
    invariant limbs_value(words[..i]) + radix(i) * carry == radix(i) - limbs_value(first[..i])

    spec (before, carried) = (words, carry)
    words[i] = ~words[i] +% carry
    carry &= u64(words[i] == 0)
    proof {
      prove words[i] + (1 << 64) * carry == (1 << 64) - 1 - first[i] + carried
      prove words[..i] == before[..i]
      big.prefix_value_step(words, i)
      big.prefix_value_step(first, i)
      big.limb_place_value(i)
      big.limb_and_carry_value(i, words[i], carry, (1 << 64) - 1 - first[i] + carried)
    }
  }

  proof wraps_by(
    limbs_value(words),
    -limbs_value(first),
    if carry == 0 { 1 } else { 0 },
    words.size,
  )
}

// Returns words / 2^shift, which has to be a whole number.
fn into_integer(take words: List<u64>, shift: Size) -> Integer {
  negative = words[words.size - 1] >> 63 == 1
  if negative { negate(edit words) }

  (skipped, offset) = (shift / 64, shift % 64)
  var size = words.size - skipped
  for i in 0..size {
    above = words.get(i + skipped + 1) else 0
    words[i] = (words[i + skipped] >> offset) | ((above <<% 1) <<% (63 - offset))
  }

  while size > 0 and words[size - 1] == 0 { size -= 1 }
  words.truncate(size)
  Integer.from_sign_and_magnitude(negative, Nat { limbs: words })
}
