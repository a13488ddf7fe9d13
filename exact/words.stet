// The multiword inner loops of the exact arithmetic. Numbers here are 64-bit words, lowest first,
// in two's complement, and sums wrap at a width that's chosen to hold the result.

part proofs/words

import big { Integer, Nat, limbs_value, power }
import u128 { U128 }
import big/limbs

// Returns 2^(64 * width).
pub spec fn radix(width: Int) -> Int { big.place_value(2 * width) }

// Reads words in two's complement.
spec fn signed_value(words: [u64]) -> Int {
  value = limbs_value(words)
  if 2 * value < radix(words.size) { value } else { value - radix(words.size) }
}

// A number of any size, for a proof to pass along.
spec data Whole { value: Int }

// Says that two numbers are the same in their lowest `width` words.
spec fn wraps_to(x: Int, y: Int, width: Int) -> Bool {
  opaque
  big.is_congruent(x, y, radix(width))
}

// Works out (a * x + b * y) / divisor where that leaves no remainder, which is the one step of
// every elimination here.
//
// Such a quotient is a product with the divisor's inverse modulo a power of two. So nothing is
// divided, the high halves of the products are never made, and a and b are multiplied by the
// inverse only once for many x and y.
pub type Divider {
  // Each product has to fit in this many bits.
  product_bits: Size,
  // The divisor is an odd number times 2^shift, and this is the odd number's inverse.
  inverse: List<u64>,
  shift: Size,
  pub readonly divisor: ProofOnly<Integer>,
}
  claim @divisor.value() > 0 and @divisor.value() % power(2, @shift) == 0
  claim wraps_to(limbs_value(@inverse) * (@divisor.value() / power(2, @shift)), 1, @inverse.size)
  // A sum of two products is below half of the radix, once it's divided by that odd number.
  claim 4 * power(2, @product_bits) <= radix(@inverse.size) * (@divisor.value() / power(2, @shift))

// A number times a Divider's inverse, and its negation.
pub type Multiplier {
  bits: Size,
  plus: List<u64>,
  minus: List<u64>,
  pub readonly number: ProofOnly<Integer>,
}
  claim @number.magnitude.value() < power(2, @bits)

// Says that a multiplier was made for this divider.
pub spec fn Divider.takes(self, a: Multiplier) -> Bool {
  (width, product) = (@inverse.size, limbs_value(@inverse) * a.number.value())
  a.plus.size == width
    and a.minus.size == width
    and wraps_to(limbs_value(a.plus), product, width)
    and wraps_to(limbs_value(a.minus), -product, width)
}

pub fn Divider.new(divisor: Integer, product_bits: Size) -> Divider {
  require not divisor.negative
  claim result.divisor == divisor

  // `big` makes no claim about its trailing zeros, so they're checked.
  shift = divisor.magnitude.trailing_zeros() else panic("the divisor isn't zero")
  odd = divisor.magnitude.shr(shift)
  if not odd.is_odd() or odd.shl(shift) != divisor.magnitude { panic("it ends in that many zeros") }

  // The sum has a bit more than a product, the quotient may round up to another, and one is a sign.
  quotient_bits = max(product_bits - bits(divisor), 0) + 3
  width = (quotient_bits + shift).ceil_div(64)
  proof is_wide_enough(odd.value(), shift, big.bit_size(divisor.value()), product_bits, width)
  Divider { product_bits, inverse: inverse(odd, width), shift, divisor: proof_only(divisor) }
}

pub fn Divider.multiplier(self, a: Integer) -> Multiplier {
  claim @takes(result) and result.number == a

  var plus = List.filled(@inverse.size, u64(0))
  proof big.value_of_zeros(plus)
  add_product(edit plus, @inverse, a.magnitude.limbs)
  var minus = copy plus
  negate(edit minus)
  proof wraps_negated(
    limbs_value(minus),
    limbs_value(plus),
    limbs_value(@inverse) * a.magnitude.value(),
    @inverse.size,
  )
  if a.negative { swap(edit plus, edit minus) }
  Multiplier { bits: bits(a), plus, minus, number: proof_only(a) }
}

// Returns (a * x + b * y) / divisor, which has to be a whole number.
pub fn Divider.combine(self, a: Multiplier, x: Integer, b: Multiplier, y: Integer) -> Integer {
  require a.bits + bits(x) <= @product_bits, b.bits + bits(y) <= @product_bits
  proved require @takes(a), @takes(b)
  spec total = a.number.value() * x.value() + b.number.value() * y.value()
  claim if total % @divisor.value() == 0 { result.value() * @divisor.value() == total }

  spec inverted = limbs_value(@inverse)
  var sum = List.filled(@inverse.size, u64(0))
  proof big.value_of_zeros(sum)
  add_signed_product(
    edit sum,
    a.plus,
    a.minus,
    x,
    proof_only(Whole { value: inverted * a.number.value() }),
  )
  add_signed_product(
    edit sum,
    b.plus,
    b.minus,
    y,
    proof_only(Whole { value: inverted * b.number.value() }),
  )
  proof {
    product_fits(a.number, x, a.bits, @product_bits)
    product_fits(b.number, y, b.bits, @product_bits)
    if total % @divisor.value() == 0 {
      quotient_is_left(
        sum,
        inverted,
        total,
        @divisor.value(),
        power(2, @shift),
        power(2, @product_bits),
      )
    }
  }

  into_integer(sum, @shift)
}

// Returns the sum of row[k] * rows[k][column].
pub spec fn dot(row: [Integer], rows: [List<Integer>], column: Int) -> Int {
  last = row.last() else return 0
  entry = rows.get(row.size - 1)?.get(column)?.value() else 0
  dot(row[..row.size - 1], rows, column) + last.value() * entry
}

// Multiplies two matrices, where `right` is square. Each row of the result is summed in one buffer.
pub fn product(left: [List<Integer>], right: [List<Integer>]) -> List<List<Integer>> {
  require left.all(row => row.size == right.size), right.all(row => row.size == right.size)
  claim result.size == left.size
  claim every i, row in result {
    row.size == right.size and every j, entry in row { entry.value() == dot(left[i], right, j) }
  }

  size = right.size
  (left_bits, right_bits) = (most_row_bits(left), most_row_bits(right))
  width = (left_bits + right_bits + size.bit_width() + 1).ceil_div(64)
  prove every row in left {
    every j in 0..size { 2 * dot(row, right, j).abs() < radix(width) }
  } by {
    dots_fit(row, right, left_bits, right_bits, size.bit_width(), width)
  }

  plus = right.map(row => pack(row, width, is_negated: false))
  minus = right.map(row => pack(row, width, is_negated: true))
  left.map(row => row_product(row, plus, minus, width, right))
}

fn row_product(
  row: [Integer],
  plus: [List<u64>],
  minus: [List<u64>],
  width: Size,
  right: [List<Integer>],
) -> List<Integer> {
  proved require right.size == row.size and plus.size == row.size and minus.size == row.size
  proved require every k, xs in right {
    xs.size == row.size
      and is_packed(plus[k], xs, width, false)
      and is_packed(minus[k], xs, width, true)
  }

  proved require every j in 0..row.size { 2 * dot(row, right, j).abs() < radix(width) }
  claim result.size == row.size and every j, entry in result { entry.value() == dot(row, right, j) }

  size = row.size
  var sums = List.filled(size * width, u64(0))
  prove every j in 0..size { wraps_to(limbs_value(slot(sums, j, width)), 0, width) } by {
    big.value_of_zeros(slot(sums, j, width))
  }

  for k, x in row {
    // Each sum is right so far, but for what has wrapped.
    invariant every j in 0..size {
      wraps_to(limbs_value(slot(sums, j, width)), dot(row[..k], right, j), width)
    }

    if x.is_zero() { continue }

    spec before = sums
    add_packed(edit sums, plus[k], minus[k], size, width, x, proof_only(right[k]))
    prove every j in 0..size {
      wraps_to(limbs_value(slot(sums, j, width)), dot(row[..k + 1], right, j), width)
    } by {
      wraps_in_turn(
        limbs_value(slot(sums, j, width)),
        limbs_value(slot(before, j, width)),
        dot(row[..k], right, j),
        right[k][j].value() * x.value(),
        width,
      )
    }
  }

  prove every j in 0..size { signed_value(slot(sums, j, width)) == dot(row, right, j) } by {
    signed_value_is_unique(slot(sums, j, width), dot(row, right, j))
  }

  List.filled_by(size, j => into_integer(copy sums[j * width..(j + 1) * width], 0))
}

// Adds x times each of the numbers in a packed row to its own sum.
inline fn add_packed(
  edit sums: [u64],
  plus: [u64],
  minus: [u64],
  size: Size,
  width: Size,
  x: Integer,
  xs: ProofOnly<List<Integer>>,
) {
  proved require xs.size == size and sums.size == size * width
  proved require is_packed(plus, xs, width, false) and is_packed(minus, xs, width, true)
  claim every j in 0..size {
    wraps_to(
      limbs_value(slot(sums, j, width)),
      limbs_value(slot(old sums, j, width)) + xs[j].value() * x.value(),
      width,
    )
  }

  spec first = sums
  for j in 0..size {
    invariant every i in j..size { slot(sums, i, width) == slot(first, i, width) }
    invariant every i in 0..j {
      wraps_to(
        limbs_value(slot(sums, i, width)),
        limbs_value(slot(first, i, width)) + xs[i].value() * x.value(),
        width,
      )
    }

    (from, to) = (j * width, (j + 1) * width)
    spec before = sums
    add_signed_product(
      edit sums[from..to],
      plus[from..to],
      minus[from..to],
      x,
      proof_only(Whole { value: xs[j].value() }),
    )
    proof other_slots_stay(before, sums, j, size, width)
  }
}

// Returns the words of one of the numbers that are side by side.
spec fn slot(packed: [u64], at: Int, width: Int) -> [u64] {
  if 0 <= at * width <= (at + 1) * width <= packed.size {
    packed[at * width..(at + 1) * width]
  } else {
    []
  }
}

spec fn is_packed(packed: [u64], xs: [Integer], width: Int, is_negated: Bool) -> Bool {
  packed.size == xs.size * width and every j, x in xs {
    wraps_to(
      limbs_value(slot(packed, j, width)),
      if is_negated { -x.value() } else { x.value() },
      width,
    )
  }
}

// Lays numbers side by side, each in `width` words.
fn pack(xs: [Integer], width: Size, is_negated: Bool) -> List<u64> {
  claim is_packed(result, xs, width, is_negated)

  var packed = List.filled(xs.size * width, u64(0))
  for j, x in xs {
    invariant every at in j * width..packed.size { packed[at] == 0 }
    invariant every i in 0..j {
      wraps_to(
        limbs_value(slot(packed, i, width)),
        if is_negated { -xs[i].value() } else { xs[i].value() },
        width,
      )
    }

    write(edit packed[j * width..(j + 1) * width], x, is_negated)
  }

  packed
}

inline fn write(edit words: [u64], x: Integer, is_negated: Bool) {
  proved require every word in words { word == 0 }
  claim wraps_to(limbs_value(words), if is_negated { -x.value() } else { x.value() }, words.size)

  size = x.magnitude.limbs.size
  words[..size].copy_from(x.magnitude.limbs)
  proof {
    big.value_of_zeros(words[size..])
    big.value_of_concat(words[..size], words[size..])
  }

  if x.negative != is_negated { negate(edit words) }
}

spec fn fits_in(xs: [Integer], bits: Int) -> Bool {
  every x in xs { big.bit_size(x.magnitude.value()) <= bits }
}

fn most_row_bits(rows: [List<Integer>]) -> Size {
  claim every row in rows { fits_in(row, result) }

  var most: Size = 0
  for row in rows { most = max(most, most_bits(row)) }
  most
}

pub fn bits(x: Integer) -> Size { x.magnitude.bit_length() }

// Returns the size of the largest of these numbers.
pub fn most_bits(xs: [Integer]) -> Size {
  claim fits_in(xs, result)

  var most: Size = 0
  for x in xs { most = max(most, bits(x)) }
  most
}

// Returns the inverse of an odd number modulo 2^(64 * width).
fn inverse(odd: Nat, width: Size) -> List<u64> {
  proved require odd.value() % 2 == 1
  claim result.size == width and wraps_to(limbs_value(result) * odd.value(), 1, width)

  clearer = limbs.montgomery_inverse(odd.limbs[0])
  padded = odd.low_limbs(width)

  // This holds odd * words - 1, and each word is chosen to clear the lowest word that's left of it.
  var excess = List.filled(width, u64.max_value()), words = List<u64>()
  proof {
    value_of_ones(excess)
    if width > 0 { lowest_word_is_kept(odd.limbs, padded) }
  }

  for i in 0..width {
    invariant words.size == i and excess.size == width

    // Once all of it is cleared, odd * words is 1.
    invariant excess[..i].all(word => word == 0)
      and wraps_to(limbs_value(excess), limbs_value(words) * limbs_value(padded) - 1, width)

    word = excess[i] *% clearer
    spec before = excess
    add_row_at(edit excess, i, padded, word)
    proof {
      big.factor_clears_low_limb(before[i], padded[0], clearer)
      big.value_after_push(words, word)
      wraps_in_turn(
        limbs_value(excess),
        limbs_value(before),
        limbs_value(words) * limbs_value(padded) - 1,
        radix(i) * limbs_value(padded) * word,
        width,
      )
    }

    words.push(word)
  }

  proof {
    big.value_of_zeros(excess)
    big.limb_place_value(width)
  }

  words
}

// Adds x times a number that's given along with its negation.
inline fn add_signed_product(
  edit sum: [u64],
  plus: [u64],
  minus: [u64],
  x: Integer,
  number: ProofOnly<Whole>,
) {
  require plus.size == sum.size, minus.size == sum.size
  proved require wraps_to(limbs_value(plus), number.value, plus.size)
  proved require wraps_to(limbs_value(minus), -number.value, plus.size)
  claim wraps_to(limbs_value(sum), limbs_value(old sum) + number.value * x.value(), sum.size)

  spec first = limbs_value(sum)
  xs = if x.negative { minus } else { plus }
  add_product(edit sum, xs, x.magnitude.limbs)
  proof wraps_in_product(
    limbs_value(sum),
    first,
    limbs_value(xs),
    if x.negative { -number.value } else { number.value },
    x.magnitude.value(),
    sum.size,
  )
}

// Adds xs * ys to `sum`. ys is a magnitude of any length.
fn add_product(edit sum: [u64], xs: [u64], ys: [u64]) {
  require xs.size == sum.size
  claim wraps_to(
    limbs_value(sum),
    limbs_value(old sum) + limbs_value(xs) * limbs_value(ys),
    sum.size,
  )

  count = min(ys.size, sum.size)
  spec (first, x, width) = (limbs_value(sum), limbs_value(xs), sum.size)
  for i in 0..count {
    // The words of ys from `count` on would only add multiples of the radix.
    invariant wraps_to(limbs_value(sum), first + x * limbs_value(ys[..i]), width)

    spec before = limbs_value(sum)
    add_row_at(edit sum, i, xs, ys[i])
    proof big.prefix_value_step(ys, i)
    proof wraps_in_turn(
      limbs_value(sum),
      before,
      first + x * limbs_value(ys[..i]),
      radix(i) * x * ys[i],
      width,
    )
  }

  proof big.value_of_concat(ys[..count], ys[count..])
}

// Adds xs * y to `sum`, starting at one of its words.
inline fn add_row_at(edit sum: [u64], at: Size, xs: [u64], y: u64) {
  require at < sum.size, xs.size == sum.size
  claim wraps_to(limbs_value(sum), limbs_value(old sum) + radix(at) * limbs_value(xs) * y, sum.size)
  claim sum[..at] == (old sum)[..at] and sum[at] == ((old sum)[at] + xs[0] * y) % (1 << 64)

  spec before = sum
  add_row(edit sum[at..], xs, y)
  proof added_at(before, sum, at, xs, y)
}

inline fn add_row(edit sum: [u64], xs: [u64], y: u64) {
  require xs.size >= sum.size
  claim wraps_to(limbs_value(sum), limbs_value(old sum) + limbs_value(xs[..sum.size]) * y, sum.size)
  claim sum.size == 0 or sum[0] == ((old sum)[0] + xs[0] * y) % (1 << 64)

  spec first = sum
  var carry: u64 = 0
  for j in 0..sum.size {
    invariant if j == 0 { carry == 0 } else { sum[0] == (first[0] + xs[0] * y) % (1 << 64) }
    invariant sum[j..] == first[j..]
    invariant limbs_value(sum[..j]) + radix(j) * carry
      == limbs_value(first[..j]) + limbs_value(xs[..j]) * y

    spec before = sum
    total =
      u128.mul_wide(xs[j], y).wrapping_add(U128 { low: sum[j] }).wrapping_add(U128 { low: carry })
    sum[j] = total.low
    proof carry_step(before, sum, first, 1, xs, y, j, carry, total.high)
    carry = total.high
  }
}

fn negate(edit words: [u64]) {
  claim wraps_to(limbs_value(words), -limbs_value(old words), words.size)

  spec first = words
  var carry: u64 = 1
  for i in 0..words.size {
    invariant carry <= 1 and words[i..] == first[i..]
    invariant limbs_value(words[..i]) + radix(i) * carry == radix(i) - limbs_value(first[..i])

    spec (before, carried) = (words, carry)
    words[i] = ~words[i] +% carry
    carry &= u64(words[i] == 0)
    proof {
      prove words[i] + (1 << 64) * carry == (1 << 64) - 1 - first[i] + carried
      big.prefix_value_step(words, i)
      big.limb_place_value(i)
    }
  }
}

// Returns words / 2^shift, which has to be a whole number.
fn into_integer(take words: List<u64>, shift: Size) -> Integer {
  claim if signed_value(words) % power(2, shift) == 0 {
    result.value() * power(2, shift) == signed_value(words)
  }

  spec first = words
  negative = words[words.size - 1] >> 63 == 1
  proof top_bit_is_sign(words)
  if negative {
    negate(edit words)
    proof negation_is_size(first, words)
  }

  shift_right(edit words, shift)
  Integer.from_sign_and_magnitude(negative, Nat { limbs: words })
}

// Leaves no zero words at the top.
inline fn shift_right(edit words: List<u64>, shift: Size) {
  claim limbs_value(words) == limbs_value(old words) / power(2, shift)

  spec first = words
  (skipped, offset) = (shift / 64, shift % 64)
  var size = words.size - skipped
  for i in 0..size {
    above = words.get(i + skipped + 1) else 0
    words[i] = (words[i + skipped] >> offset) | ((above <<% 1) <<% (63 - offset))
  }

  proof if size >= 0 { shifted_value(first, words[..size], skipped, offset) }
  spec value = limbs_value(first) / power(2, shift)
  while size > 0 and words[size - 1] == 0 {
    invariant size <= words.size and (size < 0 or limbs_value(words[..size]) == value)

    proof big.prefix_value_step(words, size - 1)
    size -= 1
  }

  words.truncate(size)
}
