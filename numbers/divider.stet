// Exact division, by a product with the divisor's inverse.

part of words

// Works out (a * x + b * y) / divisor where that leaves no remainder, which is the one step of
// every elimination here.
//
// Such a quotient is a product with the divisor's inverse modulo a power of two. So nothing is
// divided, the high halves of the products are never made, and a and b are multiplied by the
// inverse only once for many x and y.
pub type Divider {
  // Each product has to fit in this many bits.
  product_bits: Size,
  // The divisor is an odd number times 2^shift, and this is the odd number's inverse.
  inverse: List<u64>,
  shift: Size,
  pub readonly divisor: ProofOnly<Integer>,
}
  claim @divisor.value() > 0 and @divisor.value() % power(2, @shift) == 0
  claim wraps_to(limbs_value(@inverse) * (@divisor.value() / power(2, @shift)), 1, @inverse.size)
  // A sum of two products is below half of the radix, once it's divided by that odd number.
  claim 4 * power(2, @product_bits) <= radix(@inverse.size) * (@divisor.value() / power(2, @shift))

// A number times a Divider's inverse, and its negation.
pub type Multiplier {
  bits: Size,
  plus: List<u64>,
  minus: List<u64>,
  pub readonly number: ProofOnly<Integer>,
}
  claim @number.magnitude.value() < power(2, @bits)

// Says that a multiplier was made for this divider.
pub spec fn Divider.takes(self, a: Multiplier) -> Bool {
  (width, product) = (@inverse.size, limbs_value(@inverse) * a.number.value())
  a.plus.size == width
    and a.minus.size == width
    and wraps_to(limbs_value(a.plus), product, width)
    and wraps_to(limbs_value(a.minus), -product, width)
}

pub fn Divider.new(divisor: Integer, product_bits: Size) -> Divider {
  require not divisor.negative
  claim result.divisor == divisor

  // `big` makes no claim about its trailing zeros, so they're checked.
  shift = divisor.magnitude.trailing_zeros() else panic("the divisor isn't zero")
  odd = divisor.magnitude.shr(shift)
  if not odd.is_odd() or odd.shl(shift) != divisor.magnitude { panic("it ends in that many zeros") }

  // The sum has a bit more than a product, the quotient may round up to another, and one is a sign.
  quotient_bits = max(product_bits - bits(divisor), 0) + 3
  width = (quotient_bits + shift).ceil_div(64)
  proof is_wide_enough(odd.value(), shift, big.bit_size(divisor.value()), product_bits, width)
  Divider { product_bits, inverse: inverse(odd, width), shift, divisor: proof_only(divisor) }
}

pub fn Divider.multiplier(self, a: Integer) -> Multiplier {
  claim @takes(result) and result.number == a

  var plus = List.filled(@inverse.size, u64(0))
  proof big.value_of_zeros(plus)
  add_product(edit plus, @inverse, a.magnitude.limbs)
  var minus = copy plus
  negate(edit minus)
  proof wraps_negated(
    limbs_value(minus),
    limbs_value(plus),
    limbs_value(@inverse) * a.magnitude.value(),
    @inverse.size,
  )
  if a.negative { swap(edit plus, edit minus) }
  Multiplier { bits: bits(a), plus, minus, number: proof_only(a) }
}

// Returns (a * x + b * y) / divisor, which has to be a whole number.
pub fn Divider.combine(self, a: Multiplier, x: Integer, b: Multiplier, y: Integer) -> Integer {
  require a.bits + bits(x) <= @product_bits, b.bits + bits(y) <= @product_bits
  proved require @takes(a), @takes(b)
  spec total = a.number.value() * x.value() + b.number.value() * y.value()
  claim if total % @divisor.value() == 0 { result.value() * @divisor.value() == total }

  spec inverted = limbs_value(@inverse)
  var sum = List.filled(@inverse.size, u64(0))
  proof big.value_of_zeros(sum)
  add_signed_product(
    edit sum,
    a.plus,
    a.minus,
    x,
    proof_only(Whole { value: inverted * a.number.value() }),
  )
  add_signed_product(
    edit sum,
    b.plus,
    b.minus,
    y,
    proof_only(Whole { value: inverted * b.number.value() }),
  )
  proof {
    product_fits(a.number, x, a.bits, @product_bits)
    product_fits(b.number, y, b.bits, @product_bits)
    if total % @divisor.value() == 0 {
      quotient_is_left(
        sum,
        inverted,
        total,
        @divisor.value(),
        power(2, @shift),
        power(2, @product_bits),
      )
    }
  }

  into_integer(sum, @shift)
}

// Returns the inverse of an odd number modulo 2^(64 * width).
fn inverse(odd: Nat, width: Size) -> List<u64> {
  proved require odd.value() % 2 == 1
  claim result.size == width and wraps_to(limbs_value(result) * odd.value(), 1, width)

  clearer = limbs.montgomery_inverse(odd.limbs[0])
  padded = odd.low_limbs(width)

  // This holds odd * words - 1, and each word is chosen to clear the lowest word that's left of it.
  var excess = List.filled(width, u64.max_value()), words = List<u64>()
  proof {
    value_of_ones(excess)
    if width > 0 { lowest_word_is_kept(odd.limbs, padded) }
  }

  for i in 0..width {
    invariant words.size == i and excess.size == width

    // Once all of it is cleared, odd * words is 1.
    invariant excess[..i].all(word => word == 0)
      and wraps_to(limbs_value(excess), limbs_value(words) * limbs_value(padded) - 1, width)

    word = excess[i] *% clearer
    spec before = excess
    add_row_at(edit excess, i, padded, word)
    proof {
      big.factor_clears_low_limb(before[i], padded[0], clearer)
      big.value_after_push(words, word)
      wraps_in_turn(
        limbs_value(excess),
        limbs_value(before),
        limbs_value(words) * limbs_value(padded) - 1,
        radix(i) * limbs_value(padded) * word,
        width,
      )
    }

    words.push(word)
  }

  proof {
    big.value_of_zeros(excess)
    big.limb_place_value(width)
  }

  words
}
