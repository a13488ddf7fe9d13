// Puts whole numbers back together from their residues, by the Chinese remainder theorem.
//
// If M is the product of all the primes, x is the sum of share[p] * M / p, less a multiple of M,
// where share[p] is x / (M / p) modulo p.

import big { Integer, Nat, limbs_value }
import u128 { U128 }
import ../numbers/words { carry_step, radix }
import ./primes { Group, Lanes }

// Modulo one group's primes, each of several numbers is its numerator over the one denominator,
// which isn't 0 modulo any of them.
pub data Residues { group: Group, numerators: List<Lanes>, denominator: Lanes }

// Says that any number of this many bits is below half of the product of this many groups.
pub spec fn have_room(groups: Int, bits: Int) -> Bool { bits < groups * primes.group_bits }

// Returns the numbers over 2^zeros. Each has to be whole, and from 0 to half of the product of the
// primes.
pub fn combine(parts: [Residues], zeros: Size) -> List<Nat> {
  var Sums { sums, whole, excesses } = add_shares(parts, zeros)
  List.filled_by(sums.size, i => {
    subtract_multiple(edit sums[i], whole, excesses[i])
    Nat.from_limbs(sums[i])
  })
}

// Returns numbers of either sign. Each has to be within an eighth of the product of the primes.
pub fn combine_signed(parts: [Residues]) -> List<Integer> {
  claim parts.size > 0 and result.size == parts[0].numerators.size

  Sums { sums, whole, excesses } = add_shares(parts, 0)
  product = Nat.from_limbs(whole).to_integer()
  List.filled_by(sums.size, i => {
    Nat.from_limbs(sums[i]).to_integer().sub(product.mul_int(Int(excesses[i])))
  })
}

// Each number is its sum, less its excess times `whole`, which is the product of the primes.
data Sums { sums: List<List<u64>>, whole: List<u64>, excesses: List<u64> }

fn add_shares(parts: [Residues], zeros: Size) -> Sums {
  require parts.size > 0
  claim result.sums.size == parts[0].numerators.size

  groups = parts.map(part => part.group)
  var weights = parts.map(part => part.denominator)
  multiply_by_other_primes(groups, edit weights)
  shift_left(groups, edit weights, zeros)
  primes.invert(groups, edit weights)

  // The primes go two at a time, so that each pass over a long number does more.
  var moduli = List<u64>()
  for group in groups {
    for k in 0..4 { moduli.push(word(group.primes[k] * group.primes[k + 4])) }
  }

  count = parts[0].numerators.size
  var shares = List.filled(count * moduli.size, u64(0)), excesses = List<u64>()
  for i in 0..count {
    excesses.push(find_shares(parts, i, weights, edit shares.chunk(i, moduli.size)))
  }

  // After each modulus, `whole` is the product of those so far, and the sums are of their shares.
  width = 3 * groups.size + 1
  var whole = List.filled(width, u64(0)), sums = List.filled(count, whole)
  whole[0] = 1
  for at, modulus in moduli {
    size = (3 * at + 3) / 4 + 1
    for i, edit sum in sums {
      scale_and_add(edit sum[..size], modulus, whole[..size], shares[i * moduli.size + at])
    }

    scale(edit whole[..size], modulus)
  }

  Sums { sums, whole, excesses }
}

// Multiplies each lane by all of the primes but its own.
simd fn multiply_by_other_primes(groups: [Group], edit weights: [Lanes]) {
  require weights.size == groups.size

  for others in groups {
    for pair in 0..4 {
      (first, second) = (others.primes[pair], others.primes[pair + 4])
      for i, group in groups {
        var factor = [0.0; 8]
        for k in 0..8 {
          // The primes are close together, so their differences are small.
          (a, b) = (first - group.primes[k], second - group.primes[k])
          factor[k] = (if a == 0.0 { 1.0 } else { a }) * (if b == 0.0 { 1.0 } else { b })
        }

        weights[i] = group.times(weights[i], group.reduce(factor))
      }
    }
  }
}

simd fn shift_left(groups: [Group], edit weights: [Lanes], bits: Size) {
  require weights.size == groups.size

  // A residue can take 29 bits more, and still be exact.
  for done in 0..bits by 29 {
    factor = [F64(1 << min(bits - done, 29)); 8]
    for i, group in groups { weights[i] = group.times(weights[i], factor) }
  }
}

// Works out one number's share for each pair of primes, and returns how many times the product of
// all the primes has to be taken from their sum.
simd fn find_shares(parts: [Residues], which: Size, weights: [Lanes], edit shares: [u64]) -> u64 {
  claim every i, share in shares { share <= 1 << 53 or share == (old shares)[i] }

  var fractions = [0.0; 8]
  for i, part in parts {
    group = part.group
    var share = group.times(part.numerators[which], weights[i])
    for k in 0..8 { share[k] += group.primes[k] }
    fractions = primes.plus_product(fractions, share, group.reciprocals)
    for k in 0..4 {
      shares[4 * i + k] = word(share[k] * group.primes[k + 4] + share[k + 4] * group.primes[k])
    }
  }

  // The fractions add up to that multiple and from -1/8 to 1/2, so rounding can't mislead.
  word((fractions.sum() + 0.25).floor())
}

inline fn word(x: F64) -> u64 {
  claim result <= 1 << 53

  u64(x.to_int(0, 1 << 53) else panic("it's a small whole number"))
}

// Sets xs to xs * a + ys * b, which has to fit.
inline fn scale_and_add(edit xs: [u64], a: u64, ys: [u64], b: u64) {
  require xs.size == ys.size
  proved require a <= 1 << 53, b <= 1 << 53
  spec truth = limbs_value(old xs) * a + limbs_value(ys) * b
  claim if truth < radix(xs.size) { limbs_value(xs) == truth }

  spec first = xs
  var carry: u64 = 0
  for i in 0..xs.size {
    invariant limbs_value(xs[..i]) + radix(i) * carry
      == limbs_value(first[..i]) * a + limbs_value(ys[..i]) * b

    spec before = xs
    total = u128.mul_wide(xs[i], a)
      .wrapping_add(u128.mul_wide(ys[i], b))
      .wrapping_add(U128 { low: carry })
    xs[i] = total.low
    proof carry_step(before, xs, first, a, ys, b, i, carry, total.high)
    carry = total.high
  }
}

// Sets xs to xs * a, which has to fit.
inline fn scale(edit xs: [u64], a: u64) {
  spec truth = limbs_value(old xs) * a
  claim if truth < radix(xs.size) { limbs_value(xs) == truth }

  spec first = xs
  var carry: u64 = 0
  for i in 0..xs.size {
    invariant limbs_value(xs[..i]) + radix(i) * carry == limbs_value(first[..i]) * a

    spec before = xs
    total = u128.mul_wide(xs[i], a).wrapping_add(U128 { low: carry })
    xs[i] = total.low
    proof carry_step(before, xs, first, a, first, 0, i, carry, total.high)
    carry = total.high
  }
}

// Sets xs to xs - ys * b, which can't be negative.
fn subtract_multiple(edit xs: [u64], ys: [u64], b: u64) {
  require xs.size == ys.size
  spec truth = limbs_value(old xs) - limbs_value(ys) * b
  claim if truth >= 0 { limbs_value(xs) == truth }

  spec first = xs
  var borrow: u64 = 0
  for i in 0..xs.size {
    invariant limbs_value(xs[..i]) - radix(i) * borrow
      == limbs_value(first[..i]) - limbs_value(ys[..i]) * b

    spec (before, borrowed) = (xs, borrow)
    taken = u128.mul_wide(ys[i], b).wrapping_add(U128 { low: borrow })
    borrow = taken.high + u64(taken.low > xs[i])
    xs[i] = xs[i] -% taken.low
    proof carry_step(before, xs, first, 1, ys, -Int(b), i, -Int(borrowed), -Int(borrow))
  }

  proof big.value_upper_bound(xs)
}
