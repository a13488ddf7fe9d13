// Arithmetic modulo eight primes at once, one in each lane of a vector.
//
// The numbers are whole, and are kept in floats, which hold them exactly up to 2^53. A *residue* is
// within ±2^23, so over a hundred products of residues can be added up before they're reduced.

pub type Lanes = [F64; 8]

// A *group* is eight primes, whose product has more than this many bits.
pub const group_bits = 191

// These are enough for 350 counts, even if every row has entries as small as floats go.
pub const group_count = 2048

const prime_bits = 24

// The largest primes below 2^24, largest first.
const all_primes: List<u32> = largest_primes(8 * group_count)

fn largest_primes(count: Size) -> List<u32> {
  // About one number in 17 is a prime here.
  low = (1 << prime_bits) - 20 * count
  var is_prime = List.filled(20 * count, true)
  for divisor in 2..1 << (prime_bits / 2) {
    for at in low.round_up(divisor) - low..is_prime.size by divisor { is_prime[at] = false }
  }

  var found = List<u32>()
  for at in reverse 0..is_prime.size {
    if is_prime[at] and found.size < count { found.push(u32(low + at)) }
  }

  found
}

pub type Group { pub readonly primes: Lanes, pub readonly reciprocals: Lanes }

pub inline fn Group.at(index: Size) -> Group {
  wholes = all_primes[8 * index..8 * index + 8]
  var primes = [0.0; 8], reciprocals = [0.0; 8]
  for k in 0..8 { primes[k] = F64(i32(wholes[k])) }
  for k in 0..8 { reciprocals[k] = 1.0 / primes[k] }
  Group { primes, reciprocals }
}

// Takes a multiple of each prime from a whole number x, exactly. What's left is within half of the
// prime plus |x| / 2^52, so it's a residue if x is within ±2^53.
pub inline fn Group.reduce(self, x: Lanes) -> Lanes {
  var rest = x
  for k in 0..8 {
    rest[k] = (x[k] * @reciprocals[k]).round_half_even().mul_add(-@primes[k], x[k])
  }

  rest
}

// Returns how often to reduce a whole number of this many bits, to bring it within ±2^24.
pub fn passes_for(bits: Size) -> Size { max(bits - prime_bits, 1).ceil_div(51) }

pub inline fn Group.times(self, a: Lanes, b: Lanes) -> Lanes { @reduce(product(a, b)) }

// Replaces each residue by its inverse, as Fermat's little theorem gives it. Each squaring has to
// wait for the last, so all of the groups go side by side.
pub simd fn invert(groups: [Group], edit residues: [Lanes]) {
  require residues.size == groups.size

  var squares = copy residues
  residues.fill([1.0; 8])
  for bit in 0..prime_bits {
    for i, group in groups {
      square = squares[i]
      var factor = [0.0; 8]
      for k in 0..8 {
        exponent = Int.wrap((group.primes[k] - 2.0 + F64(1 << 52)).bits())
        factor[k] = if exponent & (1 << bit) != 0 { square[k] } else { 1.0 }
      }

      residues[i] = group.times(residues[i], factor)
      squares[i] = group.times(square, square)
    }
  }
}

pub inline fn product(a: Lanes, b: Lanes) -> Lanes {
  var result = a
  for k in 0..8 { result[k] = a[k] * b[k] }
  result
}

// Returns sum + a * b.
pub inline fn plus_product(sum: Lanes, a: Lanes, b: Lanes) -> Lanes {
  var result = sum
  for k in 0..8 { result[k] = a[k].mul_add(b[k], sum[k]) }
  result
}

// Returns sum - a * b.
pub inline fn minus_product(sum: Lanes, a: Lanes, b: Lanes) -> Lanes {
  var result = sum
  for k in 0..8 { result[k] = (-a[k]).mul_add(b[k], sum[k]) }
  result
}
