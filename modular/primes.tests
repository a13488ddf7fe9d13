import big { Integer }

type Index = Int where 0 <= it < group_count

fn exactly(x: F64) -> Integer { Integer.from_float(x) else panic("it's finite") }

test "the primes are distinct primes, and each group has its bits" {
  expect all_primes.size == 8 * group_count and all_primes[0] == 16_777_213
  for i in 1..all_primes.size { expect all_primes[i] < all_primes[i - 1] }
  for prime in all_primes {
    for divisor in 2..=Int(prime).isqrt() {
      if Int(prime) % divisor == 0 { panic("{divisor} divides {prime}") }
    }
  }

  expect exactly(Group.at(group_count - 1).primes[7]).pow(8).magnitude.bit_length() > group_bits
}

test "a whole float of any size is reduced exactly" (index: Index, digits: Int, shift: u16) {
  group = Group.at(index)
  x = F64(digits >> 10).ldexp(shift % 970)
  bits = exactly(x).magnitude.bit_length()
  var rest = [x; 8]
  for _ in 0..passes_for(bits) { rest = group.reduce(rest) }
  for k in 0..8 {
    expect rest[k].abs() <= F64(1 << if bits <= 53 { 23 } else { 24 })
    division = exactly(x).sub(exactly(rest[k])).div_rem_floor(exactly(group.primes[k]))
    expect division is some(parts) and parts.remainder.is_zero()
  }
}

type Positive = Int where 1 <= it <= 1 << 23

test "a residue times its inverse is 1" (index: Index, residue: Positive) {
  groups = [Group.at(index), Group.at(0)]
  residues = [[F64(residue); 8], [F64(-residue); 8]]
  var inverses = copy residues
  invert(groups, edit inverses)
  for i, group in groups { expect group.times(residues[i], inverses[i]) == [1.0; 8] }
}
