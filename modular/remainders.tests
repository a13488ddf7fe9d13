import random

// Returns the numbers' residues, over a denominator of 12,345.
fn residues_of(numbers: [Nat], index: Size) -> Residues {
  group = Group.at(index)
  numerators = numbers.map(number => {
    var lanes = [0.0; 8]
    for k in 0..8 {
      division = number.div_rem(Nat.from_u64(word(group.primes[k]))) else panic("it isn't 0")
      lanes[k] = F64(division.remainder.to_u64() else panic("it's small"))
    }

    group.times(lanes, [12_345.0; 8])
  })

  Residues { group, numerators, denominator: [12_345.0; 8] }
}

test "the smallest, the largest and any other number come back from any groups" (seed: u32) {
  var rng = random.new(seed)
  indexes = Set.of(List.filled_by(rng.between(1, 12), _ => rng.below(primes.group_count))).keys()
  bits = indexes.size * primes.group_bits - 1
  numbers = [
    Nat.zero(),
    Nat.from_u64(1),
    Nat.from_limbs(List.filled(3 * indexes.size, u64.max_value())).low_bits(bits),
    Nat.from_bytes(List.filled_by(bits / 8, _ => u8(rng.below(256)))),
  ]

  zeros = rng.below(100)
  shifted = numbers.map(number => number.shl(zeros))
  expect combine(indexes.map(index => residues_of(shifted, index)), zeros) == numbers[..]
}
