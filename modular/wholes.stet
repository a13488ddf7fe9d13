// Floats that have been scaled to whole numbers, in blocks of 2 by 2, and their residues.

import ./primes { Group, Lanes }

// A number of more bits than this is *long*, and might pass the range of a float as it's reduced.
const max_bits = 960

// A float has 53 bits, so a long number is a whole multiple of 2^long_shift.
const long_shift = 900

// Blocks are stored row by row.
pub type Quad = [F64; 4]
pub type Block = [Lanes; 4]

pub type Wholes {
  // These have 0 in place of a long number.
  short: List<Quad>,
  // The long numbers over 2^long_shift, with 0 in place of the rest. It's nearly always empty.
  long: List<Quad>,
  // It takes this many reductions to make any of those floats small.
  passes: Size,
  // Numbers that need a second float have it here, to be added. Most tables have none.
  pub readonly addends: List<Wholes> = [],
}

// Takes floats that are within ±largest, and are whole once they're multiplied by 2^places.
pub simd fn Wholes.of(take quads: List<Quad>, places: Int, largest: F64) -> Wholes {
  require places + bits(largest) <= max_bits + long_shift

  if places + bits(largest) <= max_bits {
    unit = (1.0).ldexp(places)
    for edit quad in quads {
      for q in 0..4 { quad[q] *= unit }
    }

    return Wholes { short: quads, long: [], passes: primes.passes_for(bits(largest * unit)) }
  }

  least_long = (1.0).ldexp(max_bits - places)
  var long = List<Quad>.filled(quads.size, [0.0; 4])
  for at, edit quad in quads {
    for q in 0..4 {
      if quad[q].abs() < least_long {
        quad[q] = quad[q].ldexp(places)
      } else {
        (quad[q], long[at][q]) = (0.0, quad[q].ldexp(places - long_shift))
      }
    }
  }

  Wholes { short: quads, long, passes: primes.passes_for(max_bits) }
}

// Returns how many bits the whole part of a number takes.
fn bits(x: F64) -> Size { max(x.frexp().1, 0) }

// Returns the sums of the numbers at each place, where `other` isn't a sum itself.
pub fn Wholes.plus(take self, take other: Wholes) -> Wholes {
  require other.size() == @size(), other.addends.is_empty()

  @addends.push(other)
  self
}

// The number of blocks.
pub inline fn Wholes.size(self) -> Size { @short.size }

// Returns one of the floats that it was made from, given the same places.
pub fn Wholes.float(self, at: Size, q: Size, places: Int) -> F64 {
  short = @short[at][q].ldexp(-places)
  if @long.is_empty() { short } else { short + @long[at][q].ldexp(long_shift - places) }
}

// Returns a block of numbers within ±2^24 that stand for the wholes at one place.
pub inline fn Wholes.residues(self, at: Size, group: Group) -> Block {
  if @addends.is_empty() { @own_residues(at, group) } else { @summed_residues(at, group) }
}

simd fn Wholes.summed_residues(self, at: Size, group: Group) -> Block {
  var sum = @own_residues(at, group)
  for addend in @addends {
    for q, lanes in addend.own_residues(at, group) {
      for k in 0..8 { sum[q][k] += lanes[k] }
    }
  }

  reduced(sum, group)
}

inline fn Wholes.own_residues(self, at: Size, group: Group) -> Block {
  if not @long.is_empty() { return @long_residues(at, group) }
  made_small(spread(@short[at]), @passes, group)
}

simd fn Wholes.long_residues(self, at: Size, group: Group) -> Block {
  // A residue has room in a float for the shift.
  var block = made_small(spread(@long[at]), @passes, group)
  for edit lanes in block { lanes = primes.product(lanes, [(1.0).ldexp(long_shift); 8]) }

  // One of the two terms is 0, so their sum is exact.
  for q, x in @short[at] {
    for k in 0..8 { block[q][k] += x }
  }

  made_small(block, @passes, group)
}

inline fn spread(quad: Quad) -> Block { [[quad[0]; 8], [quad[1]; 8], [quad[2]; 8], [quad[3]; 8]] }

inline fn made_small(block: Block, passes: Size, group: Group) -> Block {
  var rest = reduced(block, group)
  for _ in 1..passes { rest = reduced(rest, group) }
  rest
}

pub inline fn reduced(block: Block, group: Group) -> Block {
  [group.reduce(block[0]), group.reduce(block[1]), group.reduce(block[2]), group.reduce(block[3])]
}
