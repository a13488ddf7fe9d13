// Exact distances, worked out modulo many small primes.
//
// A distance is xᵀ adj(Q) x over det(Q). Once Q and x are scaled to whole numbers, so are both of
// those, and enough primes determine them.

import ../numbers/fraction { Fraction }
import ./elimination { ModularFactors, Pair, Workspace }
import ./primes { Group }
import ./remainders { Residues }
import ./triangle { row_start }
import ./wholes { Quad, Wholes }

// Factors are kept for distances of up to this many bits more than the determinant, which covers
// most estimates. Any other primes are factored each time.
const spare_bits = 100

// Only a table with very long numbers needs more groups than this, and each would take its memory.
const most_kept_groups = 256

pub type ModularTable {
  size: Size,
  // The table of means times 2^places. An odd size is made even by a count with a variance of 1.
  wholes: Wholes,
  places: Size,
  // The determinant of `wholes` is below 2^determinant_bits.
  determinant_bits: Size,
  // It and each entry of the adjugate end in this many zero bits, which take no primes to find.
  zeros: Size,
  // The factors for the first few groups, where there are any.
  kept: List<ModularFactors?> = [],
}

// Takes a positive definite table whose determinant is below 2^exponent. Its entries are those of
// `rows` plus half of any `rests`, and have to be below 1e200.
pub simd fn ModularTable.of(
  rows: [List<F64>],
  exponent: Int,
  rests: [List<F64>] = [],
) -> ModularTable {
  size = rows.size
  var places: Size = 0, fewest_places = Size(fraction.most_places + 1), all_places = 0
  var largest = 0.0
  for i, row in rows {
    var row_places = binary_places(row)
    if not rests.is_empty() { row_places = max(row_places, places_of_halves(rests[i])) }
    (places, fewest_places) = (max(places, row_places), min(fewest_places, row_places))
    all_places += row_places
    if row[i] > largest { largest = row[i] }
  }

  wholes = if rests.is_empty() {
    Wholes.of(lower_blocks(rows, (1.0).ldexp(-places)), places, largest)
  } else {
    // The extra variance goes with the rests, since 2^-places may be too small for a float.
    Wholes.of(lower_blocks(rows, 0.0), places, largest)
      .plus(Wholes.of(lower_blocks(rests, (1.0).ldexp(1 - places)), places - 1, largest))
  }

  ModularTable {
    size,
    wholes,
    places,
    determinant_bits: exponent + size * places,
    // Each term of those takes an entry from every row but at most one.
    zeros: (size - 1) * places - (all_places - fewest_places),
  }
}

// Cuts a table's lower triangle into blocks, with one more variance if its size is odd.
inline fn lower_blocks(rows: [List<F64>], extra_variance: F64) -> List<Quad> {
  size = rows.size
  var quads = List<Quad>()
  quads.reserve(row_start(size.ceil_div(2)))
  for i in 0..size - 1 by 2 {
    (upper, lower) = (rows[i][..i + 2], rows[i + 1][..i + 2])
    for j in 0..=i by 2 { quads.push([upper[j], upper[j + 1], lower[j], lower[j + 1]]) }
  }

  if size % 2 == 1 {
    last = rows[size - 1]
    for j in 0..size - 1 by 2 { quads.push([last[j], last[j + 1], 0.0, 0.0]) }
    quads.push([last[size - 1], 0.0, 0.0, extra_variance])
  }

  quads
}

// Does what fraction.binary_places does, eight floats at a time.
inline fn binary_places(xs: [F64]) -> Size {
  if xs.size < 8 { return fraction.binary_places(xs) }

  var finest = [1.0; 8]
  for start in 0..xs.size by 8 {
    part = xs[min(start, xs.size - 8)..][..8]
    for k in 0..8 {
      // Clearing a float's lowest bit takes away that bit's value, unless it's a power of two.
      pattern = part[k].abs().bits()
      rest = if pattern <<% 12 == 0 { 0 } else { pattern & (pattern -% 1) }
      lowest = part[k].abs() - F64.from_bits(rest)
      finest[k] = if (lowest > 0.0) & (lowest < finest[k]) { lowest } else { finest[k] }
    }
  }

  var lowest = 1.0
  for x in finest {
    lowest = if x < lowest { x } else { lowest }
  }

  1 - lowest.frexp().1
}

// Returns how many binary places it takes to write half of each of these floats.
fn places_of_halves(xs: [F64]) -> Size {
  if xs.all(x => x == 2.0 * (x / 2.0).floor()) { 0 } else { binary_places(xs) + 1 }
}

// Returns a table with the same means. That's the one that it was made from, if it had no rests.
pub fn ModularTable.rows(self) -> List<List<F64>> {
  List.filled_by(@size, i => List.filled_by(@size, j => {
    (row, column) = (max(i, j), min(i, j))
    (at, q) = (row_start(row / 2) + column / 2, 2 * (row & 1) + (column & 1))
    rounded = @wholes.float(at, q, @places)
    if i == j or @wholes.addends.is_empty() { return rounded }
    if i > j { 2.0 * rounded } else { @wholes.addends[0].float(at, q, @places - 1) }
  }))
}

// Factors the table now, so that each later distance takes only the square of its size.
pub fn ModularTable.keep_factors(edit self) {
  var workspace = Workspace.new(@wholes)
  count = min(@groups_for(spare_bits), most_kept_groups)
  @kept = List.filled_by(count, index => workspace.factors(@wholes, Group.at(index)))
}

// Returns the distance of each vector from the estimates, all over one denominator. Each distance
// has to be below 2^exponent. Returns none if the numbers have too many bits for the primes.
pub simd fn ModularTable.distances(
  self,
  estimates: [F64],
  vectors: [List<F64>],
  exponent: Int,
) -> List<Fraction>? {
  claim if result is some(found) {
    found.size == vectors.size
      and every distance in found { distance.denominator == found[0].denominator }
  }

  // There are primes enough for the determinant, and for the largest numerator that's allowed.
  claim before remainders.combine(parts, zeros) {
    last binary_places returned places
      and remainders.have_room(parts.size, @determinant_bits - zeros)
      and remainders.have_room(
        parts.size,
        @determinant_bits - zeros + exponent + 2 * places - @places,
      )
  }

  places = binary_places(estimates)
  var pairs = List<Pair>()
  plus = side_by_side(estimates, estimates, places)
  for two in vectors.chunks(2) {
    pairs.push(Pair { plus, minus: side_by_side(two[0], two[two.size - 1], places) })
  }

  needed = @groups_for(max(exponent + 2 * places - @places, 0))
  numbers = remainders.combine(try @residues(pairs, needed), @zeros)
  denominator = numbers[0].shl(@zeros + 2 * places).to_integer()
  List.filled_by(vectors.size, i => {
    Fraction { numerator: numbers[i + 1].shl(@zeros + @places).to_integer(), denominator }
  })
}

// Returns about how many steps of a search take as long as a call of `distances` that has to factor
// the table.
//
// The two numbers are rough weights, which put a step here within a few times of a walk's. Changing
// one changes the steps that callers see.
pub fn ModularTable.steps_to_factor(self) -> Size {
  // Each group takes about size³ / 6 products of vectors, so a step stands for about 40 of those.
  // Setting it up and putting its residues together cost something, however small the table is.
  (products, overhead) = (@size.pow(3) / 256, 100)
  @groups_for(spare_bits) * (products + overhead)
}

// Solves the pairs modulo the first groups whose primes divide no pivot.
fn ModularTable.residues(self, pairs: [Pair], needed: Size) -> List<Residues>? {
  claim if result is some(found) { found.size == needed }

  var found = List<Residues>()
  for kept in @kept {
    if found.size == needed { return found }
    if kept is some(factors) { found.push(factors.solve(pairs)) }
  }

  if found.size == needed { return found }
  var workspace = Workspace.new(@wholes)
  for index in @kept.size..primes.group_count {
    if workspace.solve(@wholes, Group.at(index), pairs) is some(part) { found.push(part) }
    if found.size == needed { return found }
  }

  none
}

// Returns how many groups it takes to find a number with this many bits more than the determinant.
fn ModularTable.groups_for(self, more_bits: Size) -> Size {
  claim remainders.have_room(result, @determinant_bits - @zeros + more_bits)

  (@determinant_bits - @zeros + more_bits + 1).ceil_div(primes.group_bits)
}

// Makes a row of blocks from two vectors, times 2^places.
fn side_by_side(upper: [F64], lower: [F64], places: Size) -> Wholes {
  var quads = List<Quad>.filled(upper.size.ceil_div(2), [0.0; 4]), total = 0.0
  for i, x in upper {
    quads[i / 2][i & 1] = x
    quads[i / 2][2 + (i & 1)] = lower[i]
    total += x.abs() + lower[i].abs()
  }

  Wholes.of(quads, places, total)
}
