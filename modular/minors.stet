// The minors of a symmetric table of whole numbers, worked out modulo many small primes.
//
// They're the numbers that an elimination in whole numbers leaves. But that multiplies long numbers
// at each of its steps, and this handles a long number only once for each minor that's wanted.
//
// elimination.stet also eliminates modulo primes, and is quicker, but won't do here. It takes only
// floats, and its 2 by 2 pivots skip every other leading minor. All that it gives is a determinant
// and distances, which are never negative. This takes whole numbers of any length, and gives any
// minor with its sign, at the price of an inverse for each level.
//
// Only the lower triangle of a table is read, so its first rows are its leading block.

import big { Integer }
import ../numbers/factors { Factors }
import ../numbers/matrix { Matrix }
import ../numbers/words
import ./primes { Group, Lanes, minus_product, plus_product }
import ./remainders { Residues }
import ./triangle { row_start }
import ./wholes { Block, reduced }

// Up to this many levels are eliminated sooner without the primes.
const few_levels = 8

// This many products of residues can be added to a residue, and stay below 2^53.
const products_per_sum = 120

const digit_bits = 16

// Once some levels are eliminated, the entry in this row and column is the determinant of those
// levels' block with that row and column added. On the diagonal, a level's own is a leading minor.
pub data Place { row: Size, column: Size }

// The determinant of the levels that were eliminated, and the entries that they left. Those are in
// the same rows and the same order as the places that were asked for.
pub data Left { determinant: Integer, entries: Matrix }

// One digit of the entry at a place in the triangle. An entry that was a float has few that aren't
// 0, however long it is.
data Term { at: Size, power: Size, digit: F64 }

// A lower triangle, cut up so that its residues are quick to find for each group.
type Digits { size: Size, terms: List<Term>, power_count: Size }

pub fn is_positive_definite(table: [List<Integer>]) -> Bool {
  // A table is taken only once all of it is judged, and refused only for one of its leading blocks.
  claim last has_positive_minors(block) returned is_good
    and result == is_good
    and block.size <= table.size
    and block == table[..block.size]
    and (not result or block.size == table.size)

  // These blocks add a tenth to the time, and spare nearly all of it if the fault is in an early
  // row.
  for halvings in reverse 1..(table.size / few_levels).bit_width() {
    if not has_positive_minors(table[..table.size >> halvings]) { return false }
  }

  has_positive_minors(table)
}

// Says whether every leading minor is positive.
fn has_positive_minors(table: [List<Integer>]) -> Bool {
  claim if result {
    Factors.of returned some(_)
      or (last by_primes returned some(found)
        and found.size == table.size
        and every minor in found { minor.value() > 0 })
  } else {
    Factors.of returned none
      or (last by_primes returned some(found) and any minor in found { minor.value() <= 0 })
  }

  judge_by_primes(table) else (Factors.of(table) is not none)
}

// Says the same, or returns none if the primes would be slower or can't tell.
fn judge_by_primes(table: [List<Integer>]) -> Bool? {
  if table.size <= few_levels { return none }

  // No prime can eliminate past a minor that's 0, so this stops at the first that seems to be.
  size = Digits.of(table).first_zero_minor() else table.size
  leading =
    try by_primes(table[..size], size - 1, List.filled_by(size, i => Place { row: i, column: i }))
  if leading.any(minor => minor.sign() <= 0) { return false }

  // If it stopped early, that minor was only a multiple of the primes, and says nothing of the
  // rest.
  if size == table.size { true } else { none }
}

// Takes a table whose first levels' block is positive definite. Returns what eliminating that block
// leaves at some rows of places past it.
pub fn left_after(take table: Matrix, levels: Size, wanted: [List<Place>]) -> Left {
  if levels > few_levels and left_by_primes(table, levels, wanted) is some(left) { return left }
  left_in_whole_numbers(table, levels, wanted)
}

fn left_in_whole_numbers(take table: Matrix, levels: Size, wanted: [List<Place>]) -> Left {
  minors = factors.eliminate(edit table, levels) else panic("the block is positive definite")
  Left {
    determinant: minors[levels],
    entries: wanted.map(places => places.map(place => table[place.row][place.column])),
  }
}

fn left_by_primes(table: Matrix, levels: Size, wanted: [List<Place>]) -> Left? {
  // If a row has only zeros at those levels, its entries are just multiplied by the determinant.
  is_linked = table.map(row => row.first_items(levels).any(entry => not entry.is_zero()))
  var linked = wanted.flat_map(places => {
    places.filter(place => is_linked[place.row] and is_linked[place.column])
  })

  linked.push(Place { row: levels - 1, column: levels - 1 })
  var found = try by_primes(table, levels, linked)
  determinant = found.remove(found.size - 1)

  var next = 0
  entries = wanted.map(places => places.map((Place { row, column }) => {
    if not (is_linked[row] and is_linked[column]) { return table[row][column].mul(determinant) }
    next += 1
    found[next - 1]
  }))

  Left { determinant, entries }
}

// Eliminates the first levels, and returns the entries at some places. Each has to be on the
// diagonal, or below it and past those levels. Returns none if one of those levels' leading minors
// is 0, or if the numbers have too many bits for the primes.
fn by_primes(table: [List<Integer>], levels: Size, wanted: [Place]) -> List<Integer>? {
  require wanted.all(place => place.column == place.row or levels <= place.column < place.row)
  claim if result is some(found) { found.size == wanted.size }
  claim before remainders.combine_signed(parts) {
    last most_bits returned bits and remainders.have_room(parts.size, bits + 2)
  }

  // The sign takes a bit, and telling it from the residues takes two more.
  needed = (most_bits(table, levels, wanted) + 3).ceil_div(primes.group_bits)
  if needed > primes.group_count { return none }

  digits = Digits.of(table)
  var cells = List<Lanes>(), parts = List<Residues>()
  for index in 0..primes.group_count {
    invariant every part in parts { part.numerators.size == wanted.size }

    group = Group.at(index)
    leading = digits.factor(levels, group, edit cells)
    if leading[levels].has(0.0) { continue }

    parts.push(residues(cells, leading, wanted, group))
    if parts.size == needed { return remainders.combine_signed(parts) }
  }

  none
}

// Returns a number of bits that each wanted minor fits in.
fn most_bits(table: [List<Integer>], levels: Size, wanted: [Place]) -> Size {
  // Entry (i, j) is below 2^(halves[i] + halves[j]).
  var halves = List<Size>()
  for i, row in table {
    var half = words.bits(row[i]).ceil_div(2)
    for j, other in halves { half = max(half, words.bits(row[j]) - other) }
    halves.push(half)
  }

  var border = 0
  for place in wanted {
    border = max(border, halves[place.row] + halves[place.column])
  }

  // By Hadamard's inequality, m rows of entries within ±1 have a determinant within ±m^(m / 2).
  rows = levels + 1
  2 * halves[..levels].sum() + border + (rows * rows.bit_width()).ceil_div(2)
}

simd fn residues(cells: [Lanes], leading: [Lanes], wanted: [Place], group: Group) -> Residues {
  claim result.numerators.size == wanted.size

  var numerators = List.filled(wanted.size, [0.0; 8])
  for i, place in wanted {
    entry = cells[row_start(place.row) + place.column]
    numerators[i] = group.times(entry, leading[min(place.column, leading.size - 1)])
  }

  Residues { group, numerators, denominator: [1.0; 8] }
}

fn Digits.of(table: [List<Integer>]) -> Digits {
  var terms = List<Term>(), power_count: Size = 0
  for i, row in table {
    for j, entry in row[..i + 1] {
      for word_at, word in entry.magnitude.limbs {
        for shift in 0..64 by digit_bits {
          digit = Int((word >> shift) % (1 << digit_bits))
          if digit == 0 { continue }
          power = (64 * word_at + shift) / digit_bits
          terms.push(Term { at: row_start(i) + j, power, digit: F64(entry.sign() * digit) })
          power_count = max(power_count, power + 1)
        }
      }
    }
  }

  Digits { size: table.size, terms, power_count }
}

// Returns the size of the first leading minor that the first group's primes can't tell from 0.
fn Digits.first_zero_minor(self) -> Size? {
  var cells = List<Lanes>()
  @factor(@size, Group.at(0), edit cells).find([0.0; 8])
}

// Leaves L and D in the cells of the first levels, and what remains of the table in the others.
// Returns those levels' leading minors, starting with 1. Once one is 0 in a lane, so are the rest.
simd fn Digits.factor(self, levels: Size, group: Group, edit cells: List<Lanes>) -> List<Lanes> {
  @load(group, edit cells)
  var leading: List<Lanes> = [[1.0; 8]], inverses = List.filled(levels, [0.0; 8])

  // The rows go four at a time, so that they share the loads of L. These are theirs of L D.
  var scaled = List<Block>.filled(levels, [[0.0; 8]; 4])
  for top in 0..@size by 4 {
    for j in 0..min(top + 4, @size) {
      var entries = [[0.0; 8]; 4]
      for q in 0..4 {
        if j <= top + q { entries[q] = cells[row_start(top + q) + j] }
      }

      done = min(j, levels)
      entries = less_products(entries, scaled[..done], cells[row_start(j)..][..done], group)
      if top <= j < levels {
        inverses[j] = entries[j - top]
        leading.push(group.times(leading[j], inverses[j]))
        primes.invert([group], edit inverses[j..j + 1])
      }

      if j < levels { scaled[j] = entries }
      for q in 0..4 {
        if j > top + q { continue }
        is_coupling = j < levels and j < top + q
        cells[row_start(top + q) + j] = if is_coupling {
          group.times(entries[q], inverses[j])
        } else {
          entries[q]
        }
      }
    }
  }

  leading
}

// Fills the cells with the entries' residues, and pads them to a multiple of four rows.
inline fn Digits.load(self, group: Group, edit cells: List<Lanes>) {
  var powers = List.filled(@power_count, [1.0; 8])
  for i in 1..powers.size {
    powers[i] = group.times(powers[i - 1], [F64(1 << digit_bits); 8])
  }

  cells.clear()
  cells.grow_to(row_start(@size.round_up(4)), [0.0; 8])
  for term in @terms {
    cells[term.at] = group.reduce(plus_product(cells[term.at], powers[term.power], [term.digit; 8]))
  }
}

// Takes the sum of scaled[k] couplings[k] from each of four entries. This is the innermost loop.
inline fn less_products(
  entries: Block,
  scaled: [Block],
  couplings: [Lanes],
  group: Group,
) -> Block {
  require scaled.size == couplings.size

  var sums = entries
  for from in 0..scaled.size by products_per_sum {
    for k in from..min(from + products_per_sum, scaled.size) {
      (rows, coupling) = (scaled[k], couplings[k])
      for q in 0..4 { sums[q] = minus_product(sums[q], rows[q], coupling) }
    }

    sums = reduced(sums, group)
  }

  sums
}
