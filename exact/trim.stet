// Cuts a table's numbers short for the exact route's search, without losing what was cut.
//
// One tiny entry makes all of a table's whole numbers long, and the time to factor it grows as the
// square of their length. But only the last few vectors need so many bits. So the route reduces and
// searches a *trimmed* table T, and measures the vectors that it can't rule out by the true one, Q.
//
// Say that one table is *above* another if their difference is positive semidefinite. T is above Q,
// and below (1 + t) Q, where t is 2^-margin_bits. So a vector's true distance is at least its
// distance by T, and at most 1 + t times that.

import big { Integer }
import ../modular/minors { Place }
import ../numbers/fraction { Fraction }
import ../numbers/matrix { Matrix }
import ../numbers/words
import ../rules/problem { Problem }
import ../rules/table { WholeTable }

// A table with no more rows than this, or with fewer bits to cut, is searched sooner as it is.
const few_rows = 8
const fewest_bits_to_cut = 64

// A margin has this many more bits than the spread of the variances calls for. That keeps what it
// adds to a walk's bounds far below the cost of moving the least certain level by one count.
const spare_bits = 31

// The first guess is that no combination of the counts is this many bits more certain than any one.
const first_depth = 8

// The true table, and how close to it the trimmed one is.
pub type Trim { whole: WholeTable, pub readonly margin_bits: Size }

// Returns a trimmed table and what it takes to make up for that, unless there's too little to cut.
// It may find that the table is invalid. If it returns one, both tables are valid.
pub fn Trim.of(whole: WholeTable) -> (WholeTable, Trim)? fails Problem {
  claim if succeeds and result is not none { last minors.is_positive_definite returned true }
  claim if fails {
    fails :not_positive_definite and last minors.is_positive_definite returned false
  }

  size = whole.entries.size
  lengths = List.filled_by(size, i => words.bits(whole.entries[i][i]))
  (shortest, longest) = (try lengths.min(), try lengths.max())
  if size <= few_rows or longest < 2 * fewest_bits_to_cut { return none }

  var depth = first_depth
  loop {
    // This guesses that Q is above 2^floor times the identity.
    floor = shortest - depth
    margin_bits = longest - floor + size.bit_width() + spare_bits
    cut = min(floor - margin_bits - (4 * size).bit_width(), whole.places)
    is_worth_it = cut >= fewest_bits_to_cut
    if is_worth_it and shortened(whole.entries, cut, margin_bits) is some(entries) {
      return (WholeTable { entries, places: whole.places - cut }, Trim { whole, margin_bits })
    }

    // Long numbers would take far longer to show this by being factored.
    if depth == first_depth and not minors.is_positive_definite(whole.entries) {
      fail :not_positive_definite
    }

    if not is_worth_it { return none }
    depth += depth / 2
  }
}

// Returns T, or none unless it's certainly within the margin.
fn shortened(entries: Matrix, cut: Size, margin_bits: Size) -> Matrix? {
  claim (result is not none) == (last minors.is_positive_definite returned true)

  // Each entry loses less than 1, so this puts T - Q between 0 and 2 size times the identity.
  size = Integer.from_int(entries.size)
  short = plus_diagonal(entries.map(row => row.map(entry => entry.shr(cut))), size)

  // That's within the margin if Q is above 2 size / t.
  least = size.shl(margin_bits + 1).add(size.shl(1))
  if minors.is_positive_definite(plus_diagonal(short, least.neg())) { short } else { none }
}

fn plus_diagonal(take entries: Matrix, amount: Integer) -> Matrix {
  for i, edit row in entries { row[i] = row[i].add(amount) }
  entries
}

// Returns the vectors' distances by the true table.
pub fn Trim.true_distances(self, estimates: [F64], vectors: [List<Integer>]) -> List<Fraction> {
  (size, places) = (estimates.size, fraction.binary_places(estimates))
  numerators = estimates.map(x => fraction.scaled(x, places))

  // Each vector's misses x are one more row, and eliminating Q leaves -xᵀ adj(Q) x on its diagonal.
  var rows = List.filled_by(size, i => copy @whole.entries[i][..i + 1]), wanted = List<Place>()
  for counts in vectors {
    wanted.push(Place { row: rows.size, column: rows.size })
    var row = List.filled_by(size, i => numerators[i].sub(counts[i].shl(places)))
    row.grow_to(rows.size + 1, Integer.from_int(0))
    rows.push(row)
  }

  left = minors.left_after(rows, size, [wanted])
  denominator = left.determinant.shl(2 * places)
  left.entries[0].map(entry => Fraction { numerator: entry.neg().shl(@whole.places), denominator })
}

// Returns about how many steps of a search take as long as measuring this many vectors does.
//
// The divisors and factors are rough weights, which put a step here within a few times of a walk's.
// Changing one changes the steps that callers see.
pub fn Trim.steps_to_measure(self, vectors: Size) -> Size {
  size = @whole.entries.size

  // The determinant has about this many words, and each takes its share of the primes.
  length = List.filled_by(size, i => words.bits(@whole.entries[i][i])).sum().ceil_div(64)

  // Modulo each prime, the products grow as the cube of the rows, and each level takes an inverse.
  (products, inverses) = ((size + vectors).pow(3) / 100, 10 * size)

  // The determinant and each distance are then put together, at the rate of Budget.charge_exact.
  length * (products + inverses) + (vectors + 1) * length * length / 8
}
