// Exact lattice reduction: the LLL algorithm, in de Weger's form for whole numbers.
//
// It untangles the counts so that the first levels are the most certain. A search then has few
// choices near its root, where each would cost the most.

import big { Integer }
import ../numbers/factors { Factors }
import ../numbers/matrix { Matrix, divide_exactly }
import ./basis { Basis }
import ./draft

// Two levels are swapped if that cuts the first one's variance to less than this many hundredths.
const swap_percent = 95

// The factors are those of the table in this basis. No entry of their L is beyond ±1/2, and no two
// neighboring levels are worth swapping.
pub type Lattice { pub readonly basis: Basis, pub readonly factors: Factors }

// Reduces a table that's given both as floats and as whole numbers in about the same proportions.
// The floats only steer.
pub fn Lattice.of(floats: [List<F64>], table: Matrix) -> Lattice? {
  Lattice.reduce(table, draft.propose(floats) else Basis.identity(table.size))
}

// Reduces a symmetric table, starting from any basis. Returns none if the table isn't positive
// definite, which no change of basis affects.
pub fn Lattice.reduce(table: Matrix, take start: Basis) -> Lattice? {
  factors = try Factors.of(start.reduced_table(table))
  var lattice = Lattice { basis: start, factors }

  // This ends because each swap shrinks one minor, which stays a positive whole number.
  var level = 1
  while level < table.size {
    for earlier in reverse 0..level { lattice.untangle(level, earlier) }
    if lattice.is_worth_swapping(level) {
      lattice.swap(level)
      level = max(level - 1, 1)
    } else {
      level += 1
    }
  }

  lattice
}

// Brings L[level][earlier] within ±1/2.
fn Lattice.untangle(edit self, level: Size, earlier: Size) {
  require earlier < level

  edit couplings = @factors.couplings
  minor = @factors.minors[earlier + 1]
  if couplings[level][earlier].magnitude.shl(1).compare(minor.magnitude) <= 0 { return }

  multiple =
    couplings[level][earlier].div_rounded(minor, :half_down) else panic("minors are positive")
  couplings[level][earlier] = couplings[level][earlier].sub(multiple.mul(minor))
  matrix.add_multiple(edit couplings[level], couplings[earlier], multiple.neg())
  @basis.subtract(level, earlier, multiple)
}

fn Lattice.is_worth_swapping(self, level: Size) -> Bool {
  minor = @factors.minors[level]
  @minor_product(level).mul_int(100).compare(minor.mul(minor).mul_int(swap_percent)) < 0
}

// Returns minors[level] times what it would be if this level were swapped with the one before.
fn Lattice.minor_product(self, level: Size) -> Integer {
  link = @factors.couplings[level][level - 1]
  @factors.minors[level - 1].mul(@factors.minors[level + 1]).add(link.mul(link))
}

// Swaps a level with the one before it.
fn Lattice.swap(edit self, level: Size) {
  new_minor = divide_exactly(@minor_product(level), @factors.minors[level])
  edit couplings = @factors.couplings
  edit minors = @factors.minors
  link = couplings[level].remove(level - 1)
  for edit row in couplings[level + 1..] {
    first = minors[level - 1].mul(row[level]).add(link.mul(row[level - 1]))
    second = minors[level + 1].mul(row[level - 1]).sub(link.mul(row[level]))
    row[level - 1] = divide_exactly(first, minors[level])
    row[level] = divide_exactly(second, minors[level])
  }

  couplings.swap(level - 1, level)
  couplings[level].push(link)
  minors[level] = new_minor
  @basis.swap(level - 1, level)
}
