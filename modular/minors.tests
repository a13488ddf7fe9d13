import random { Rng }
import ../rules/table
import ../tests/samples

// A residue's sum can take this many of the largest products.
expect (1 << 23) + products_per_sum * (1 << 46) <= 1 << 53

fn whole_numbers(rows: [List<Int>]) -> Matrix { rows.map(row => row.map(Integer.from_int)) }

// Returns the lower triangle of a diagonal table, whose numbers may be too long for floats.
fn lower_diagonal(variances: [Integer]) -> Matrix {
  List.filled_by(variances.size, i => List.filled(i, Integer.from_int(0)) + [variances[i]])
}

// Compares with elimination in whole numbers. The first levels' block has to be positive definite.
fn expect_as_whole_numbers(table: Matrix, levels: Size) {
  var rows = List.filled_by(table.size, i => copy table[i][..i + 1])
  leading = factors.eliminate(edit rows, levels) else panic("the block is positive definite")

  // The first rows have lost their diagonal entries, which are those minors.
  for k in 0..levels { rows[k].push(leading[k + 1]) }

  var wanted = List<Place>()
  for row in 0..table.size {
    for column in min(levels, row)..=row { wanted.push(Place { row, column }) }
  }

  expect by_primes(table, levels, wanted) == wanted.map(place => rows[place.row][place.column])
}

// The rows past the first levels have any entries at all, of either sign and any length.
fn bordered(edit rng: Rng, levels: Size, size: Size) -> Matrix {
  survey = samples.fine(edit rng, levels, 0.01)
  shifts = survey.estimates.map(_ => [0, 0, 10, -40, 300, -500][rng.below(6)])
  var entries = table.read_balanced(survey.scaled(shifts).covariance).entries
  for i in levels..size {
    entries.push(List.filled_by(i + 1, _ => {
      Integer.from_int(rng.between(-9, 9)).shl(rng.below(300)).add_int(rng.between(-1, 1))
    }))
  }

  entries
}

test "minors are those that elimination in whole numbers leaves" (seed: u32, count: u8) {
  var rng = random.new(seed)
  size = count % 11 + 1
  levels = rng.between(0, size)
  expect_as_whole_numbers(bordered(edit rng, levels, size), levels)
}

test "so they are when some rows have nothing to do with the first levels" (seed: u32) {
  var rng = random.new(seed)
  levels = few_levels + rng.between(1, 3)
  var table = bordered(edit rng, levels, levels + 4)
  for edit row in table[levels..] {
    for edit entry in row[..levels - rng.below(2)] { entry = Integer.from_int(0) }
  }

  wanted = List.filled_by(table.size - levels, i => {
    List.filled_by(i + 1, j => Place { row: levels + i, column: levels + j })
  })

  expect left_by_primes(table, levels, wanted) == left_in_whole_numbers(table, levels, wanted)
  expect left_after(table, levels, wanted) == left_in_whole_numbers(table, levels, wanted)
}

test "so they are if the sums take the largest products, all with one sign" {
  last = 140
  rows = List.filled_by(last + 1, i => List.filled_by(i + 1, j => {
    if i == last { (1 << 23) - 1001 - j % 2 } else { Int(i == j) }
  }))

  expect_as_whole_numbers(whole_numbers(rows), last)
}

test "there are primes enough for a minor of either sign that's just under its limit" {
  for bits in 1..3 * primes.group_bits {
    largest = Integer.from_int(1).shl(bits).sub_int(1)
    expect_as_whole_numbers([[largest]], 0)
    expect_as_whole_numbers([[largest.neg()]], 0)
    expect_as_whole_numbers([[largest], [largest, largest.neg()]], 1)
  }
}

test "and for a Hadamard matrix, whose determinant is the largest that its entries allow" {
  // No leading minor of this one is 0.
  for bits in 1..30 {
    largest = (1 << (2 * bits)) - 1
    rows = List.filled_by(16, i => List.filled_by(16, j => {
      if (i & j).count_ones() % 2 == 0 { largest } else { -largest }
    }))

    expect by_primes(whole_numbers(rows), 15, [Place { row: 15, column: 15 }])
      == [Integer.from_int(4 * largest).pow(16)]
  }
}

fn product_of_primes(index: Size, count: Size) -> Integer {
  var product = Integer.from_int(1)
  for prime in Group.at(index).primes[..count] { product = product.mul_int(Int(prime)) }
  product
}

test "a minor that some of a group's primes divide, or all of them, isn't taken for 0" {
  var variances = List.filled(12, Integer.from_int(3))
  variances[each(0, 7, 10, 11)] = product_of_primes(each(0, 1), each(1, 8))
  expect_as_whole_numbers(lower_diagonal(variances), 11)
  expect is_positive_definite(lower_diagonal(variances))
  expect not is_positive_definite(lower_diagonal(variances + [Integer.from_int(each(0, -1))]))
}

test "numbers that are too long for the primes are turned down, but are still judged" {
  long = Integer.from_int(1).shl(primes.group_count * primes.group_bits)
  expect by_primes([[long]], 0, [Place { row: 0, column: 0 }]) is none
  expect not is_positive_definite(
    lower_diagonal(List.filled(9, Integer.from_int(1)) + [long.neg()])
  )
}

test "a table is positive definite exactly when it can be factored" (seed: u32, count: u8) {
  var rng = random.new(seed)
  size = count % 24 + 1

  // Without noise these are singular, but for their rounding.
  rows = samples.fine(edit rng, size, [0.0, 1e-15, 1e-14, 1.0][rng.below(4)]).covariance
  var entries = table.read(rows).entries
  expect is_positive_definite(entries) == (Factors.of(entries) is not none)

  (from, to) = (rng.below(size), rng.below(size))
  entries[to] = entries[from]
  for edit row in entries { row[to] = row[from] }
  entries[to][to] = entries[to][to].add_int(rng.between(-1, 1))
  expect is_positive_definite(entries) == (Factors.of(entries) is not none)
}
