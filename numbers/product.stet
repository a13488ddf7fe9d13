// Products of matrices.

part of words

// Returns the sum of row[k] * rows[k][column].
pub spec fn dot(row: [Integer], rows: [List<Integer>], column: Int) -> Int {
  last = row.last() else return 0
  entry = rows.get(row.size - 1)?.get(column)?.value() else 0
  dot(row[..row.size - 1], rows, column) + last.value() * entry
}

// Multiplies two matrices, where `right` is square. Each row of the result is summed in one buffer.
pub fn product(left: [List<Integer>], right: [List<Integer>]) -> List<List<Integer>> {
  require left.all(row => row.size == right.size), right.all(row => row.size == right.size)
  claim result.size == left.size
  claim every i, row in result {
    row.size == right.size and every j, entry in row { entry.value() == dot(left[i], right, j) }
  }

  size = right.size
  (left_bits, right_bits) = (most_row_bits(left), most_row_bits(right))
  width = (left_bits + right_bits + size.bit_width() + 1).ceil_div(64)
  prove every row in left {
    every j in 0..size { 2 * dot(row, right, j).abs() < radix(width) }
  } by {
    dots_fit(row, right, left_bits, right_bits, size.bit_width(), width)
  }

  plus = right.map(row => pack(row, width, is_negated: false))
  minus = right.map(row => pack(row, width, is_negated: true))
  left.map(row => row_product(row, plus, minus, width, right))
}

fn row_product(
  row: [Integer],
  plus: [List<u64>],
  minus: [List<u64>],
  width: Size,
  right: [List<Integer>],
) -> List<Integer> {
  proved require right.size == row.size and plus.size == row.size and minus.size == row.size
  proved require every k, xs in right {
    xs.size == row.size
      and is_packed(plus[k], xs, width, false)
      and is_packed(minus[k], xs, width, true)
  }

  proved require every j in 0..row.size { 2 * dot(row, right, j).abs() < radix(width) }
  claim result.size == row.size and every j, entry in result { entry.value() == dot(row, right, j) }

  size = row.size
  var sums = List.filled(size * width, u64(0))
  prove every j in 0..size { wraps_to(limbs_value(slot(sums, j, width)), 0, width) } by {
    big.value_of_zeros(slot(sums, j, width))
  }

  for k, x in row {
    // Each sum is right so far, but for what has wrapped.
    invariant every j in 0..size {
      wraps_to(limbs_value(slot(sums, j, width)), dot(row[..k], right, j), width)
    }

    if x.is_zero() { continue }

    spec before = sums
    add_packed(edit sums, plus[k], minus[k], size, width, x, proof_only(right[k]))
    prove every j in 0..size {
      wraps_to(limbs_value(slot(sums, j, width)), dot(row[..k + 1], right, j), width)
    } by {
      wraps_in_turn(
        limbs_value(slot(sums, j, width)),
        limbs_value(slot(before, j, width)),
        dot(row[..k], right, j),
        right[k][j].value() * x.value(),
        width,
      )
    }
  }

  prove every j in 0..size { signed_value(slot(sums, j, width)) == dot(row, right, j) } by {
    signed_value_is_unique(slot(sums, j, width), dot(row, right, j))
  }

  List.filled_by(size, j => into_integer(copy sums[j * width..(j + 1) * width], 0))
}

// Adds x times each of the numbers in a packed row to its own sum.
inline fn add_packed(
  edit sums: [u64],
  plus: [u64],
  minus: [u64],
  size: Size,
  width: Size,
  x: Integer,
  xs: ProofOnly<List<Integer>>,
) {
  proved require xs.size == size and sums.size == size * width
  proved require is_packed(plus, xs, width, false) and is_packed(minus, xs, width, true)
  claim every j in 0..size {
    wraps_to(
      limbs_value(slot(sums, j, width)),
      limbs_value(slot(old sums, j, width)) + xs[j].value() * x.value(),
      width,
    )
  }

  spec first = sums
  for j in 0..size {
    invariant every i in j..size { slot(sums, i, width) == slot(first, i, width) }
    invariant every i in 0..j {
      wraps_to(
        limbs_value(slot(sums, i, width)),
        limbs_value(slot(first, i, width)) + xs[i].value() * x.value(),
        width,
      )
    }

    (from, to) = (j * width, (j + 1) * width)
    spec before = sums
    add_signed_product(
      edit sums[from..to],
      plus[from..to],
      minus[from..to],
      x,
      proof_only(Whole { value: xs[j].value() }),
    )
    proof other_slots_stay(before, sums, j, size, width)
  }
}

// Returns the words of one of the numbers that are side by side.
spec fn slot(packed: [u64], at: Int, width: Int) -> [u64] {
  if 0 <= at * width <= (at + 1) * width <= packed.size {
    packed[at * width..(at + 1) * width]
  } else {
    []
  }
}

spec fn is_packed(packed: [u64], xs: [Integer], width: Int, is_negated: Bool) -> Bool {
  packed.size == xs.size * width and every j, x in xs {
    wraps_to(
      limbs_value(slot(packed, j, width)),
      if is_negated { -x.value() } else { x.value() },
      width,
    )
  }
}

// Lays numbers side by side, each in `width` words.
fn pack(xs: [Integer], width: Size, is_negated: Bool) -> List<u64> {
  claim is_packed(result, xs, width, is_negated)

  var packed = List.filled(xs.size * width, u64(0))
  for j, x in xs {
    invariant every at in j * width..packed.size { packed[at] == 0 }
    invariant every i in 0..j {
      wraps_to(
        limbs_value(slot(packed, i, width)),
        if is_negated { -xs[i].value() } else { xs[i].value() },
        width,
      )
    }

    write(edit packed[j * width..(j + 1) * width], x, is_negated)
  }

  packed
}

inline fn write(edit words: [u64], x: Integer, is_negated: Bool) {
  proved require every word in words { word == 0 }
  claim wraps_to(limbs_value(words), if is_negated { -x.value() } else { x.value() }, words.size)

  size = x.magnitude.limbs.size
  words[..size].copy_from(x.magnitude.limbs)
  proof {
    big.value_of_zeros(words[size..])
    big.value_of_concat(words[..size], words[size..])
  }

  if x.negative != is_negated { negate(edit words) }
}

fn most_row_bits(rows: [List<Integer>]) -> Size {
  claim every row in rows { fits_in(row, result) }

  var most: Size = 0
  for row in rows { most = max(most, most_bits(row)) }
  most
}
