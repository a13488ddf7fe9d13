// Products of random residues mostly cancel, so real tables stay far below 2^53 even if their sums
// are reduced too seldom. These use the largest residues, all with one sign.

const largest = (1 << 23) - 1

// A block's product adds two products of residues to an entry, which starts within ±2^47.
expect (1 << 47) + products_per_sum * 2 * (1 << 46) <= 1 << 53

// An even entry keeps each sum odd, so that one which passed 2^53 would be rounded.
fn largest_block() -> Block {
  [[F64(largest); 8], [F64(largest - 1); 8], [F64(largest); 8], [F64(largest - 1); 8]]
}

fn expect_less_products(found: Block, count: Size, group: Group) {
  truth = -count * (largest * largest + (largest - 1) * (largest - 1))
  for lanes in found {
    for k, residue in lanes {
      expect residue.abs() <= F64(1 << 23)
      expect (Int(residue) - truth) % Int(group.primes[k]) == 0
    }
  }
}

test "a row's sum of the largest products is exact, at any length" {
  group = Group.at(0)
  for count in 0..200 {
    row = List.filled(count, largest_block())
    expect_less_products(eliminated([[0.0; 8]; 4], row, group, _ => largest_block()), count, group)
  }
}

test "so are those of two rows at a time, and of an odd one after them" {
  (group, column) = (Group.at(0), each(0, 59, 60, 61, 65, 135))
  size = column + 4
  table = Wholes.of(List.filled(row_start(size), [0.0; 4]), 0, 0.0)
  var blocks = List.filled(row_start(size), largest_block())
  eliminate_below(table, column, size, [1.0; 8], group, edit blocks)
  for row in column + 1..size {
    expect_less_products(blocks[row_start(row) + column], column, group)
  }
}
