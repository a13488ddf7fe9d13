// These words make long runs of carries likely.
type Word = zero | one | top | ones | other(u64)
data Number { negative: Bool, words: List<Word> }

fn Number.integer(self) -> Integer {
  limbs = @words.map(word => match word {
    :zero => u64(0)
    :one => 1
    :top => 1 << 63
    :ones => u64.max_value()
    :other(bits) => bits
  })

  Integer.from_sign_and_magnitude(@negative, Nat.from_limbs(limbs))
}

fn combined(a: Integer, x: Integer, b: Integer, y: Integer, divisor: Integer) -> Integer {
  divider = Divider.new(divisor, max(bits(a) + bits(x), bits(b) + bits(y)))
  divider.combine(divider.multiplier(a), x, divider.multiplier(b), y)
}

test "a quotient is right when neither product is a multiple of the divisor" (
  numbers: [Number; 4],
  zeros: u8,
) {
  (a, x, quotient) = (numbers[0].integer(), numbers[1].integer(), numbers[2].integer())
  divisor = numbers[3].integer().abs().add_int(1).shl(zeros)
  y = a.mul(x).sub(quotient.mul(divisor))
  expect combined(a, x, Integer.from_int(-1), y, divisor) == quotient
  expect combined(y.neg(), Integer.from_int(1), x, a, divisor) == quotient
}

test "the largest quotient that the sizes allow keeps its sign" {
  for size in 1..200 {
    for sign in [1, -1] {
      for zeros in [0, 1, 64] {
        divisor = Integer.from_int(1).shl(zeros)
        a = Integer.from_int(1).shl(size).sub_int(1).mul_int(sign)
        x = Integer.from_int(255).shl(zeros)
        expect combined(a, x, a, x, divisor) == a.mul_int(510)
      }
    }
  }
}

test "a product of matrices is the plain one" (left: [[Number; 3]; 2], right: [[Number; 3]; 3]) {
  found = product(
    left.map(row => row.map(number => number.integer())),
    right.map(row => row.map(number => number.integer())),
  )

  for i in 0..2 {
    for j in 0..3 {
      var sum = Integer.from_int(0)
      for k in 0..3 {
        sum = sum.add(left[i][k].integer().mul(right[k][j].integer()))
      }

      expect found[i][j] == sum
    }
  }
}

test "the largest sum of products that the sizes allow keeps its sign" {
  for size in 1..130 {
    x = Integer.from_int(1).shl(size).sub_int(1)
    right = List.filled(3, List.filled(3, Integer.from_int(255)))
    expect product([[x, x, x], [x.neg(), x.neg(), x.neg()]], right)
      == [List.filled(3, x.mul_int(765)), List.filled(3, x.mul_int(-765))]
  }
}
