import arrays

// These words make long runs of carries likely.
type Word = zero | one | top | ones | other(u64)
data Number { negative: Bool, words: List<Word> }

fn Number.integer(self) -> Integer {
  limbs = @words.map(word => match word {
    :zero => u64(0)
    :one => 1
    :top => 1 << 63
    :ones => u64.max_value()
    :other(bits) => bits
  })

  Integer.from_sign_and_magnitude(@negative, Nat.from_limbs(limbs))
}

fn combined(a: Integer, x: Integer, b: Integer, y: Integer, divisor: Integer) -> Integer {
  divider = Divider.new(divisor, max(bits(a) + bits(x), bits(b) + bits(y)))
  divider.combine(divider.multiplier(a), x, divider.multiplier(b), y)
}

test "a quotient is right when neither product is a multiple of the divisor" (
  numbers: [Number; 4],
  zeros: u8,
) {
  [a, x, quotient, magnitude] = arrays.map(numbers, number => number.integer())
  divisor = magnitude.abs().add_int(1).shl(zeros)
  y = a.mul(x).sub(quotient.mul(divisor))
  expect combined(a, x, Integer.from_int(-1), y, divisor) == quotient
  expect combined(y.neg(), Integer.from_int(1), x, a, divisor) == quotient
}

test "the largest quotient that the sizes allow keeps its sign" {
  for size in 1..200 {
    for sign in [1, -1] {
      for zeros in [0, 1, 64] {
        divisor = Integer.from_int(1).shl(zeros)
        a = Integer.from_int(1).shl(size).sub_int(1).mul_int(sign)
        x = Integer.from_int(255).shl(zeros)
        expect combined(a, x, a, x, divisor) == a.mul_int(510)
      }
    }
  }
}
