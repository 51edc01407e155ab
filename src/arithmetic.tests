import big
import ./helpers { number }

const triple = Times { base: 10, multiplier: 3 }

expect triple.gives(number("142857"), number("428571"))
expect not triple.gives(number("142857"), number("428572"))

test "leading zeros count as digits" { expect triple.gives(number("076923"), number("230769")) }

test "a product that spills into another digit doesn't match its last digits" {
  expect not triple.gives(number("428571"), number("285713"))
}

test "the base matters" {
  expect Times { base: 12, multiplier: 2 }.gives(number("2497"), number("4972"))
  expect not Times { base: 10, multiplier: 2 }.gives(number("2497"), number("4972"))
}

test "a ring of 58 digits is exact in every column" {
  ring = number("1016949152542372881355932203389830508474576271186440677966")
  var answer = ring[57..] + ring[..57]
  times = Times { base: 10, multiplier: 6 }
  expect times.gives(ring, answer)

  column = each(0..58)
  answer[column] = (answer[column] + 1) % 10
  expect not times.gives(ring, answer)
}

test "it agrees with big integers" (times: Times, drawn: List<Digit>) {
  padded = number("0") + drawn.map(digit => Digit(digit % times.base))
  exact = big.Integer.parse_radix(digits.spell(padded), times.base, padded.size) else panic("bad")
  answer = exact.mul_int(times.multiplier).to_radix(times.base).pad_start(padded.size, '0')
  expect times.gives(padded, number(answer))
}
