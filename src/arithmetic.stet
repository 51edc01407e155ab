// Short multiplication, a column at a time. A number is a list of digits with the units last, and
// is never turned into a machine integer, so its length doesn't matter.
import ./digits { Base, Digit }

// Multiplication by one digit of a base.
pub data Times { base: Base, multiplier: Digit } where 2 <= multiplier < base

// The number that these digits spell, with no limit on its size.
pub spec fn value(base: Int, number: [Digit]) -> Int {
  units = number.last() else return 0
  value(base, number[..number.size - 1]) * base + units
}

pub spec fn is_in_base(base: Int, number: [Digit]) -> Bool {
  every digit in number { digit < base }
}

// What the multiplication means, with no mention of columns or carries.
pub spec fn is_product(times: Times, number: [Digit], answer: [Digit]) -> Bool {
  times.multiplier * value(times.base, number) == value(times.base, answer)
}

pub fn Times.total(self, digit: Digit, carry: Digit) -> Int { @multiplier * digit + carry }

// The digit that a column writes.
pub fn Times.written(self, digit: Digit, carry: Digit) -> Digit { @total(digit, carry) % @base }

// The carry that a column passes to its left.
pub fn Times.carried(self, digit: Digit, carry: Digit) -> Digit {
  require digit < @base, carry < @multiplier
  claim result < @multiplier

  @total(digit, carry) / @base
}

// Returns whether multiplying `number` gives exactly `answer`.
pub fn Times.gives(self, number: [Digit], answer: [Digit]) -> Bool {
  require number.size == answer.size
  proved require is_in_base(@base, number), is_in_base(@base, answer)
  claim result == is_product(self, number, answer)

  var carry: Digit = 0
  for column in reverse 0..number.size {
    invariant is_product(self, number, answer) == balances(self, number, answer, column, carry)

    proof one_column(self, number, answer, column, carry)
    if @written(number[column], carry) != answer[column] { return false }
    carry = @carried(number[column], carry)
  }

  carry == 0
}

// The first `size` columns work out if they're given this carry.
spec fn balances(times: Times, number: [Digit], answer: [Digit], size: Int, carry: Int) -> Bool {
  0 <= size <= min(number.size, answer.size)
    and times.multiplier * value(times.base, number[..size]) + carry
      == value(times.base, answer[..size])
}

// Some columns work out just when the last of them does, and the rest do with its carry.
proof fn one_column(times: Times, number: [Digit], answer: [Digit], column: Int, carry: Digit) {
  require 0 <= column < number.size, number.size == answer.size, answer[column] < times.base
  claim balances(times, number, answer, column + 1, carry)
    == (times.written(number[column], carry) == answer[column]
      and balances(times, number, answer, column, times.total(number[column], carry) / times.base))
}

// The carry that the digits from `column` on pass to their left.
pub spec fn carry_from(times: Times, number: [Digit], column: Int) -> Int {
  claim result >= 0
  claim if is_in_base(times.base, number) { result < times.multiplier }
  decreases number.size - column

  if not 0 <= column < number.size { return 0 }
  (times.multiplier * number[column] + carry_from(times, number, column + 1)) / times.base
}

// In a true product each column writes the answer's digit, and the first carries nothing.
pub proof fn every_column_works(times: Times, number: [Digit], answer: [Digit], column: Int) {
  require 0 <= column < number.size, number.size == answer.size
  require is_in_base(times.base, number), is_in_base(times.base, answer)
  require is_product(times, number, answer)
  claim times.written(number[column], carry_from(times, number, column + 1)) == answer[column]
  claim if column == 0 { carry_from(times, number, 0) == 0 }

  left_part_balances(times, number, answer, column + 1)
}

// And the converse: if each column writes the answer's digit, and the first carries nothing, the
// product is true.
pub proof fn working_columns_make_a_product(
  times: Times,
  number: [Digit],
  answer: [Digit],
  size: Int,
) {
  require 0 <= size <= number.size, number.size == answer.size
  require is_in_base(times.base, number), is_in_base(times.base, answer)
  require carry_from(times, number, 0) == 0
  require every column in 0..size {
    (times.multiplier * number[column] + carry_from(times, number, column + 1)) % times.base
      == answer[column]
  }

  claim balances(times, number, answer, size, carry_from(times, number, size))
  claim if size == number.size { is_product(times, number, answer) }
  decreases size

  if size > 0 {
    working_columns_make_a_product(times, number, answer, size - 1)

    // One more column takes the carry that the others were given.
    one_column(times, number, answer, size - 1, carry_from(times, number, size))
  }
}

proof fn left_part_balances(times: Times, number: [Digit], answer: [Digit], size: Int) {
  require 0 <= size <= number.size, number.size == answer.size
  require is_in_base(times.base, number), is_in_base(times.base, answer)
  require is_product(times, number, answer)
  claim balances(times, number, answer, size, carry_from(times, number, size))
  decreases number.size - size

  if size < number.size {
    left_part_balances(times, number, answer, size + 1)
    one_column(times, number, answer, size, carry_from(times, number, size + 1))
  }
}

pub proof fn only_zeros_spell_zero(base: Base, number: [Digit]) {
  claim value(base, number) >= 0
  claim if any digit in number { digit > 0 } { value(base, number) > 0 }
  decreases number.size

  if number.size > 0 { only_zeros_spell_zero(base, number[..number.size - 1]) }
}
