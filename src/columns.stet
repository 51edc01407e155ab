// What can be said about the columns of a multiplication while some of its digits are missing.
import ./arithmetic { Times }
import ./digits { Digit }

// The least and the most that a carry could be.
pub data Carry { low: Digit, high: Digit }

pub fn Carry.is_known(self) -> Bool { @low == @high }

pub data Column {
  top: Digit?,
  answer: Digit?,
  carry: Carry,    // From the digits to the right of `top`.
  is_first: Bool,  // The answer has no further digit, so this column mustn't carry.
  is_last: Bool,   // The units, which nothing carries into.
}

pub type Mark =
  | open  // It could still work.
  | works
  | clash  // It could work, but not with the carry that it's getting.
  | wrong  // No carry could make it work.

pub spec fn is_partly_in_base(base: Int, number: [Digit?]) -> Bool {
  every place in number {
    if place is some(digit) { digit < base }
  }
}

// Returns the carry out of each column, and then the 0 that goes into the units. The first is what
// spills off the left end. A missing digit could be any digit of the base.
pub fn carries(times: Times, number: [Digit?]) -> List<Carry> {
  proved require is_partly_in_base(times.base, number)
  claim result.size == number.size + 1
  claim every at in 0..result.size { result[at] == carry_out_of(times, number, at) }

  var found = List.filled(number.size + 1, Carry { low: 0, high: 0 })
  for at in reverse 0..number.size {
    found[at] = Carry {
      low: times.carried(number[at] else 0, found[at + 1].low),
      high: times.carried(number[at] else times.base - 1, found[at + 1].high),
    }
  }

  found
}

pub fn columns(times: Times, number: [Digit?], answer: [Digit?]) -> List<Column> {
  require number.size == answer.size
  proved require is_partly_in_base(times.base, number)
  claim result.size == number.size
  claim every at, column in result { column == column_at(times, number, answer, at) }

  passed = carries(times, number)
  List.filled_by(number.size, at => Column {
    top: number[at],
    answer: answer[at],
    carry: passed[at + 1],
    is_first: at == 0,
    is_last: at == number.size - 1,
  })
}

// Whether the column works with this digit on top, and this carry coming in.
pub fn Column.works_with(self, times: Times, top: Digit, carry: Digit) -> Bool {
  (@top is none or @top == top)
    and (@answer is none or @answer == times.written(top, carry))
    and not (@is_first and times.total(top, carry) >= times.base)
}

fn Column.can_work(self, times: Times, given: Carry) -> Bool {
  claim result == some_carry_works(self, times, given.low, given.high)

  for carry in given.low..given.high + 1 {
    if @is_last and carry > 0 { continue }
    for top in 0..times.base {
      if @works_with(times, top, carry) {
        prove could_hold(self, times, top, carry)
        return true
      }
    }
  }

  false
}

pub fn Column.mark(self, times: Times) -> Mark {
  claim (result == :wrong) == not some_carry_works(self, times, 0, times.multiplier - 1)
  claim (result == :clash)
    == (some_carry_works(self, times, 0, times.multiplier - 1)
      and not some_carry_works(self, times, @carry.low, @carry.high))

  // `columns` never gives a carry as large as the multiplier.
  claim if @carry.high < times.multiplier {
    (result == :works)
      == (@top is some(top)
        and @answer is not none
        and top < times.base
        and @carry.low == @carry.high
        and could_hold(self, times, top, @carry.low))
  }

  if not @can_work(times, Carry { low: 0, high: times.multiplier - 1 }) { return :wrong }
  if not @can_work(times, @carry) { return :clash }
  if @top is not none and @answer is not none and @carry.is_known() { :works } else { :open }
}

// What the multiplication gives for an answer that's still missing. It's shown under the column,
// unless a bad mark takes its place.
pub fn Column.worked_digit(self, times: Times) -> Digit? {
  claim if @top is some(top) and top < times.base and @carry.high < times.multiplier {
    (result is not none)
      == (@answer is none
        and @carry.low == @carry.high
        and could_hold(self, times, top, @carry.low))
  }

  claim if result is some(digit) {
    @top is some(top) and digit == (times.multiplier * top + @carry.low) % times.base
  }

  top = try @top
  if @answer is not none or not @carry.is_known() or @mark(times) != :open { return none }
  times.written(top, @carry.low)
}

// The one carry that would make a column with both its digits work.
pub fn Column.needed_carry(self, times: Times) -> Digit? {
  claim every carry in 0..times.base {
    (result == carry)
      == (@top is some(top)
        and @answer is not none
        and carry < times.multiplier
        and could_hold(self, times, top, carry))
  }

  top = try @top
  carry = (try @answer - times.multiplier * top).floor_mod(times.base)
  if carry >= times.multiplier or (@is_last and carry > 0) { return none }
  if @works_with(times, top, carry) { carry } else { none }
}

// The rule for one column as it's taught at school, for some digit and carry.
spec fn could_hold(column: Column, times: Times, top: Int, carry: Int) -> Bool {
  total = times.multiplier * top + carry
  (if column.top is some(placed) { placed == top })
    and (if column.answer is some(placed) { placed == total % times.base })
    and (if column.is_last { carry == 0 })
    and (if column.is_first { total < times.base })
}

spec fn some_carry_works(column: Column, times: Times, low: Int, high: Int) -> Bool {
  any carry in low..high + 1 {
    any top in 0..times.base { could_hold(column, times, top, carry) }
  }
}

pub spec fn carry_out_of(times: Times, number: [Digit?], at: Int) -> Carry {
  claim result.low < times.multiplier and result.high < times.multiplier
  decreases number.size - at

  if not 0 <= at < number.size { return Carry { low: 0, high: 0 } }
  given = carry_out_of(times, number, at + 1)
  most = times.base - 1
  Carry {
    low: (times.multiplier * min(number[at] else 0, most) + given.low) / times.base,
    high: (times.multiplier * min(number[at] else most, most) + given.high) / times.base,
  }
}

pub spec fn column_at(times: Times, number: [Digit?], answer: [Digit?], at: Int) -> Column {
  require 0 <= at < number.size, number.size == answer.size

  Column {
    top: number[at],
    answer: answer[at],
    carry: carry_out_of(times, number, at + 1),
    is_first: at == 0,
    is_last: at == number.size - 1,
  }
}

// `whole` has every digit that `part` has, and fills in the rest.
pub spec fn completes(whole: [Digit], part: [Digit?]) -> Bool {
  whole.size == part.size and every at in 0..part.size { part[at] is none or part[at] == whole[at] }
}

// The harm that mustn't happen: digits that are part of a true product never earn a bad mark.
pub proof fn true_digits_are_never_blamed(
  times: Times,
  number: [Digit],
  answer: [Digit],
  placed: [Digit?],
  placed_answer: [Digit?],
  at: Int,
) {
  require 0 <= at < number.size, number.size == answer.size
  require arithmetic.is_in_base(times.base, number), arithmetic.is_in_base(times.base, answer)
  require arithmetic.is_product(times, number, answer)
  require completes(number, placed), completes(answer, placed_answer)
  claim columns(times, placed, placed_answer)[at].mark(times) is :open | :works

  carry = arithmetic.carry_from(times, number, at + 1)
  arithmetic.every_column_works(times, number, answer, at)
  carry_is_in_range(times, number, placed, at + 1)
  column = column_at(times, placed, placed_answer, at)
  prove could_hold(column, times, number[at], carry)
}

// A tick can be trusted: however the gaps are filled, that column writes the answer's digit.
pub proof fn a_tick_stays_true(
  times: Times,
  number: [Digit],
  placed: [Digit?],
  placed_answer: [Digit?],
  at: Int,
) {
  require 0 <= at < number.size, placed.size == placed_answer.size
  require arithmetic.is_in_base(times.base, number), completes(number, placed)
  claim if columns(times, placed, placed_answer)[at].mark(times) == :works {
    total = times.multiplier * number[at] + arithmetic.carry_from(times, number, at + 1)
    placed_answer[at] == total % times.base and (at > 0 or total < times.base)
  }

  carry_is_in_range(times, number, placed, at + 1)
}

// No mistake goes unmarked. Once a column has both its digits, and N has all those to its right, it
// gets a tick if it works with the true carry, and otherwise a bad mark.
pub proof fn a_settled_column_is_judged(
  times: Times,
  number: [Digit],
  placed: [Digit?],
  placed_answer: [Digit?],
  at: Int,
) {
  require 0 <= at < number.size, placed.size == placed_answer.size
  require arithmetic.is_in_base(times.base, number), completes(number, placed)
  require placed_answer[at] is not none,
    every right in at..placed.size { placed[right] is not none }
  claim if columns(times, placed, placed_answer) returns shown {
    total = times.multiplier * number[at] + arithmetic.carry_from(times, number, at + 1)
    if placed_answer[at] == total % times.base and (at > 0 or total < times.base) {
      shown[at].mark(times) == :works
    } else {
      shown[at].mark(times) is :clash | :wrong
    }
  }

  carry_is_settled(times, number, placed, at + 1)
}

pub proof fn carry_is_settled(times: Times, number: [Digit], placed: [Digit?], at: Int) {
  require 0 <= at, arithmetic.is_in_base(times.base, number), completes(number, placed)
  require every right in at..placed.size { placed[right] is not none }
  claim carry_out_of(times, placed, at).low == arithmetic.carry_from(times, number, at)
  claim carry_out_of(times, placed, at).high == arithmetic.carry_from(times, number, at)
  decreases number.size - at

  if at < number.size { carry_is_settled(times, number, placed, at + 1) }
}

pub proof fn carry_is_in_range(times: Times, number: [Digit], placed: [Digit?], at: Int) {
  require 0 <= at, arithmetic.is_in_base(times.base, number), completes(number, placed)
  claim carry_out_of(times, placed, at).low
    <= arithmetic.carry_from(times, number, at)
    <= carry_out_of(times, placed, at).high
  decreases number.size - at

  if at < number.size { carry_is_in_range(times, number, placed, at + 1) }
}
