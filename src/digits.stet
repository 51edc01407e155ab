// Number bases, and how their digits are written.

// The bases stop at 16, which leaves the letters after F free to be commands.
pub type Base = Int where 3 <= it <= 16
pub type Digit = Int where 0 <= it < 16

// Writes a number in `base`, with capital letters for the digits above 9.
pub fn in_base(number: Int, base: Base) -> Text { number.to_radix(base, 1).upper_ascii() }

pub fn glyph(digit: Digit) -> Text { in_base(digit, 16) }

// Writes every digit, so leading zeros are kept.
pub fn spell(digits: [Digit]) -> Text { digits.map(digit => glyph(digit)).join("") }

// A set of digits, as one bit for each.
pub type DigitSet { bits: u16 = 0 }

pub fn DigitSet.empty() -> DigitSet {
  claim every digit in 0..16 { not result.has(digit) }

  DigitSet {}
}

pub fn DigitSet.of(members: [Digit]) -> DigitSet {
  claim every digit in 0..16 { result.has(digit) == members.has(digit) }

  var set = DigitSet.empty()
  for member in members { set.add(member) }

  set
}

pub fn DigitSet.add(edit self, digit: Digit) {
  claim every other in 0..16 { @has(other) == (other == digit or (old self).has(other)) }

  @bits |= u16(1 << digit)
}

pub fn DigitSet.has(self, digit: Digit) -> Bool { (@bits & u16(1 << digit)) != 0 }

pub fn DigitSet.is_empty(self) -> Bool {
  claim result == every digit in 0..16 { not @has(digit) }

  @bits == 0
}

pub fn DigitSet.meets(self, other: DigitSet) -> Bool {
  claim result == any digit in 0..16 { @has(digit) and other.has(digit) }

  (@bits & other.bits) != 0
}

pub fn DigitSet.list(self) -> List<Digit> {
  claim every digit in 0..16 { result.has(digit) == @has(digit) }

  List.filled_by(16, digit => Digit(digit)).filter(digit => @has(digit))
}

expect DigitSet.of([15, 0, 7, 7]).list() == [0, 7, 15]
expect in_base(21, 10) == "21" and in_base(23, 12) == "1B" and in_base(0, 7) == "0"
expect spell([0, 0, 7, 10, 15]) == "007AF"
