// Where rings come from: each is the repeating part of a fraction.
//
// Long division of a by q passes through a cycle of remainders, and writes a digit at each.
// Starting from another of those remainders writes the same ring from another seat. So wherever the
// remainder is k × a, the ring reads as k times itself.
import ./digits { Base, Digit }

// `remainders` has the remainder that's divided to give each digit.
pub data Cycle { digits: List<Digit>, remainders: List<Int> }

// Divides until the numerator comes back. The finder does this for hundreds of fractions at each
// deal, so for speed it's in machine integers, where long_division's `Fraction` has big ones.
pub fn Cycle.new(numerator: Int, denominator: Int, base: Base) -> Cycle {
  require 0 < numerator < denominator
  require denominator.gcd(base) == 1  // Otherwise the first remainder may never come back.

  var cycle = Cycle { digits: [], remainders: [] }, remainder = numerator
  loop {
    cycle.remainders.push(remainder)
    cycle.digits.push(remainder * base / denominator)
    remainder = remainder * base % denominator
    if remainder == numerator { return cycle }
  }
}

// The seat from which the ring reads as this multiple of itself.
pub fn Cycle.start_of(self, multiplier: Digit) -> Size? {
  @remainders.find(multiplier * @remainders[0])
}

test "a thirteenth keeps its leading zero" {
  cycle = Cycle.new(1, 13, base: 10)
  expect digits.spell(cycle.digits) == "076923"
  expect cycle.start_of(3) == 4 and cycle.start_of(2) is none
}
