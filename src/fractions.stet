// Where rings come from: each is the repeating part of a fraction.
//
// Long division of a by q passes through a cycle of remainders, and writes a digit at each.
// Starting from another of those remainders writes the same ring from another seat. So wherever the
// remainder is k × a, the ring reads as k times itself.
import big { Integer }
import ./digits { Base, Digit }

pub data Fraction { numerator: Int, denominator: Int } where 0 < numerator < denominator

// `remainders` has the remainder that's divided to give each digit.
pub data Cycle { digits: List<Digit>, remainders: List<Int> }

pub fn Fraction.cycle(self, base: Base) -> Cycle {
  require @denominator.gcd(base) == 1  // Otherwise the first remainder may never come back.

  var cycle = Cycle { digits: [], remainders: [] }, remainder = @numerator
  loop {
    cycle.remainders.push(remainder)
    cycle.digits.push(remainder * base / @denominator)
    remainder = remainder * base % @denominator
    if remainder == @numerator { return cycle }
  }
}

// The seat from which the ring reads as this multiple of itself.
pub fn Cycle.start_of(self, multiplier: Digit) -> Size? {
  @remainders.find(multiplier * @remainders[0])
}

// Returns the numerator and denominator, in lowest terms, of the fraction that repeats this ring.
pub fn behind(ring: [Digit], base: Base) -> (Integer, Integer) {
  require ring.any(digit => digit > 0)

  var value = Integer.from_int(0)
  for digit in ring { value = value.mul_int(base).add_int(digit) }
  nines = Integer.from_int(base).pow(ring.size).sub_int(1)
  common = value.magnitude.gcd(nines.magnitude).to_integer()
  (exact_quotient(value, common), exact_quotient(nines, common))
}

fn exact_quotient(whole: Integer, factor: Integer) -> Integer {
  whole.div_rem_floor(factor)?.quotient else panic("a common factor isn't zero")
}

test "a thirteenth keeps its leading zero" {
  cycle = Fraction { numerator: 1, denominator: 13 }.cycle(10)
  expect digits.spell(cycle.digits) == "076923"
  expect cycle.start_of(3) == 4 and cycle.start_of(2) is none
}

test "a ring of any length leads back to its fraction" {
  (base, numerator, denominator) = each((10, 2, 7), (10, 1, 97), (12, 5, 131), (16, 3, 239))
  ring = Fraction { numerator, denominator }.cycle(base).digits
  expect behind(ring, base) == (Integer.from_int(numerator), Integer.from_int(denominator))
}
