// What it means for a ring to repeat in a fraction, and why each clue holds. This is all for
// proofs.
import big { power }
import ./arithmetic { Times, value }
import ./digits { Base, Digit }

// The largest number of this many digits, such as 999999.
pub spec fn nines(base: Int, size: Int) -> Int { power(base, size) - 1 }

// The ring, repeated for ever after the point, is its value over the nines. That's this fraction.
pub spec fn repeats_in(base: Int, ring: [Digit], numerator: Int, denominator: Int) -> Bool {
  value(base, ring) * denominator == numerator * nines(base, ring.size)
}

// This factor times the ring's fraction is a whole number.
pub spec fn is_cleared_by(base: Int, ring: [Digit], factor: Int) -> Bool {
  divides(nines(base, ring.size), value(base, ring) * factor)
}

pub spec fn divides(divisor: Int, number: Int) -> Bool { divisor > 0 and number % divisor == 0 }

// The number that's read from a seat.
pub spec fn read_from(base: Int, ring: [Digit], seat: Int) -> Int {
  require 0 <= seat <= ring.size

  value(base, ring[seat..] + ring[..seat])
}

pub proof fn a_multiple_is_divided(divisor: Int, times: Int) {
  require divisor > 0
  claim divides(divisor, times * divisor)
}

proof fn value_of_joined(base: Base, left: [Digit], right: [Digit]) {
  claim value(base, left + right)
    == value(base, left) * power(base, right.size) + value(base, right)
  decreases right.size

  if right.size > 0 { value_of_joined(base, left, right[..right.size - 1]) }
}

pub proof fn value_is_at_most_nines(base: Base, number: [Digit]) {
  require arithmetic.is_in_base(base, number)
  claim 0 <= value(base, number) <= nines(base, number.size)
  decreases number.size

  if number.size > 0 { value_is_at_most_nines(base, number[..number.size - 1]) }
}

// Reading from another seat only moves the point, and drops the digits that it passes.
pub proof fn reading_moves_the_point(base: Base, ring: [Digit], seat: Int) {
  require 0 <= seat <= ring.size
  claim read_from(base, ring, seat)
    == value(base, ring) * power(base, seat) - value(base, ring[..seat]) * nines(base, ring.size)

  value_of_joined(base, ring[..seat], ring[seat..])
  big.exponents_add(base, ring.size - seat, seat)
}

// So going round the ring is long division by the nines.
pub proof fn reading_on_by_one_seat(base: Base, ring: [Digit], seat: Int) {
  require 0 <= seat < ring.size
  claim read_from(base, ring, seat) * base
    == ring[seat] * nines(base, ring.size) + read_from(base, ring, seat + 1)

  reading_moves_the_point(base, ring, seat)
  reading_moves_the_point(base, ring, seat + 1)
}

pub proof fn no_reading_is_all_nines(base: Base, ring: [Digit], seat: Int) {
  require 0 <= seat <= ring.size, arithmetic.is_in_base(base, ring)
  require value(base, ring) < nines(base, ring.size)
  claim 0 <= read_from(base, ring, seat) < nines(base, ring.size)
  decreases ring.size - seat

  value_is_at_most_nines(base, ring[seat..] + ring[..seat])
  if seat < ring.size {
    no_reading_is_all_nines(base, ring, seat + 1)
    reading_on_by_one_seat(base, ring, seat)
  }
}

pub proof fn nines_are_positive(base: Base, size: Int) {
  require size > 0
  claim nines(base, size) > 0
}

pub proof fn the_clue_of_a_pointer(times: Times, ring: [Digit], start: Int) {
  require 0 <= start < ring.size
  require times.multiplier * value(times.base, ring) == read_from(times.base, ring, start)
  claim is_cleared_by(times.base, ring, power(times.base, ring.size - start) * times.multiplier - 1)

  base = times.base
  reading_moves_the_point(base, ring, start)
  big.exponents_add(base, start, ring.size - start)

  // This is the whole number that the clue times the fraction comes to.
  rest = power(base, ring.size - start)
  whole = value(base, ring) - value(base, ring[..start]) * rest
  prove value(base, ring) * (rest * times.multiplier - 1) == whole * nines(base, ring.size)
}

pub proof fn the_clue_of_whole_turns(times: Times, ring: [Digit], start: Int) {
  require 0 <= start < ring.size
  require times.multiplier * value(times.base, ring) == read_from(times.base, ring, start)
  claim is_cleared_by(times.base, ring, power(times.multiplier, ring.size) - 1)

  (base, size) = (times.base, ring.size)
  (number, modulus) = (value(base, ring), nines(base, size))

  // Multiplying moves the point by `start` seats, so doing it `size` times moves it by both.
  reading_moves_the_point(base, ring, start)
  powers_agree(modulus, number, times.multiplier, power(base, start), size)

  // That's `start` whole turns, each of which changes nothing.
  a_multiple_is_divided(modulus, number)
  powers_agree(modulus, number, power(base, size), 1, start)
  exponents_multiply(base, start, size)
  exponents_multiply(base, size, start)
  prove power(1, start) == 1
}

proof fn powers_agree(modulus: Int, factor: Int, x: Int, y: Int, exponent: Int) {
  require exponent >= 0, divides(modulus, factor * (x - y))
  claim divides(modulus, factor * (power(x, exponent) - power(y, exponent)))
  decreases exponent

  if exponent > 0 { powers_agree(modulus, factor, x, y, exponent - 1) }
}

proof fn exponents_multiply(base: Int, inner: Int, outer: Int) {
  require inner >= 0, outer >= 0
  claim power(power(base, inner), outer) == power(base, inner * outer)
  decreases outer

  if outer > 0 {
    exponents_multiply(base, inner, outer - 1)
    big.exponents_add(base, inner, inner * (outer - 1))
  }
}
