// Long division writes the ring that repeats in a fraction, and its remainders are the readings.
part of long_division

// If the denominator divides the nines, the numerator comes back after that many digits.
pub proof fn a_division_repeats(working: Working, fraction: Fraction, base: Base) {
  require working.is_of(fraction, base)
  require divides(fraction.denominator.value(), nines(base, working.digits.size))
  claim fraction.repeats(base, working.digits)

  size = working.digits.size
  (top, bottom) = (fraction.numerator.value(), fraction.denominator.value())
  the_lines_add_up(working, fraction, base, size)
  big.division_is_unique(top * power(base, size), bottom, top * (nines(base, size) / bottom), top)
  big.division_is_unique(
    top * power(base, size),
    bottom,
    value(base, working.digits),
    working.remainders[size].value(),
  )
}

proof fn the_lines_add_up(working: Working, fraction: Fraction, base: Base, size: Int) {
  require working.is_of(fraction, base), 0 <= size <= working.digits.size
  claim fraction.numerator.value() * power(base, size)
    == value(base, working.digits[..size]) * fraction.denominator.value()
      + working.remainders[size].value()
  decreases size

  if size > 0 { the_lines_add_up(working, fraction, base, size - 1) }
}

// Up to this seat the division writes the ring, and its remainder there is the reading from there.
pub proof fn a_division_follows_the_ring(
  working: Working,
  fraction: Fraction,
  base: Base,
  ring: [Digit],
  seat: Int,
) {
  require working.is_of(fraction, base),
    fraction.repeats(base, ring),
    arithmetic.is_in_base(base, ring)
  require 0 <= seat <= ring.size, ring.size == working.digits.size, ring.size > 0
  claim every before in 0..seat { working.digits[before] == ring[before] }
  claim working.remainders[seat].value() * nines(base, ring.size)
    == read_from(base, ring, seat) * fraction.denominator.value()
  decreases seat

  (bottom, modulus) = (fraction.denominator.value(), nines(base, ring.size))
  if seat > 0 {
    a_division_follows_the_ring(working, fraction, base, ring, seat - 1)
    repeating.no_reading_is_all_nines(base, ring, seat)
    repeating.reading_on_by_one_seat(base, ring, seat - 1)
    equal_fractions_divide_alike(
      base,
      (working.remainders[seat - 1].value(), bottom),
      (read_from(base, ring, seat - 1), modulus),
      (working.digits[seat - 1], working.remainders[seat].value()),
      (ring[seat - 1], read_from(base, ring, seat)),
    )
  }
}

// Each line is a digit and the next remainder.
proof fn equal_fractions_divide_alike(
  base: Int,
  one: (Int, Int),
  other: (Int, Int),
  line: (Int, Int),
  other_line: (Int, Int),
) {
  require one.0 * other.1 == other.0 * one.1
  require 0 <= line.1 < one.1, one.0 * base == line.0 * one.1 + line.1
  require 0 <= other_line.1 < other.1, other.0 * base == other_line.0 * other.1 + other_line.1
  claim line.0 == other_line.0 and line.1 * other.1 == other_line.1 * one.1

  prove (line.0 - other_line.0) * (one.1 * other.1) == other_line.1 * one.1 - line.1 * other.1
}

// A product starts at just the seats where the remainder is that multiple of the numerator.
pub proof fn a_remainder_marks_a_product(
  working: Working,
  fraction: Fraction,
  times: arithmetic.Times,
  seat: Int,
) {
  require working.is_of(fraction, times.base), fraction.repeats(times.base, working.digits)
  require 0 <= seat < working.digits.size
  claim (working.remainders[seat].value() == times.multiplier * fraction.numerator.value())
    == arithmetic.is_product(times, working.digits, working.digits[seat..] + working.digits[..seat])

  ring = working.digits
  a_division_follows_the_ring(working, fraction, times.base, ring, seat)
  repeating.nines_are_positive(times.base, ring.size)
  prove (working.remainders[seat].value() - times.multiplier * fraction.numerator.value())
      * nines(times.base, ring.size)
    == (read_from(times.base, ring, seat) - times.multiplier * value(times.base, ring))
      * fraction.denominator.value()
}
