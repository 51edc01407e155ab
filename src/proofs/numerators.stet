// A ring is valid exactly when the division of its fraction passes the survey's tests.
part of numerators

spec fn numerator_of(goal: Board, denominator: Int) -> Int {
  modulus = nines(goal.base, goal.seats.size)
  if modulus <= 0 {
    0
  } else {
    arithmetic.value(goal.base, board.ring_of(goal)) * denominator / modulus
  }
}

spec fn is_start(working: Working, multiplier: Int, seat: Int) -> Bool {
  0 <= seat < working.digits.size < working.remainders.size
    and working.remainders[seat].value() == multiplier * working.remainders[0].value()
}

// The division writes the ring's tiles, and has the right remainder at each of its pointers.
spec fn is_worked_out_by(ring: Board, working: Working) -> Bool {
  ring.seats.size == working.digits.size
    and (every seat, place in ring.seats { place == working.digits[seat] })
    and every row in ring.rows {
      row.start is some(start) and is_start(working, row.times.multiplier, start)
    }
}

// The pointer is on a right seat, which is the player's if that's right.
spec fn is_placed(row: Row, mine: Row, working: Working) -> Bool {
  row.start is some(start)
    and is_start(working, row.times.multiplier, start)
    and if mine.start is some(seat) and is_start(working, row.times.multiplier, seat) {
      start == seat
    }
}

proof fn a_valid_ring_has_a_numerator(goal: Board, denominator: Int, row: Int) {
  require board.is_valid(goal), 0 <= row < goal.rows.size, denominator > 0
  require repeating.is_cleared_by(goal.base, board.ring_of(goal), denominator)
  claim repeating.repeats_in(
    goal.base,
    board.ring_of(goal),
    numerator_of(goal, denominator),
    denominator,
  )
  claim numerator_of(goal, denominator) > 0
  claim numerator_of(goal, denominator) * goal.rows[row].times.multiplier < denominator

  ring = board.ring_of(goal)
  (number, modulus) = (arithmetic.value(goal.base, ring), nines(goal.base, ring.size))
  (multiplier, start) = (goal.rows[row].times.multiplier, goal.rows[row].start else 0)
  prove goal.seats.count(seat => seat == 0) < goal.seats.size
  prove any seat in goal.seats { seat != 0 }
  arithmetic.only_zeros_spell_zero(goal.base, ring)

  // The product is a reading of the ring, so it's below the nines.
  repeating.value_is_at_most_nines(goal.base, ring[start..] + ring[..start])
  prove multiplier * number == repeating.read_from(goal.base, ring, start)
  repeating.no_reading_is_all_nines(goal.base, ring, start)
  prove numerator_of(goal, denominator) * multiplier * modulus < denominator * modulus
}

proof fn a_valid_ring_is_worked_out(goal: Board, working: Working, fraction: Fraction) {
  require board.is_valid(goal), fraction.repeats(goal.base, board.ring_of(goal))
  require working.is_of(fraction, goal.base), working.digits.size == goal.seats.size
  claim is_worked_out_by(goal, working)

  ring = board.ring_of(goal)
  long_division.a_division_follows_the_ring(working, fraction, goal.base, ring, ring.size)
  prove every row in goal.rows { is_start(working, row.times.multiplier, row.start else 0) } by {
    long_division.a_remainder_marks_a_product(working, fraction, row.times, row.start else 0)
  }
}

proof fn a_ring_that_is_worked_out_is_valid(ring: Board, working: Working, fraction: Fraction) {
  require is_worked_out_by(ring, working)
  require working.is_of(fraction, ring.base), fraction.repeats(ring.base, working.digits)
  claim board.is_valid(ring) and fraction.repeats(ring.base, board.ring_of(ring))

  prove board.ring_of(ring) == working.digits
  prove every row in ring.rows { board.is_true_of(working.digits, row) } by {
    long_division.a_remainder_marks_a_product(working, fraction, row.times, row.start else 0)
  }
}
