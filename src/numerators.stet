// Tries each numerator over a puzzle's denominator, to see which ones write a valid ring.
part proofs/numerators

import big { Integer }
import ./arithmetic
import ./board { Board, Row }
import ./clues
import ./digits { Digit }
import ./long_division { Fraction, Working }
import ./objections
import ./repeating { divides, nines }

// Any further failures are only counted.
const max_explained = 20

pub type Reason = no_tile(seat: Size, digit: Digit) | no_remainder(multiplier: Digit)

pub data Failure { fraction: Fraction, reason: Reason }

// `ring` is solved, and has each of the player's pointers that's right for it.
pub data Success { fraction: Fraction, ring: Board }

// What became of the numerators from 1 to `last`. Both lists are in that order.
pub data Survey {
  denominator: Integer,
  last: Integer,
  working: List<Success> = [],
  first_failures: List<Failure> = [],
}

type Outcome = works(Board) | fails(Reason)

pub fn survey(position: Board, denominator: Integer) -> Survey {
  proved require clues.is_denominator(denominator.value(), position)
  claim never panics except ["deep recursion"]
  claim terminates
  claim result.is_exact(position)
  claim result.denominator == denominator
  claim every success in result.working { success.fraction.denominator == denominator }

  largest = position.multipliers().max() else panic("a puzzle has products")
  prove every goal: Board {
    if board.solves(goal, position) {
      top = numerator_of(goal, denominator.value())
      top > 0
        and top * largest < denominator.value()
        and repeating.repeats_in(goal.base, board.ring_of(goal), top, denominator.value())
    }
  } by {
    a_valid_ring_has_a_numerator(
      goal,
      denominator.value(),
      goal.rows.find_where(row => row.times.multiplier == largest) else 0,
    )
  }

  var found = Survey { denominator, last: Integer.from_int(0) }
  while found.last.add_int(1).mul_int(largest).compare(denominator) < 0 {
    decreases denominator.value() - found.last.value()
    invariant found.last.value() >= 0

    invariant every goal: Board {
      if board.solves(goal, position)
          and numerator_of(goal, denominator.value()) <= found.last.value() {
        gives(found.working, goal, position)
      }
    }

    found.last = found.last.add_int(1)
    fraction = Fraction { numerator: found.last, denominator }
    match attempt(fraction, position) {
      :works(ring) => found.working.push(Success { fraction, ring })
      :fails(reason) => if found.first_failures.size < max_explained {
        found.first_failures.push(Failure { fraction, reason })
      }
    }
  }

  found
}

// Lays out what the fraction writes on an empty ring.
fn attempt(fraction: Fraction, position: Board) -> Outcome {
  proved require divides(fraction.denominator.value(), nines(position.base, position.size()))
  claim never panics except ["deep recursion"]
  claim if result is :works(ring) { is_written_by(ring, fraction, position) }
  claim every goal: Board {
    if is_written_by(goal, fraction, position) {
      result is :works(ring) and stands_for(ring, goal, position)
    }
  }

  working = fraction.divide(position.base, position.size())
  proof long_division.a_division_repeats(working, fraction, position.base)
  prove every goal: Board {
    if is_written_by(goal, fraction, position) { is_worked_out_by(goal, working) }
  } by {
    a_valid_ring_is_worked_out(goal, working, fraction)
  }

  var ring = position.cleared()
  for seat, digit in working.digits {
    invariant board.is_same_puzzle(position, ring)
    invariant every at, place in ring.seats {
      if at < seat { place == working.digits[at] } else { place is none }
    }

    prove every goal: Board {
      if is_written_by(goal, fraction, position) { ring.left(digit) > 0 }
    } by {
      objections.a_goal_is_supplied(ring, goal, seat)
    }

    if not ring.place(seat, digit) { return :fails(:no_tile(seat, digit)) }
  }

  var missing = List<Digit>()
  for at, row in position.rows {
    invariant board.is_same_puzzle(position, ring)
    invariant every seat, place in ring.seats { place == working.digits[seat] }
    invariant every goal: Board {
      if is_written_by(goal, fraction, position) { missing.is_empty() }
    }

    invariant if missing.is_empty() {
      every done in 0..at { is_placed(ring.rows[done], position.rows[done], working) }
    }

    match start_for(row, working) {
      some(start) => _ = ring.point(at, start)
      none => missing.push(row.times.multiplier)
    }
  }

  prove if missing.is_empty() { is_written_by(ring, fraction, position) } by {
    a_ring_that_is_worked_out_is_valid(ring, working, fraction)
  }

  if missing.min() is some(multiplier) { :fails(:no_remainder(multiplier)) } else { :works(ring) }
}

// A pointer stays where it is if that's right, and otherwise goes to the first seat that is.
fn start_for(row: Row, working: Working) -> Size? {
  require working.remainders.size > working.digits.size
  claim if result is some(start) { is_start(working, row.times.multiplier, start) }
  claim if row.start is some(start) and is_start(working, row.times.multiplier, start) {
    result == start
  }

  claim if row.is_bolted and result is not none { result == row.start }
  claim if result is none and not row.is_bolted {
    every start in 0..working.digits.size { not is_start(working, row.times.multiplier, start) }
  }

  starts = working.starts_of(row.times.multiplier)
  if row.start is some(start) and starts.has(start) { return start }
  if row.is_bolted { none } else { starts.first() }
}

// The numerators that are said to work give every valid ring of the puzzle, and no other.
pub spec fn Survey.is_exact(self, position: Board) -> Bool {
  (every success in @working { is_written_by(success.ring, success.fraction, position) })
    and every goal: Board {
      if board.solves(goal, position) { gives(@working, goal, position) }
    }
}

// The ring is a valid one of this puzzle, and is what repeats in the fraction.
pub spec fn is_written_by(ring: Board, fraction: Fraction, position: Board) -> Bool {
  board.solves(ring, position) and fraction.repeats(ring.base, board.ring_of(ring))
}

pub spec fn gives(working: [Success], goal: Board, position: Board) -> Bool {
  any success in working { stands_for(success.ring, goal, position) }
}

// The ring has the goal's tiles, and each of the player's pointers that the goal has. Where a ring
// repeats within itself, its other pointers may differ.
pub spec fn stands_for(ring: Board, goal: Board, position: Board) -> Bool {
  ring.seats == goal.seats
    and ring.rows.size == goal.rows.size == position.rows.size
    and every at, row in position.rows {
      if row.start == goal.rows[at].start { row.start == ring.rows[at].start }
    }
}
