// Tries each numerator over a puzzle's denominator, to see which ones write a valid ring.
import big { Integer }
import ./board { Board, Row }
import ./digits { Digit }
import ./long_division { Ratio, Working }

// Any further failures are only counted.
const max_explained = 20

pub type Reason = no_tile(seat: Size, digit: Digit) | no_remainder(multiplier: Digit)

pub data Failure { fraction: Ratio, reason: Reason }

// `ring` is solved, and has each of the player's pointers that's right for it.
pub data Success { fraction: Ratio, ring: Board }

// What became of the numerators from 1 to `last`. Both lists are in that order.
pub data Survey {
  denominator: Integer,
  last: Integer,
  working: List<Success> = [],
  first_failures: List<Failure> = [],
}

type Outcome = works(Board) | fails(Reason)

pub fn survey(position: Board, denominator: Integer) -> Survey {
  largest = position.multipliers().max() else panic("a puzzle has products")
  var found = Survey { denominator, last: Integer.from_int(0) }
  while found.last.add_int(1).mul_int(largest).compare(denominator) < 0 {
    found.last = found.last.add_int(1)
    fraction = Ratio { numerator: found.last, denominator }
    match attempt(fraction, position) {
      :works(ring) => found.working.push(Success { fraction, ring })
      :fails(reason) => if found.first_failures.size < max_explained {
        found.first_failures.push(Failure { fraction, reason })
      }
    }
  }

  found
}

// Lays out what the fraction writes on an empty ring.
fn attempt(fraction: Ratio, position: Board) -> Outcome {
  working = fraction.divide(position.base, position.size())
  var ring = position.cleared()
  for seat, digit in working.digits {
    if not ring.place(seat, digit) { return :fails(:no_tile(seat, digit)) }
  }

  var missing = List<Digit>()
  for at, row in position.rows {
    match start_for(row, working) {
      some(start) => _ = ring.point(at, start)
      none => missing.push(row.times.multiplier)
    }
  }

  if missing.min() is some(multiplier) { :fails(:no_remainder(multiplier)) } else { :works(ring) }
}

// A pointer stays where it is if that's right, and otherwise goes to the first seat that is.
fn start_for(row: Row, working: Working) -> Size? {
  starts = working.starts_of(row.times.multiplier)
  if row.start is some(start) and starts.has(start) { return start }
  if row.is_bolted { none } else { starts.first() }
}
