// Finds the denominator of a ring's fraction from the puzzle alone.
//
// N, repeated for ever after the point, is a fraction, and each clue times that fraction is a whole
// number. So the same is true of the clues' greatest common divisor.
part proofs/clues

import big { Integer, power }
import ./arithmetic
import ./board { Board }
import ./digits { Digit }
import ./divisors
import ./repeating { divides }

pub type Source =
  | bolt(row: Size, multiplier: Digit, start: Size)
  | repetition
  | whole_turns(multiplier: Digit)

// `divisor` is the greatest common divisor of this clue and all those before it.
pub data Clue { source: Source, value: Integer, divisor: Integer }

// The first clue, and each later one that lowers the divisor. The last divisor is the denominator.
pub fn narrowing(puzzle: Board) -> List<Clue> {
  claim never panics except ["deep recursion"]
  claim terminates
  claim result.last() is some(last) and is_denominator(last.divisor.value(), puzzle)
  claim every clue in result {
    is_clue(clue.value.value(), puzzle) and is_clue(clue.divisor.value(), puzzle)
  }

  var found = List<Clue>(), so_far = Integer.from_int(0)
  all = sources(puzzle)
  for at, source in all {
    invariant if found.last() is some(last) { last.divisor == so_far } else { so_far.value() == 0 }

    invariant if all[..at].has(:repetition) {
      divides(so_far.value(), repeating.nines(puzzle.base, puzzle.size()))
    }

    value = value_of(source, puzzle)
    divisor = divisors.common_divisor(value, so_far)
    prove is_clue(divisor.value(), puzzle) by {
      the_divisor_of_clues_is_a_clue(value.value(), so_far.value(), puzzle)
    }

    if divisor != so_far { found.push(Clue { source, value, divisor }) }
    so_far = divisor
  }

  found
}

fn sources(puzzle: Board) -> List<Source> {
  claim result.has(:repetition) and every source in result { is_source(source, puzzle) }

  var found = List<Source>()
  for at, row in puzzle.rows {
    if row.is_bolted and row.start is some(start) {
      found.push(:bolt(at, row.times.multiplier, start))
    }
  }

  found.push(:repetition)
  for multiplier in puzzle.multipliers() { found.push(:whole_turns(multiplier)) }
  found
}

fn value_of(source: Source, puzzle: Board) -> Integer {
  proved require is_source(source, puzzle)
  claim result.value() > 0 and is_clue(result.value(), puzzle)
  claim result.value() == spelled_out(source, puzzle)

  proof every_source_gives_a_clue(source, puzzle)
  base = Integer.from_int(puzzle.base)
  match source {
    :bolt(_, multiplier, start) => base.pow(puzzle.size() - start).mul_int(multiplier).sub_int(1)
    :repetition => base.pow(puzzle.size()).sub_int(1)
    :whole_turns(multiplier) => Integer.from_int(multiplier).pow(puzzle.size()).sub_int(1)
  }
}

// This number, times the fraction of any valid ring of the puzzle, is whole.
pub spec fn is_clue(number: Int, puzzle: Board) -> Bool {
  every goal: Board {
    if board.solves(goal, puzzle) {
      repeating.is_cleared_by(goal.base, board.ring_of(goal), number)
    }
  }
}

// Every valid ring is a fraction over this number, and every fraction over it repeats with the
// ring.
pub spec fn is_denominator(number: Int, puzzle: Board) -> Bool {
  is_clue(number, puzzle) and divides(number, repeating.nines(puzzle.base, puzzle.seats.size))
}
