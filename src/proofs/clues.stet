// Why the clues, and their greatest common divisor, hold for every valid ring.
part of clues

spec fn is_source(source: Source, puzzle: Board) -> Bool {
  match source {
    :bolt(row, multiplier, start) => row < puzzle.rows.size
      and puzzle.rows[row].is_bolted
      and puzzle.rows[row].start == start
      and puzzle.rows[row].times.multiplier == multiplier
    :repetition => true
    :whole_turns(multiplier) => any row in puzzle.rows { row.times.multiplier == multiplier }
  }
}

spec fn spelled_out(source: Source, puzzle: Board) -> Int {
  match source {
    :bolt(_, multiplier, start) => power(puzzle.base, puzzle.seats.size - start) * multiplier - 1
    :repetition => repeating.nines(puzzle.base, puzzle.seats.size)
    :whole_turns(multiplier) => power(multiplier, puzzle.seats.size) - 1
  }
}

proof fn every_source_gives_a_clue(source: Source, puzzle: Board) {
  require is_source(source, puzzle)
  claim spelled_out(source, puzzle) > 0 and is_clue(spelled_out(source, puzzle), puzzle)

  prove every goal: Board {
    if board.solves(goal, puzzle) {
      repeating.is_cleared_by(goal.base, board.ring_of(goal), spelled_out(source, puzzle))
    }
  } by {
    ring = board.ring_of(goal)
    match source {
      :bolt(row, _, start) => repeating.the_clue_of_a_pointer(goal.rows[row].times, ring, start)
      :repetition => {}
      :whole_turns(multiplier) => {
        at = puzzle.rows.find_where(row => row.times.multiplier == multiplier) else 0
        repeating.the_clue_of_whole_turns(goal.rows[at].times, ring, goal.rows[at].start else 0)
      }
    }
  }
}

proof fn euclid_keeps_multiples(modulus: Int, factor: Int, one: Int, other: Int) {
  require one >= 0, other >= 0, divides(modulus, factor * one), divides(modulus, factor * other)
  claim divides(modulus, factor * divisors.euclid(one, other))
  decreases other

  if other > 0 { euclid_keeps_multiples(modulus, factor, other, one % other) }
}

proof fn the_divisor_of_clues_is_a_clue(one: Int, other: Int, puzzle: Board) {
  require one >= 0, other >= 0, is_clue(one, puzzle), is_clue(other, puzzle)
  claim is_clue(divisors.euclid(one, other), puzzle)

  prove every goal: Board {
    if board.solves(goal, puzzle) {
      repeating.is_cleared_by(goal.base, board.ring_of(goal), divisors.euclid(one, other))
    }
  } by {
    ring = board.ring_of(goal)
    euclid_keeps_multiples(
      repeating.nines(goal.base, ring.size),
      arithmetic.value(goal.base, ring),
      one,
      other,
    )
  }
}
