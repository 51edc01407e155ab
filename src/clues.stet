// Finds the denominator of a ring's fraction from the puzzle alone.
//
// N, repeated for ever after the point, is a fraction, and each clue times that fraction is a whole
// number. So the same is true of the clues' greatest common divisor.
import big { Integer }
import ./board { Board }
import ./digits { Digit }

pub type Source =
  | bolt(row: Size, multiplier: Digit, start: Size)
  | repetition
  | whole_turns(multiplier: Digit)

// `divisor` is the greatest common divisor of this clue and all those before it.
pub data Clue { source: Source, value: Integer, divisor: Integer }

// The first clue, and each later one that lowers the divisor. The last divisor is the denominator.
pub fn narrowing(puzzle: Board) -> List<Clue> {
  var found = List<Clue>(), so_far = Integer.from_int(0)
  for source in sources(puzzle) {
    value = value_of(source, puzzle)
    divisor = common_divisor(value, so_far)
    if divisor != so_far { found.push(Clue { source, value, divisor }) }
    so_far = divisor
  }

  found
}

fn sources(puzzle: Board) -> List<Source> {
  var found = List<Source>()
  for at, row in puzzle.rows {
    if row.is_bolted and row.start is some(start) {
      found.push(:bolt(at, row.times.multiplier, start))
    }
  }

  found.push(:repetition)
  for multiplier in puzzle.multipliers() { found.push(:whole_turns(multiplier)) }
  found
}

fn value_of(source: Source, puzzle: Board) -> Integer {
  base = Integer.from_int(puzzle.base)
  match source {
    :bolt(_, multiplier, start) => base.pow(puzzle.size() - start).mul_int(multiplier).sub_int(1)
    :repetition => base.pow(puzzle.size()).sub_int(1)
    :whole_turns(multiplier) => Integer.from_int(multiplier).pow(puzzle.size()).sub_int(1)
  }
}

// Euclid's algorithm. `big` has one too, but says nothing of its answer that a proof could use.
pub fn common_divisor(take one: Integer, take other: Integer) -> Integer {
  while one.div_rem_floor(other) is some(division) { (one, other) = (other, division.remainder) }
  one
}
