// The second lesson, which finds the ring's fraction from the puzzle alone, and divides it out.
import big { Integer }
import ./board { Board }
import ./clues { Clue }
import ./digits { Digit }
import ./lesson { Step }
import ./long_division { Ratio }
import ./numerators { Success, Survey }
import ./reasoning { Move }

// From `lift` on, the fraction is in lowest terms.
pub type Point =
  | idea
  | clue(Clue, is_first: Bool, is_last: Bool)
  | numerators(Survey)
  | choice(Choice)
  | lift(fraction: Ratio, misfits: List<Move>)
  | tile(Line)
  | pointer(fraction: Ratio, row: Size, start: Size)

// Of the player's `pieces`, this fraction's ring has `kept`, and so do those of the `tied`
// numerators.
pub data Choice { fraction: Ratio, pieces: Size, kept: Int, tied: List<Integer>, is_only: Bool }

// One line of the division: remainder × base = digit × denominator + next.
pub data Line { fraction: Ratio, seat: Size, remainder: Integer, digit: Digit, next: Integer }

pub fn teach(position: Board) -> List<Step> {
  found = clues.narrowing(position)
  survey = numerators.survey(position, found[found.size - 1].divisor)
  chosen = survey.working.min_by(success => lesson.differences(position, success.ring).size)
    else panic("every puzzle has a valid ring")

  var steps: List<Step> = [said(:idea, position)]
  for at, clue in found {
    steps.push(said(:clue(clue, is_first: at == 0, is_last: at == found.size - 1), position))
  }

  steps.push(said(:numerators(survey), position))
  steps.push(said(:choice(choice_of(chosen, survey, position)), position))

  fraction = chosen.fraction.in_lowest_terms()
  misfits = lesson.differences(position, chosen.ring)
  var current = lesson.without(copy position, misfits)
  if not misfits.is_empty() {
    steps.push(made(:lift(fraction, misfits), position, current))
  }

  place_tiles(edit current, fraction, edit steps)
  place_pointers(edit current, fraction, chosen.ring, edit steps)
  steps.push(Step { point: :solved, before: current, after: current })
  steps
}

fn choice_of(chosen: Success, survey: Survey, position: Board) -> Choice {
  pieces = lesson.differences(position, position.cleared()).size
  lifted = lesson.differences(position, chosen.ring).size
  tied = survey.working
    .filter(other => other != chosen and lesson.differences(position, other.ring).size == lifted)
    .map(other => other.fraction.numerator)
  is_only = survey.working.size == 1
  Choice { fraction: chosen.fraction, pieces, kept: pieces - lifted, tied, is_only }
}

fn place_tiles(edit current: Board, fraction: Ratio, edit steps: List<Step>) {
  working = fraction.divide(current.base, current.size())
  for seat, digit in working.digits {
    before = copy current
    if not current.place(seat, digit) { panic("what's on the ring is part of this fraction's") }

    (remainder, next) = (working.remainders[seat], working.remainders[seat + 1])
    steps.push(made(:tile(Line { fraction, seat, remainder, digit, next }), before, current))
  }
}

fn place_pointers(edit current: Board, fraction: Ratio, ring: Board, edit steps: List<Step>) {
  for at, row in ring.rows {
    start = row.start else panic("a valid ring has every pointer")
    before = copy current
    _ = current.point(at, start)  // A bolted pointer is there already.
    steps.push(made(:pointer(fraction, at, start), before, current))
  }
}

fn said(take point: Point, position: Board) -> Step { made(point, position, position) }

fn made(take point: Point, before: Board, after: Board) -> Step {
  Step { point: :by_division(point), before, after }
}
