// The second lesson, which finds the ring's fraction from the puzzle alone, and divides it out.
import big { Integer }
import ./board { Board }
import ./clues { Clue }
import ./comparing
import ./digits { Digit }
import ./long_division { Fraction }
import ./numerators { Success, Survey }
import ./objections
import ./reasoning { Move }

// From `lift` on, the fraction is in lowest terms.
pub type Stage =
  | idea
  | clue(Clue, is_first: Bool, is_last: Bool)
  | numerators(Survey)
  | selection(Selection)
  | lift(fraction: Fraction, misfits: List<Move>)
  | tile(Line)
  | pointer(fraction: Fraction, row: Size, start: Size)
  | solved

pub data DivisionStep { stage: Stage, before: Board, after: Board }

// Of the player's `pieces`, this fraction's ring has `kept`, and so do those of the `tied`
// numerators.
pub data Selection {
  fraction: Fraction,
  pieces: Size,
  kept: Int,
  tied: List<Integer>,
  is_only: Bool,
}

// One line of the division: remainder × base = digit × denominator + next.
pub data Line { fraction: Fraction, seat: Size, remainder: Integer, digit: Digit, next: Integer }

pub fn teach(position: Board) -> List<DivisionStep> {
  proved require board.is_solvable(position)
  claim never panics except ["deep recursion"]
  claim terminates
  claim every step in result { board.is_same_puzzle(position, step.after) }

  // The numerators that are said to work give every valid ring, and no other.
  claim any step in result { step.stage is :numerators(_) }
  claim every step in result {
    if step.stage is :numerators(survey) { survey.is_exact(position) }
  }

  // It ends in a valid ring that no other is nearer than, and never lifts a piece of that ring.
  claim result.last() is some(last)
    and last.stage is :solved
    and is_nearest(last.after, position)
    and every step in result { board.spares(step.after, position, last.after) }

  found = clues.narrowing(position)
  survey = numerators.survey(position, found[found.size - 1].divisor)
  chosen = nearest(survey, position)

  var steps: List<DivisionStep> = [said(:idea, position)]
  for at, clue in found {
    invariant every step in steps { is_true(step, position, chosen.ring) }

    steps.push(said(:clue(clue, is_first: at == 0, is_last: at == found.size - 1), position))
  }

  spec listing = steps.size
  steps.push(said(:numerators(survey), position))
  steps.push(said(:selection(selection_of(chosen, survey, position)), position))

  fraction = chosen.fraction.in_lowest_terms()
  misfits = comparing.differences(position, chosen.ring)
  var current = comparing.without(copy position, misfits)
  if not misfits.is_empty() {
    steps.push(made(:lift(fraction, misfits), position, current))
  }

  prove every step in steps { is_true(step, position, chosen.ring) }
  steps.append(divide_out(current, fraction, chosen.ring))
  prove every step in steps { is_true(step, position, chosen.ring) }
  prove steps[listing].stage is :numerators(_)
  steps
}

// The first of the numerators that work whose ring lacks the fewest of the player's pieces.
fn nearest(survey: Survey, position: Board) -> Success {
  proved require survey.is_exact(position), board.is_solvable(position)
  claim never panics
  claim numerators.is_written_by(result.ring, result.fraction, position)
  claim is_nearest(result.ring, position)

  lifted = survey.working.map(success => comparing.differences(position, success.ring).size)
  best = lifted.find_min_by(count => count) else panic("every puzzle has a valid ring")
  prove every goal: Board {
    if board.solves(goal, position) { lifted[best] <= board.pieces_lost(position, goal) }
  } by {
    at = survey.working.find_where(success => numerators.stands_for(success.ring, goal, position))
      else 0
    board.sparing_loses_no_more(survey.working[at].ring, position, goal)
  }

  survey.working[best]
}

fn selection_of(chosen: Success, survey: Survey, position: Board) -> Selection {
  proved require survey.is_exact(position), board.is_same_puzzle(position, chosen.ring)

  pieces = comparing.differences(position, position.cleared()).size
  lifted = comparing.differences(position, chosen.ring).size
  tied = survey.working
    .filter(other => other != chosen and comparing.differences(position, other.ring).size == lifted)
    .map(other => other.fraction.numerator)
  is_only = survey.working.size == 1
  Selection { fraction: chosen.fraction, pieces, kept: pieces - lifted, tied, is_only }
}

// The steps from a part of the fraction's ring to the whole of it.
fn divide_out(kept: Board, fraction: Fraction, ring: Board) -> List<DivisionStep> {
  proved require board.leads_to(kept, ring), fraction.repeats(ring.base, board.ring_of(ring))
  claim never panics except ["deep recursion"]
  claim every step in result { adds_to(step, kept) }
  claim result.last() is some(last) and last.stage is :solved and last.after == ring

  working = fraction.divide(ring.base, ring.size())
  proof long_division.a_division_follows_the_ring(
    working,
    fraction,
    ring.base,
    board.ring_of(ring),
    ring.size(),
  )

  var steps = List<DivisionStep>(), current = kept
  for seat, digit in working.digits {
    invariant board.is_part_of(kept, current) and board.is_part_of(current, ring)
    invariant every done in 0..seat { current.seats[done] is not none }

    proof objections.a_goal_is_supplied(current, ring, seat)
    before = copy current
    if not current.place(seat, digit) { panic("what's on the ring is part of this fraction's") }

    (remainder, next) = (working.remainders[seat], working.remainders[seat + 1])
    steps.push(made(:tile(Line { fraction, seat, remainder, digit, next }), before, current))
  }

  for at, row in ring.rows {
    invariant board.is_part_of(kept, current) and board.is_part_of(current, ring)
    invariant current.seats == ring.seats
      and every done in 0..at { current.rows[done] == ring.rows[done] }

    start = row.start else panic("a valid ring has every pointer")
    before = copy current
    _ = current.point(at, start)  // A bolted pointer is there already.
    steps.push(made(:pointer(fraction, at, start), before, current))
  }

  steps.push(said(:solved, current))
  steps
}

fn said(take stage: Stage, position: Board) -> DivisionStep { made(stage, position, position) }

fn made(take stage: Stage, before: Board, after: Board) -> DivisionStep {
  DivisionStep { stage, before, after }
}

// The ring is valid, and no valid ring lacks fewer of the player's tiles and pointers.
pub spec fn is_nearest(ring: Board, position: Board) -> Bool {
  board.solves(ring, position) and every goal: Board {
    if board.solves(goal, position) {
      board.pieces_lost(position, ring) <= board.pieces_lost(position, goal)
    }
  }
}

spec fn is_true(step: DivisionStep, position: Board, ring: Board) -> Bool {
  board.spares(step.after, position, ring)
    and if step.stage is :numerators(survey) { survey.is_exact(position) }
}

spec fn adds_to(step: DivisionStep, kept: Board) -> Bool {
  board.is_part_of(kept, step.after) and step.stage is not :numerators(_)
}
