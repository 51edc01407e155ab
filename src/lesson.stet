// A whole chain of reasoning, from the player's own position to a valid ring.
import ./board { Board }
import ./objections { Objection }
import ./reasoning { Choice, Move, ReadyColumn }

pub type Point =
  | ready(ReadyColumn)
  | forced(Choice)
  | suppose(Choice)  // Several answers are open, so the first is tried.
  | retry(tried: Move, next: Move, is_last: Bool)
  | broken(Objection)
  | stuck(Choice)               // Every answer is rejected.
  | warn(mistakes: List<Move>)  // The player's position is a dead end, as the next steps show.
  | take_back(mistakes: List<Move>)
  | solved

// `supposed` has the guesses that this step depends on, outermost first.
pub data Step { point: Point, before: Board, after: Board, supposed: List<Move> = [] }

pub fn teach(position: Board) -> List<Step> {
  var steps = List<Step>()
  if follow(position, [], none, edit steps) { return steps }

  mistakes = fewest_mistakes(position)
  mended = without(position, mistakes)
  if steps.size > 1 {
    steps.insert(0, Step { point: :warn(mistakes), before: position, after: position })
  }

  steps.push(Step { point: :take_back(mistakes), before: position, after: mended })
  if not follow(mended, [], none, edit steps) { panic("what's left is part of a valid ring") }
  steps
}

// Whether the lesson from this position reaches a valid ring in so many steps.
pub fn is_solved_within(position: Board, max_steps: Int) -> Bool {
  var steps = List<Step>()
  follow(position, [], max_steps, edit steps)
}

// Adds the steps that lead on from `start`, and returns whether they reach a valid ring.
fn follow(start: Board, supposed: [Move], max_steps: Int?, edit steps: List<Step>) -> Bool {
  var current = start
  loop {
    if max_steps is some(limit) and steps.size >= limit { return false }
    point: Point = match reasoning.deduce(current) {
      :solved => :solved
      :broken(objection) => :broken(objection)
      :ready(ready) => :ready(ready)
      :choice(choice) if choice.open.is_empty() => :stuck(choice)
      :choice(choice) if choice.open.size == 1 => :forced(choice)
      :choice(choice) => return try_each(current, choice, supposed, max_steps, edit steps)
    }

    before = copy current
    if point.move() is some(move) { current = reasoning.after(current, move) }
    steps.push(Step { point, before, after: current, supposed })
    if point.move() is none { return point is :solved }
  }
}

fn try_each(
  fork: Board,
  choice: Choice,
  supposed: [Move],
  max_steps: Int?,
  edit steps: List<Step>,
) -> Bool {
  for at, move in choice.open {
    // Once the others have failed, the last answer is no longer a guess.
    is_last = at == choice.open.size - 1
    var guesses = copy supposed
    if not is_last { guesses.push(move) }

    point: Point = if at == 0 {
      :suppose(choice)
    } else {
      :retry(choice.open[at - 1], move, is_last)
    }

    after = reasoning.after(copy fork, move)
    steps.push(Step { point, before: fork, after, supposed: guesses })
    if follow(after, guesses, max_steps, edit steps) { return true }
  }

  false
}

// What this point puts on the ring.
pub fn Point.move(self) -> Move? {
  match self {
    :ready(ready) => Move.tile(ready.seat, ready.digit)
    :forced(choice) | :suppose(choice) => choice.open.first()
    :retry(_, next, _) => next
    :broken(_) | :stuck(_) | :warn(_) | :take_back(_) | :solved => none
  }
}

// Where a position differs from the valid ring that's nearest to it.
fn fewest_mistakes(position: Board) -> List<Move> {
  rings = reasoning.solutions(position.cleared()) else panic("the search has no limit")
  rings.map(ring => differences(position, ring)).min_by(mistakes => mistakes.size)
    else panic("every puzzle has a valid ring")
}

fn differences(position: Board, solution: Board) -> List<Move> {
  var moves = List<Move>()
  for seat, place in position.seats {
    if place is some(digit) and place != solution.seats[seat] { moves.push(:tile(seat, digit)) }
  }

  for at, row in position.rows {
    if row.start is some(start) and row != solution.rows[at] { moves.push(:pointer(at, start)) }
  }

  moves
}

fn without(take position: Board, moves: [Move]) -> Board {
  for move in moves {
    match move {
      :tile(seat, _) => position.lift(seat)
      :pointer(row, _) => _ = position.point(row, none)
    }
  }

  position
}
