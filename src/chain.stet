// t's lesson: a whole chain of reasoning, from the player's own position to a valid ring.
import ./board { Board }
import ./comparing
import ./objections { Objection }
import ./reasoning { Choice, Move, ReadyColumn }
import ./turning

pub type Point =
  | ready(ReadyColumn)
  | forced(Choice)
  | suppose(Choice)  // Several answers are open, so the first is tried.
  | retry(tried: Move, next: Move, is_last: Bool)
  | broken(Objection)
  | stuck(Choice)               // Every answer is rejected.
  | warn(mistakes: List<Move>)  // The player's position is a dead end, as the next steps show.
  | take_back(mistakes: List<Move>)
  | solved

// `supposed` has the guesses that this step depends on, outermost first.
pub data ChainStep { point: Point, before: Board, after: Board, supposed: List<Move> = [] }

// From a dead end, a `turn` would make all that the player has placed part of a valid ring.
pub data Chain { turn: Int?, steps: List<ChainStep> }

pub fn teach(position: Board) -> Chain {
  proved require board.is_solvable(position)
  claim never panics except ["deep recursion"]
  claim terminates
  claim every step in result.steps {
    is_sound(step) and board.is_same_puzzle(position, step.after)
  }

  claim result.steps.last() is some(last) and last.point is :solved and last.after.is_solved()

  // Nothing that would work is taken back.
  claim if not board.is_dead_end(position) { ends_in_a_goal(position, result.steps) }

  // It names the best turn out of a dead end, if there is one.
  claim if board.is_dead_end(position) {
    turning.is_best(result.turn, position)
  } else {
    result.turn is none
  }

  var steps = List<ChainStep>()
  if follow(position, [], none, edit steps) { return Chain { turn: none, steps } }

  rings = reasoning.solutions(position.cleared()) else panic("the search has no limit")
  mistakes = fewest_mistakes(position, rings)
  mended = comparing.without(position, mistakes)
  if steps.size > 1 {
    steps.insert(0, ChainStep { point: :warn(mistakes), before: position, after: position })
  }

  steps.push(ChainStep { point: :take_back(mistakes), before: position, after: mended })
  if not follow(mended, [], none, edit steps) { panic("what's left is part of a valid ring") }

  Chain { turn: turning.best_turn(position, rings), steps }
}

// Whether the lesson from this position reaches a valid ring in so many steps.
pub fn is_solved_within(position: Board, max_steps: Int) -> Bool {
  claim if result { board.is_solvable(position) }

  var steps = List<ChainStep>()
  follow(position, [], max_steps, edit steps)
}

// Adds the steps that lead on from `start`, and returns whether they reach a valid ring.
fn follow(start: Board, supposed: [Move], max_steps: Int?, edit steps: List<ChainStep>) -> Bool {
  claim never panics except ["deep recursion"]
  claim terminates
  decreases (reasoning.gaps(start), 1)
  claim if result { ends_in_a_goal(start, steps) }
  claim if max_steps is none and not result { board.is_dead_end(start) }
  claim if max_steps is none and are_sound(old steps, start) { are_sound(steps, start) }

  var current = start
  loop {
    decreases reasoning.gaps(current)
    invariant board.is_part_of(start, current) and reasoning.gaps(current) <= reasoning.gaps(start)
    invariant every goal: Board {
      if board.leads_to(start, goal) { board.leads_to(current, goal) }
    }

    invariant if max_steps is none and are_sound(old steps, start) { are_sound(steps, start) }

    // Each gap takes a step, and saying that it's solved takes one more.
    if max_steps is some(limit) and steps.size + reasoning.gaps(current) >= limit { return false }
    point: Point = match reasoning.deduce(current) {
      :solved => :solved
      :broken(objection) => :broken(objection)
      :ready(ready) => :ready(ready)
      :choice(choice) if choice.open.is_empty() => :stuck(choice)
      :choice(choice) if choice.open.size == 1 => :forced(choice)
      :choice(choice) => return try_each(current, choice, supposed, max_steps, edit steps)
    }

    before = copy current
    if point.move() is some(move) { current = reasoning.after(current, move) }
    steps.push(ChainStep { point, before, after: current, supposed })
    if point.move() is none { return point is :solved }
  }
}

fn try_each(
  fork: Board,
  choice: Choice,
  supposed: [Move],
  max_steps: Int?,
  edit steps: List<ChainStep>,
) -> Bool {
  proved require reasoning.is_fair(fork, choice)
  claim never panics except ["deep recursion"]
  decreases (reasoning.gaps(fork), 0)
  claim if result { ends_in_a_goal(fork, steps) }
  claim if max_steps is none and not result { board.is_dead_end(fork) }
  claim if max_steps is none and are_sound(old steps, fork) { are_sound(steps, fork) }

  for at, move in choice.open {
    invariant if max_steps is none {
      every tried in choice.open[..at] { reasoning.leads_nowhere(fork, tried) }
    }

    invariant if max_steps is none and are_sound(old steps, fork) { are_sound(steps, fork) }

    // Once the others have failed, the last answer is no longer a guess.
    is_last = at == choice.open.size - 1
    var guesses = copy supposed
    if not is_last { guesses.push(move) }

    point: Point = if at == 0 {
      :suppose(choice)
    } else {
      :retry(choice.open[at - 1], move, is_last)
    }

    after = reasoning.after(copy fork, move)
    steps.push(ChainStep { point, before: fork, after, supposed: guesses })
    if follow(after, guesses, max_steps, edit steps) { return true }
  }

  false
}

// What this point puts on the ring.
pub fn Point.move(self) -> Move? {
  match self {
    :ready(ready) => Move.tile(ready.seat, ready.digit)
    :forced(choice) | :suppose(choice) => choice.open.first()
    :retry(_, next, _) => next
    :broken(_) | :stuck(_) | :warn(_) | :take_back(_) | :solved => none
  }
}

// Where a position differs from the valid ring that's nearest to it.
fn fewest_mistakes(position: Board, rings: [Board]) -> List<Move> {
  proved require board.is_solvable(position), board.are_the_solutions(rings, position)
  claim never panics
  claim any goal: Board {
    board.is_valid(goal)
      and board.is_same_puzzle(position, goal)
      and comparing.are_differences(result, position, goal)
  }

  rings.map(ring => comparing.differences(position, ring)).min_by(mistakes => mistakes.size)
    else panic("every puzzle has a valid ring")
}

// What the step says is true of every valid ring that its position can become.
pub spec fn is_sound(step: ChainStep) -> Bool {
  if step.point.move() is some(move) and not reasoning.has(step.after, move) { return false }
  match step.point {
    :ready(_) => loses_no_goal(step)
    :forced(choice) => reasoning.is_fair(step.before, choice) and loses_no_goal(step)
    :suppose(choice) => reasoning.is_fair(step.before, choice)
    :retry(tried, _, is_last) =>
      reasoning.leads_nowhere(step.before, tried) and (if is_last { loses_no_goal(step) })
    :broken(_) | :stuck(_) | :warn(_) => board.is_dead_end(step.before)
    :take_back(_) => board.is_dead_end(step.before) and not board.is_dead_end(step.after)
    :solved => board.is_valid(step.after)
  }
}

spec fn loses_no_goal(step: ChainStep) -> Bool {
  every goal: Board {
    if board.leads_to(step.before, goal) { board.leads_to(step.after, goal) }
  }
}

spec fn are_sound(steps: [ChainStep], puzzle: Board) -> Bool {
  every step in steps { is_sound(step) and board.is_same_puzzle(puzzle, step.after) }
}

pub spec fn ends_in_a_goal(position: Board, steps: [ChainStep]) -> Bool {
  steps.last() is some(last) and last.point is :solved and board.leads_to(position, last.after)
}
