// The next thing that can be deduced about a position, by the method that the teacher explains:
// finish any column that's ready, and otherwise work inward from both ends of N, ruling out tiles
// and pointers.
import ./board { Board }
import ./digits { Digit }
import ./objections { Objection }

pub type Move = tile(seat: Size, digit: Digit) | pointer(row: Size, start: Size)

pub type Question = tile_on(seat: Size) | pointer_of(row: Size)

pub data Rejection { move: Move, objection: Objection }

// Every answer to a question is either still open or rejected. With one left open, that's forced,
// and with none the position is a dead end.
pub data Choice { question: Question, open: List<Move>, rejected: List<Rejection> }

// A column whose digit and carry are both known, which gives the tile of an empty seat.
pub data ReadyColumn { row: Size, column: Size, seat: Size, digit: Digit }

pub type Deduction = solved | broken(Objection) | ready(ReadyColumn) | choice(Choice)

pub fn after(take position: Board, move: Move) -> Board {
  claim board.is_same_puzzle(old position, result)
  claim if is_free(old position, move) {
    adds(old position, move, result) and gaps(result) == gaps(old position) - 1
  }

  is_made = match move {
    :tile(seat, digit) => position.place(seat, digit)
    :pointer(row, start) => position.point(row, start)
  }

  if not is_made {
    panic("the teacher tries only tiles in the tray, and pointers that are free")
  }

  position
}

// How many tiles and pointers are still to be placed.
pub fn gaps(position: Board) -> Int {
  position.seats.count(seat => seat is none) + position.rows.count(row => row.start is none)
}

pub fn deduce(position: Board) -> Deduction {
  claim (result is :solved) == position.is_solved()
  claim is_sound(position, result)
  claim never panics
  claim terminates

  if position.is_solved() { return :solved }
  if objections.objection_to(position) is some(objection) { return :broken(objection) }
  if ready_column(position) is some(ready) { return :ready(ready) }

  prove not is_finished(position) by {
    if is_finished(position) { objections.a_finished_board_that_fits_is_valid(position) }
  }

  var narrowest: Choice? = none
  for at, question in questions(position) {
    invariant (narrowest is none) == (at == 0)

    choice = consider(position, question)
    if choice.open.size <= 1 { return :choice(choice) }
    if narrowest is none or (narrowest is some(best) and choice.open.size < best.open.size) {
      narrowest = choice
    }
  }

  :choice(narrowest else panic("a finished board that isn't solved has an objection"))
}

fn ready_column(position: Board) -> ReadyColumn? {
  proved require objections.settled_columns_fit(position)
  claim if result is some(ready) { keeps_every_goal(position, [:tile(ready.seat, ready.digit)]) }

  for row in 0..position.rows.size {
    start = position.rows[row].start else continue
    for at, column in reverse position.columns(row) {
      if column.top is some(top) and column.answer is none and column.carry.is_known() {
        digit = position.rows[row].times.written(top, column.carry.low)
        prove every goal: Board {
          if board.leads_to(position, goal) { goal.seats[(start + at) % position.size()] == digit }
        } by {
          board.a_column_of_the_goal(position, goal, row, at)
        }

        prove objections.column_fits(position, row, at)
        return ReadyColumn { row, column: at, seat: position.seat_under(at, start), digit }
      }
    }
  }

  none
}

fn questions(position: Board) -> List<Question> {
  claim every question in result { is_unsettled(position, question) }
  claim if result.is_empty() { is_finished(position) }

  var asked = List<Question>()
  if position.seats.find(none) is some(first) { asked.push(:tile_on(first)) }
  if position.seats.find_last_where(seat => seat is none) is some(last) {
    asked.push_unique(:tile_on(last))
  }

  for row in 0..position.rows.size {
    if position.rows[row].start is none { asked.push(:pointer_of(row)) }
  }

  asked
}

fn consider(position: Board, question: Question) -> Choice {
  proved require is_unsettled(position, question)
  claim is_fair(position, result)

  var choice = Choice { question, open: [], rejected: [] }
  moves = answers(position, question)
  for at, move in moves {
    invariant every kept in choice.open { is_free(position, kept) }
    invariant every goal: Board {
      if board.leads_to(position, goal) and has_any(goal, moves[..at]) {
        has_any(goal, choice.open)
      }
    }

    match objections.objection_to(after(copy position, move)) {
      some(objection) => choice.rejected.push(Rejection { move, objection })
      none => choice.open.push(move)
    }
  }

  choice
}

fn answers(position: Board, question: Question) -> List<Move> {
  proved require is_unsettled(position, question)
  claim keeps_every_goal(position, result) and result.size <= position.size() + 16

  match question {
    :tile_on(seat) => {
      tiles = objections.seat_digits(position)[seat].list().map(digit => Move.tile(seat, digit))
      prove every goal: Board {
        if board.leads_to(position, goal) { has_any(goal, tiles) }
      } by {
        objections.a_goal_is_supplied(position, goal, seat)
        prove tiles.has(:tile(seat, goal.seats[seat] else 0))
      }

      tiles
    }
    :pointer_of(row) => {
      pointers = List.filled_by(position.size() - 1, at => Move.pointer(row, at + 1))
      prove every goal: Board {
        if board.leads_to(position, goal) { has_any(goal, pointers) }
      } by {
        objections.starts_are_apart(goal)
        prove has(goal, pointers[(goal.rows[row].start else 0) - 1])
      }

      pointers
    }
  }
}

// Returns every valid ring that this position can become, or none if that takes more than
// `max_deductions`.
pub fn solutions(position: Board, max_deductions: Size? = none) -> List<Board>? {
  claim terminates
  claim if max_deductions is none { result is not none }
  claim if result is some(found) {
    every solution in found { solution.is_solved() and board.leads_to(position, solution) }
  }

  claim if result is some(found) {
    every goal: Board {
      if board.leads_to(position, goal) { found.has(goal) }
    }
  }

  var pending: List<Board> = [position], found = List<Board>(), allowed = max_deductions
  while pending.pop() is some(current) {
    decreases work_left(pending, position)
    invariant every solution in found { board.leads_to(position, solution) }
    invariant every next in pending { board.is_part_of(position, next) }
    invariant every goal: Board {
      if board.leads_to(position, goal) { found.has(goal) or is_ahead(pending, goal) }
    }

    if allowed == 0 { return none }
    allowed = allowed.map(count => count - 1)
    spec rest = pending
    match deduce(current) {
      :solved => {
        prove every goal: Board {
          if board.leads_to(current, goal) { goal == current }
        } by {
          board.a_valid_board_is_its_only_goal(current, goal)
        }

        found.push(current)
      }
      :broken(_) => {}
      :ready(ready) => pending.push(after(current, :tile(ready.seat, ready.digit)))
      :choice(choice) => for at, move in reverse choice.open {
        invariant work_left(pending, position)
          <= work_left(rest, position)
            + (choice.open.size - at) * work(position.size(), gaps(current) - 1)
        invariant every next in pending { board.is_part_of(position, next) }
        invariant every goal: Board {
          if is_ahead(rest, goal)
              or (board.leads_to(current, goal) and has_any(goal, choice.open[at..])) {
            is_ahead(pending, goal)
          }
        }

        pending.push(after(current, move))
      }
    }
  }

  found
}

// The board has this tile or pointer.
pub spec fn has(position: Board, move: Move) -> Bool {
  match move {
    :tile(seat, digit) => seat < position.seats.size and position.seats[seat] == digit
    :pointer(row, start) => row < position.rows.size and position.rows[row].start == start
  }
}

pub spec fn has_any(position: Board, moves: [Move]) -> Bool {
  any move in moves { has(position, move) }
}

// The move puts a tile from the tray on an empty seat, or places a pointer that's waiting.
pub spec fn is_free(position: Board, move: Move) -> Bool {
  match move {
    :tile(seat, digit) => seat < position.seats.size
      and position.seats[seat] is none
      and objections.could_seat(position, seat, digit)
    :pointer(row, start) =>
      row < position.rows.size and position.rows[row].start is none and start < position.seats.size
  }
}

// `next` is `position` with this move made, and nothing else.
pub spec fn adds(position: Board, move: Move, next: Board) -> Bool {
  board.is_part_of(position, next) and has(next, move) and every whole: Board {
    if board.is_part_of(position, whole) and has(whole, move) { board.is_part_of(next, whole) }
  }
}

// Each of the moves can be made, and every valid ring that the position can become has one.
pub spec fn keeps_every_goal(position: Board, moves: [Move]) -> Bool {
  (every move in moves { is_free(position, move) }) and every goal: Board {
    if board.leads_to(position, goal) { has_any(goal, moves) }
  }
}

// No valid ring that the position can become has this tile or pointer.
pub spec fn leads_nowhere(position: Board, move: Move) -> Bool {
  every goal: Board { not (board.leads_to(position, goal) and has(goal, move)) }
}

pub spec fn is_fair(position: Board, choice: Choice) -> Bool {
  keeps_every_goal(position, choice.open)
    and choice.open.size <= position.seats.size + 16
    and every rejection in choice.rejected { leads_nowhere(position, rejection.move) }
}

// The deduction rules out no valid ring that the position can become.
pub spec fn is_sound(position: Board, deduction: Deduction) -> Bool {
  match deduction {
    :solved => board.is_valid(position)
    :broken(_) => board.is_dead_end(position)
    :ready(ready) => keeps_every_goal(position, [:tile(ready.seat, ready.digit)])
    :choice(choice) => is_fair(position, choice)
  }
}

spec fn is_finished(position: Board) -> Bool {
  (every seat in position.seats { seat is not none })
    and every row in position.rows { row.start is not none }
}

spec fn is_unsettled(position: Board, question: Question) -> Bool {
  match question {
    :tile_on(seat) => seat < position.seats.size and position.seats[seat] is none
    :pointer_of(row) => row < position.rows.size and position.rows[row].start is none
  }
}

spec fn is_ahead(positions: [Board], goal: Board) -> Bool {
  any position in positions { board.leads_to(position, goal) }
}

// A bound on the deductions that follow from a position. No question has more answers than there
// are seats or digits.
spec fn work(seats: Int, unplaced: Int) -> Int {
  claim result >= 1
  decreases unplaced

  if unplaced < 0 or seats < 0 { 1 } else { 1 + (seats + 16) * work(seats, unplaced - 1) }
}

spec fn work_left(pending: [Board], puzzle: Board) -> Int {
  claim result >= 0

  pending.sum(position => work(puzzle.seats.size, gaps(position)))
}
