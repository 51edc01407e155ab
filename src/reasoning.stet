// The next thing that can be deduced about a position, by the method that the teacher explains:
// finish any column that's ready, and otherwise work inward from both ends of N, ruling out tiles
// and pointers.
import ./board { Board }
import ./digits { Digit }
import ./objections { Objection }

pub type Move = tile(seat: Size, digit: Digit) | pointer(row: Size, start: Size)

pub type Question = tile_on(seat: Size) | pointer_of(row: Size)

pub data Rejection { move: Move, objection: Objection }

// Every answer to a question is either still open or rejected. With one left open, that's forced,
// and with none the position is a dead end.
pub data Choice { question: Question, open: List<Move>, rejected: List<Rejection> }

// A column whose digit and carry are both known, which gives the tile of an empty seat.
pub data ReadyColumn { row: Size, column: Size, seat: Size, digit: Digit }

pub type Deduction = solved | broken(Objection) | ready(ReadyColumn) | choice(Choice)

pub fn after(take position: Board, move: Move) -> Board {
  is_made = match move {
    :tile(seat, digit) => position.place(seat, digit)
    :pointer(row, start) => position.point(row, start)
  }

  if not is_made {
    panic("the teacher tries only tiles in the tray, and pointers that are free")
  }

  position
}

pub fn deduce(position: Board) -> Deduction {
  claim (result is :solved) == position.is_solved()

  if position.is_solved() { return :solved }
  if objections.objection_to(position) is some(objection) { return :broken(objection) }
  if ready_column(position) is some(ready) { return :ready(ready) }

  var narrowest: Choice? = none
  for question in questions(position) {
    choice = consider(position, question)
    if choice.open.size <= 1 { return :choice(choice) }
    if narrowest is none or (narrowest is some(best) and choice.open.size < best.open.size) {
      narrowest = choice
    }
  }

  :choice(narrowest else panic("a finished board that isn't solved has an objection"))
}

fn ready_column(position: Board) -> ReadyColumn? {
  for row in 0..position.rows.size {
    start = position.rows[row].start else continue
    for at, column in reverse position.columns(row) {
      if column.top is some(top) and column.answer is none and column.carry.is_known() {
        digit = position.rows[row].times.written(top, column.carry.low)
        return ReadyColumn { row, column: at, seat: position.seat_under(at, start), digit }
      }
    }
  }

  none
}

fn questions(position: Board) -> List<Question> {
  var asked = List<Question>()
  if position.seats.find(none) is some(first) { asked.push(:tile_on(first)) }
  if position.seats.find_last_where(seat => seat is none) is some(last) {
    asked.push_unique(:tile_on(last))
  }

  for row in 0..position.rows.size {
    if position.rows[row].start is none { asked.push(:pointer_of(row)) }
  }

  asked
}

fn consider(position: Board, question: Question) -> Choice {
  var choice = Choice { question, open: [], rejected: [] }
  for move in answers(position, question) {
    match objections.objection_to(after(copy position, move)) {
      some(objection) => choice.rejected.push(Rejection { move, objection })
      none => choice.open.push(move)
    }
  }

  choice
}

fn answers(position: Board, question: Question) -> List<Move> {
  match question {
    :tile_on(seat) =>
      objections.seat_digits(position)[seat].list().map(digit => Move.tile(seat, digit))
    :pointer_of(row) => List.filled_by(position.size() - 1, at => Move.pointer(row, at + 1))
  }
}

// Returns every valid ring that this position can become, or none if that takes more than
// `max_deductions`.
pub fn solutions(position: Board, max_deductions: Int = Int.max_value()) -> List<Board>? {
  claim if result is some(found) {
    every solution in found { solution.is_solved() }
  }

  var pending: List<Board> = [position], found = List<Board>(), deductions = 0
  while pending.pop() is some(current) {
    if deductions == max_deductions { return none }
    deductions += 1
    match deduce(current) {
      :solved => found.push(current)
      :broken(_) => {}
      :ready(ready) => pending.push(after(current, :tile(ready.seat, ready.digit)))
      :choice(choice) => for move in reverse choice.open { pending.push(after(current, move)) }
    }
  }

  found
}
