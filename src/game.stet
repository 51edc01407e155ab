// The player's side of a puzzle: the cursor, the chosen product, and what can be undone.
import ./board { Board }
import ./digits { Digit }

// Why a key or a paste did nothing, or why `w` left a digit unwritten.
pub type Message =
  | not_in_base(Digit)
  | no_such_tile(Digit)
  | all_placed(Digit)
  | bolted
  | no_pointer
  | no_digits
  | no_undo
  | pasted

pub table Direction | step: Int {
  clockwise         | 1
  anticlockwise     | -1
}

// After a tile is placed, the cursor carries on in `direction`, the way it was last moved. So N can
// be typed from the left, or worked out from the units. `message` stays until it's cleared, which
// the app does at the next key.
pub type Game {
  pub readonly board: Board,
  pub readonly cursor: Size = 0,
  pub readonly row: Size = 0,
  pub readonly message: Message? = none,
  direction: Direction = :clockwise,
  past: List<Frozen<Board>> = [],
}
  claim @cursor < @board.size() and @row < @board.rows.size
  claim every earlier in @past { board.is_same_puzzle(@board, earlier) }
  // No action, not even undo, changes the set of tiles or the products, or moves a bolted pointer.
  claim every method { board.is_same_puzzle(old @board, @board) }

pub fn Game.new(take puzzle: Board) -> Game { Game { board: puzzle } }

pub fn Game.refuse_paste(edit self) { @message = :pasted }
pub fn Game.clear_message(edit self) { @message = none }

pub fn Game.move_cursor(edit self, direction: Direction) {
  @direction = direction
  @cursor = (@cursor + direction.step).floor_mod(@board.size())
}

pub fn Game.jump_to_end(edit self, is_last: Bool) {
  @cursor = if is_last { @board.size() - 1 } else { 0 }
  @direction = if is_last { :anticlockwise } else { :clockwise }
}

pub fn Game.choose_row(edit self, step: Int) { @row = (@row + step).floor_mod(@board.rows.size) }

pub fn Game.place(edit self, digit: Digit) {
  claim @board.rows == old @board.rows
  claim @board.seats
    == if (old @board).left(digit) > 0 {
      (old @board.seats).with_item_at(old @cursor, digit)
    } else {
      old @board.seats
    }

  var next = @board
  if next.place(@cursor, digit) {
    @adopt(next)
    @move_cursor(@direction)
  } else {
    @message = why_tray_lacks(@board, digit)
  }
}

// Copies the digits under the chosen product onto the ring, as far as the tray allows.
pub fn Game.write_digits(edit self) {
  claim if @board.rows[@row].start is none {
    @board == old @board
  } else {
    every at in 0..@board.size() { board.is_copied(old @board, @board, @row, at) }
  }

  claim @cursor == old @cursor and @direction == old @direction and @row == old @row

  // Nothing on the ring is disturbed, and no valid ring is ruled out.
  claim @board.rows == old @board.rows and board.is_part_of(old @board, @board)
  claim every goal: Board {
    if board.leads_to(old @board, goal) { board.leads_to(@board, goal) }
  }

  // All that's written is one step to undo, and nothing is none.
  claim if @board == old @board {
    @past == old @past
  } else {
    @past == old @past + [Frozen.of(old @board)]
  }

  if @board.rows[@row].start is none {
    @message = :no_pointer
    return
  }

  var next = @board
  if next.write_digits(@row) is some(lacking) {
    @message = why_tray_lacks(next, lacking)
  } else if next == @board {
    @message = :no_digits
  }

  @adopt(next)
}

fn why_tray_lacks(position: Board, digit: Digit) -> Message {
  if digit >= position.base { return :not_in_base(digit) }
  if position.tiles.has(digit) { :all_placed(digit) } else { :no_such_tile(digit) }
}

pub fn Game.lift(edit self) {
  claim @board.seats == (old @board.seats).with_item_at(@cursor, none)
    and @board.rows == old @board.rows

  var next = @board
  next.lift(@cursor)
  @adopt(next)
}

// Brings the chosen product's pointer to the cursor, or takes it off if it's there already.
pub fn Game.toggle_pointer(edit self) {
  claim @board.seats == old @board.seats
  claim every at, row in old @board.rows {
    if at != @row or row.is_bolted {
      @board.rows[at] == row
    } else if row.start == @cursor {
      @board.rows[at].start is none
    } else {
      @board.rows[at].start == @cursor
    }
  }

  var next = @board
  start: Size? = if next.rows[@row].start == @cursor { none } else { @cursor }
  if next.point(@row, start) { @adopt(next) } else { @message = :bolted }
}

pub fn Game.turn(edit self, direction: Direction) {
  claim @board.rows == old @board.rows
  claim every seat, place in old @board.seats {
    @board.seats[(seat + direction.step).floor_mod(@board.size())] == place
  }

  var next = @board
  next.turn(direction.step)
  @adopt(next)
}

pub fn Game.clear(edit self) {
  claim every seat in @board.seats { seat is none }
  claim every row in @board.rows { row.is_bolted or row.start is none }

  @adopt(@board.cleared())
}

// Moves to another position of the same puzzle, as one step that can be undone.
pub fn Game.adopt(edit self, take next: Board) {
  require next.tiles == @board.tiles, next.rows.size == @board.rows.size
  proved require board.is_same_puzzle(@board, next)
  claim @board == next

  if next != @board { @past.push(Frozen.of(replace(edit @board, next))) }
}

pub fn Game.undo(edit self) {
  claim if (old @past).size > 0 { old @past == @past + [Frozen.of(@board)] }

  match @past.pop() {
    some(earlier) => @board = earlier.into_owned()
    none => @message = :no_undo
  }
}

// An empty ring is never half-finished, so it's judged by the one that undo would bring back.
pub fn Game.has_work_to_lose(self) -> Bool {
  claim result == has_work_to_lose(self)

  if @board != @board.cleared() { return @board.is_half_finished() }
  @past.last() is some(earlier) and earlier.is_half_finished()
}

// The ring is half-finished, or it's empty and one undo would bring back one that is.
pub spec fn has_work_to_lose(played: Game) -> Bool {
  is_empty = (every seat in played.board.seats { seat is none })
    and every row in played.board.rows { row.is_bolted or row.start is none }
  played.board.is_half_finished()
    or (is_empty and played.past.last() is some(earlier) and earlier.is_half_finished())
}
