// A puzzle in play: the ring, the tray and a pointer for each multiplier.
//
// The seats run clockwise. The number N is read from seat 0, and each answer from its pointer.
import ./arithmetic { Times }
import ./columns { Column }
import ./digits { Base, Digit }

// One multiplication. `start` is the seat that its pointer is on, and a bolted pointer is a clue
// that can't be moved.
pub data Row { times: Times, start: Size? = none, is_bolted: Bool = false }
  where not is_bolted or start is not none

// `tiles` has the whole set, and the tray is whatever part of it isn't on a seat.
pub type Board {
  pub readonly base: Base,
  pub readonly tiles: List<Digit>,
  pub readonly seats: List<Digit?>,
  pub readonly rows: List<Row>,
}
  claim @seats.size == @tiles.size > 0 and @rows.size > 0
  claim @tiles.count(it => it == 0) < @tiles.size
  claim arithmetic.is_in_base(@base, @tiles) and columns.is_partly_in_base(@base, @seats)
  claim every row in @rows { row.times.base == @base and (row.start else 0) < @seats.size }
  // The ring never has a tile that the set doesn't.
  claim every digit in 0..16 {
    @seats.count(seat => seat == digit) <= @tiles.count(it => it == digit)
  }
  claim every method { is_same_puzzle(old self, self) }

// Both have the same tiles and products, and any bolted pointer is on the same seat.
pub spec fn is_same_puzzle(one: Board, other: Board) -> Bool {
  one.base == other.base
    and one.tiles == other.tiles
    and one.rows.size == other.rows.size
    and every at, row in one.rows {
      row.times == other.rows[at].times
        and row.is_bolted == other.rows[at].is_bolted
        and (if row.is_bolted { row.start == other.rows[at].start })
    }
}

// Returns an empty ring with a seat for each tile. A ring of zeros would be no puzzle, as every
// pointer would work anywhere.
pub fn Board.new(base: Base, tiles: [Digit], rows: [Row]) -> Board {
  require tiles.any(tile => tile > 0), rows.size > 0, tiles.all(tile => tile < base)
  require rows.all(row => row.times.base == base and (row.start else 0) < tiles.size)
  claim result.base == base and is_permutation(result.tiles, tiles) and result.rows == rows
  claim every seat in result.seats { seat is none }

  Board { base, tiles: tiles.sorted(), seats: List.filled(tiles.size, none), rows }
}

pub fn Board.size(self) -> Size { @seats.size }

// The multipliers, smallest first.
pub fn Board.multipliers(self) -> List<Digit> {
  claim result.size == @rows.size and every row in @rows { result.has(row.times.multiplier) }
  claim every multiplier in result {
    any row in @rows { row.times.multiplier == multiplier }
  }

  @rows.map(row => row.times.multiplier).sorted()
}

// How many tiles of this digit are in the tray.
pub fn Board.left(self, digit: Digit) -> Size {
  claim result + @seats.count(seat => seat == digit) == @tiles.count(it => it == digit)

  @tiles.count(it => it == digit) - @seats.count(seat => seat == digit)
}

// Puts a tile from the tray on a seat, and any tile that was there goes back. Returns false if the
// tray has no such tile.
pub fn Board.place(edit self, seat: Size, digit: Digit) -> Bool {
  require seat < @size()
  claim result == ((old self).left(digit) > 0 or (old @seats)[seat] == digit)
  claim if result { @seats[seat] == digit } else { @seats == old @seats }
  claim every other in 0..@size() { other == seat or @seats[other] == (old @seats)[other] }
  claim @rows == old @rows

  if @left(digit) == 0 { return @seats[seat] == digit }
  @seats[seat] = digit
  true
}

pub fn Board.lift(edit self, seat: Size) {
  require seat < @size()
  claim @seats == (old @seats).with_item_at(seat, none) and @rows == old @rows

  @seats[seat] = none
}

// Moves a row's pointer, or takes it off the ring. Returns false if it's bolted down.
pub fn Board.point(edit self, row: Size, start: Size?) -> Bool {
  require row < @rows.size, (start else 0) < @size()
  claim result == not (old @rows)[row].is_bolted
  claim if result { @rows[row].start == start } else { @rows == old @rows }
  claim every other in 0..@rows.size { other == row or @rows[other] == (old @rows)[other] }
  claim @seats == old @seats

  if @rows[row].is_bolted { return false }
  @rows[row].start = start
  true
}

// Turns the tiles clockwise by some seats. The pointers stay where they are, like N's.
pub fn Board.turn(edit self, steps: Int) {
  claim every seat, place in old @seats { @seats[(seat + steps).floor_mod(@size())] == place }
  claim @rows == old @rows
  claim every digit in 0..16 { @left(digit) == (old self).left(digit) }

  first = (-steps).floor_mod(@size())
  @seats = @seats[first..] + @seats[..first]
}

// Takes off everything that the player put on.
pub fn Board.cleared(self) -> Board {
  claim is_same_puzzle(self, result)
  claim every seat in result.seats { seat is none }
  claim every row in result.rows { row.is_bolted or row.start is none }

  rows = @rows.map(row => if row.is_bolted { row } else { Row { times: row.times } })
  Board { base: @base, tiles: @tiles, seats: List.filled(@size(), none), rows }
}

// The seat that a column's answer is read from, with the pointer on `start`.
pub fn Board.seat_under(self, column: Size, start: Size) -> Size { (start + column) % @size() }

// The answer as it's read from a row's pointer, which is all gaps until that's placed.
pub fn Board.answer(self, row: Size) -> List<Digit?> {
  claim result.size == @size()
  claim every column, place in result {
    place == if @rows[row].start is some(start) { @seats[(start + column) % @size()] } else { none }
  }

  start = @rows[row].start else return List.filled(@size(), none)
  @seats[start..] + @seats[..start]
}

pub fn Board.columns(self, row: Size) -> List<Column> {
  require row < @rows.size
  claim result.size == @size()
  claim if @answer(row) returns answer {
    every at, column in result {
      column == columns.column_at(@rows[row].times, @seats, answer, at)
    }
  }

  columns.columns(@rows[row].times, @seats, @answer(row))
}

// Puts each of a row's worked digits on the seat that its answer is read from, from the units
// leftward. Any that the tray has no tile for are passed over, and the first of those is returned.
pub fn Board.write_digits(edit self, row: Size) -> Digit? {
  require row < @rows.size, @rows[row].start is not none
  claim @rows == old @rows and is_part_of(old self, self)
  claim every goal: Board {
    if leads_to(old self, goal) { leads_to(self, goal) }
  }

  claim every at in 0..@size() { is_copied(old self, self, row, at) }

  start = @rows[row].start else panic("the pointer is placed")
  times = @rows[row].times
  shown = @columns(row)  // The new tiles may settle more digits, but those have to wait.

  var lacking: Digit? = none
  for at, column in reverse shown {
    invariant @rows == old @rows and is_part_of(old self, self)
    invariant every goal: Board {
      if leads_to(old self, goal) { is_part_of(self, goal) }
    }

    invariant every done in at..@size() { is_copied(old self, self, row, done) }
    invariant every later in 0..at {
      @seats[(start + later) % @size()] == (old @seats)[(start + later) % @size()]
    }

    digit = column.worked_digit(times) else continue
    prove every goal: Board {
      if leads_to(old self, goal) { goal.seats[@seat_under(at, start)] == digit }
    } by {
      a_column_of_the_goal(old self, goal, row, at)
    }

    is_placed = @place(@seat_under(at, start), digit)
    if not is_placed and lacking is none { lacking = digit }
  }

  lacking
}

// The seat that a column's answer is read from has gained the column's worked digit. Or it's as it
// was, and there's no such digit, or no tile left for it.
pub spec fn is_copied(before: Board, after: Board, row: Int, at: Int) -> Bool {
  require is_same_puzzle(before, after), 0 <= row < before.rows.size, 0 <= at < before.seats.size

  start = before.rows[row].start else return false
  seat = (start + at) % before.seats.size
  times = before.rows[row].times
  answer = before.seats[start..] + before.seats[..start]
  is_unchanged = after.seats[seat] == before.seats[seat]
  match columns.column_at(times, before.seats, answer, at).worked_digit(times) {
    some(digit) => after.seats[seat] == digit or (is_unchanged and after.left(digit) == 0)
    none => is_unchanged
  }
}

// The ring's digits, if it's full.
pub fn Board.ring(self) -> List<Digit>? {
  claim (result is none) == @seats.has(none)
  claim if result is some(ring) { columns.completes(ring, @seats) and ring == ring_of(self) }

  if @seats.has(none) { return none }
  @seats.map(seat => seat else panic("no seat is empty"))
}

// Whether the ring is full, and this row's answer is the exact product.
pub fn Board.is_right(self, row: Size) -> Bool {
  require row < @rows.size
  claim result == (@ring() is some(ring) and is_true_of(ring, @rows[row]))

  ring = @ring() else return false
  start = @rows[row].start else return false
  @rows[row].times.gives(ring, ring[start..] + ring[..start])
}

// This is judged by arithmetic alone. A board doesn't know which ring its tiles came from.
pub fn Board.is_solved(self) -> Bool {
  claim result == (@ring() is some(ring) and every row in @rows { is_true_of(ring, row) })
  claim result == is_valid(self)

  for row in 0..@rows.size {
    if not @is_right(row) { return false }
  }

  true
}

// Whether the ring is unsolved, and has a tile or a pointer of the player's own.
pub fn Board.is_half_finished(self) -> Bool {
  claim {
    has_tile = any seat in @seats { seat is not none }
    has_pointer = any row in @rows { row.start is not none and not row.is_bolted }
    result == ((has_tile or has_pointer) and not is_valid(self))
  }

  self != @cleared() and not @is_solved()
}

// The ring times the row's multiplier is the ring read from the row's pointer.
pub spec fn is_true_of(ring: [Digit], row: Row) -> Bool {
  row.start is some(start)
    and start < ring.size
    and arithmetic.is_product(row.times, ring, ring[start..] + ring[..start])
}

// `goal` is a solved board of the same puzzle, with every tile and pointer that `position` has.
pub spec fn leads_to(position: Board, goal: Board) -> Bool {
  is_valid(goal) and is_part_of(position, goal)
}

pub spec fn is_dead_end(position: Board) -> Bool {
  every goal: Board { not leads_to(position, goal) }
}

// The puzzle has a valid ring, whatever is on the board now.
pub spec fn is_solvable(position: Board) -> Bool {
  any goal: Board { is_valid(goal) and is_same_puzzle(position, goal) }
}

// `goal` is a valid ring of this puzzle, whatever is on the board now.
pub spec fn solves(goal: Board, puzzle: Board) -> Bool {
  is_valid(goal) and is_same_puzzle(puzzle, goal)
}

pub spec fn are_the_solutions(rings: [Board], puzzle: Board) -> Bool {
  (every ring in rings { solves(ring, puzzle) }) and every goal: Board {
    if solves(goal, puzzle) { rings.has(goal) }
  }
}

pub spec fn is_part_of(position: Board, whole: Board) -> Bool {
  is_same_puzzle(position, whole)
    and (every seat, place in position.seats { place is none or place == whole.seats[seat] })
    and every at, row in position.rows { row.start is none or row.start == whole.rows[at].start }
}

// How many of the position's tiles and pointers the other board doesn't have.
pub spec fn pieces_lost(position: Board, other: Board) -> Int {
  tiles_lost(position, other, position.seats.size)
    + pointers_lost(position, other, position.rows.size)
}

pub spec fn tiles_lost(position: Board, other: Board, seats: Int) -> Int {
  if not 0 < seats <= min(position.seats.size, other.seats.size) { return 0 }
  place = position.seats[seats - 1]
  tiles_lost(position, other, seats - 1)
    + Int(place is not none and place != other.seats[seats - 1])
}

pub spec fn pointers_lost(position: Board, other: Board, rows: Int) -> Int {
  if not 0 < rows <= min(position.rows.size, other.rows.size) { return 0 }
  start = position.rows[rows - 1].start
  pointers_lost(position, other, rows - 1)
    + Int(start is not none and start != other.rows[rows - 1].start)
}

// `shown` has each of the position's tiles and pointers that the goal has.
pub spec fn spares(shown: Board, position: Board, goal: Board) -> Bool {
  is_same_puzzle(position, shown)
    and is_same_puzzle(position, goal)
    and (every seat, place in position.seats {
      if place is not none and place == goal.seats[seat] { place == shown.seats[seat] }
    })
    and every at, row in position.rows {
      if row.start is not none and row.start == goal.rows[at].start {
        row.start == shown.rows[at].start
      }
    }
}

// The ring is full, and every product is true of it.
pub spec fn is_valid(position: Board) -> Bool {
  (every seat in position.seats { seat is not none })
    and every row in position.rows { is_true_of(ring_of(position), row) }
}

pub spec fn ring_of(position: Board) -> [Digit] { position.seats.map(seat => seat else 0) }

// While the tiles and a row's pointer are part of a valid ring, none of that row's columns is
// marked wrong or blamed for its carry.
pub proof fn a_valid_start_is_never_blamed(
  board: Board,
  row: Size,
  ring: [Digit],
  start: Size,
  at: Size,
) {
  require row < board.rows.size, at < board.size(), start < board.size()
  require arithmetic.is_in_base(board.base, ring), columns.completes(ring, board.seats)
  require board.rows[row].start is none or board.rows[row].start == start
  require arithmetic.is_product(board.rows[row].times, ring, ring[start..] + ring[..start])
  claim if board.columns(row) returns shown {
    shown[at].mark(board.rows[row].times) is :open | :works
  }

  columns.true_digits_are_never_blamed(
    board.rows[row].times,
    ring,
    ring[start..] + ring[..start],
    board.seats,
    board.answer(row),
    at,
  )
}

// Each column of a goal writes the tile that it's read from, with a carry that the position allows.
pub proof fn a_column_of_the_goal(position: Board, goal: Board, row: Int, at: Int) {
  require leads_to(position, goal), 0 <= row < goal.rows.size, 0 <= at < goal.seats.size
  claim {
    times = position.rows[row].times
    given = columns.carry_out_of(times, position.seats, at + 1)
    carry = arithmetic.carry_from(times, ring_of(goal), at + 1)
    total = times.multiplier * ring_of(goal)[at] + carry
    given.low <= carry <= given.high
      and goal.rows[row].start is some(start)
      and goal.seats[(start + at) % goal.seats.size] == total % times.base
      and (if at == 0 { total < times.base })
  }

  ring = ring_of(goal)
  start = goal.rows[row].start else 0
  times = position.rows[row].times
  columns.carry_is_in_range(times, ring, position.seats, at + 1)
  arithmetic.every_column_works(times, ring, ring[start..] + ring[..start], at)
}

pub proof fn sparing_loses_no_more(shown: Board, position: Board, goal: Board) {
  require spares(shown, position, goal)
  claim pieces_lost(position, shown) <= pieces_lost(position, goal)
}

pub proof fn a_part_loses_nothing(position: Board, whole: Board) {
  require is_same_puzzle(position, whole)
  claim (pieces_lost(position, whole) == 0) == is_part_of(position, whole)
}

pub proof fn a_valid_board_is_its_only_goal(position: Board, goal: Board) {
  require is_valid(position), is_part_of(position, goal)
  claim goal == position
}
