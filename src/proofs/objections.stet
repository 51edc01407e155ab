// Why no objection is ever raised to a position that can still become a valid ring.
part of objections

// No pointer is on N's seat, and those of different products are on different seats.
pub spec fn has_starts_apart(goal: Board) -> Bool {
  every row in goal.rows {
    row.start != 0
      and every other in goal.rows { other.start != row.start or other.times == row.times }
  }
}

// The tiles aren't all zeros, so N isn't 0, and so its multiples all differ.
pub proof fn starts_are_apart(goal: Board) {
  require board.is_valid(goal)
  claim has_starts_apart(goal)

  ring = board.ring_of(goal)
  prove goal.seats.count(seat => seat == 0) < goal.seats.size
  prove any seat in goal.seats { seat != 0 }
  arithmetic.only_zeros_spell_zero(goal.base, ring)
}

// The goal's tile for an empty seat is in the tray, since the goal would otherwise have too many.
pub proof fn a_goal_is_supplied(position: Board, goal: Board, seat: Int) {
  require board.leads_to(position, goal), 0 <= seat < position.seats.size
  claim goal.seats[seat] is some(digit) and could_seat(position, seat, digit)
  claim goal.seats[seat] is some(digit) and position.tiles.has(digit) and digit < position.base

  digit = goal.seats[seat] else 0
  count_range(goal.tiles, it => it == digit)
  if position.seats[seat] is none {
    filling_adds(position.seats.with_item_at(seat, digit), goal.seats, digit)
  }
}

proof fn filling_adds(some_seats: [Digit?], all_seats: [Digit?], digit: Digit) {
  require some_seats.size == all_seats.size
  require every seat, place in some_seats { place is none or place == all_seats[seat] }
  claim some_seats.count(seat => seat == digit) <= all_seats.count(seat => seat == digit)
}

// Each of the tests that `objection_to` makes of a row, with the goal's pointer.
spec fn passes(
  position: Board,
  goal: Board,
  row: Int,
  product: [DigitSet],
  seats: [DigitSet],
) -> Bool {
  0 <= row < goal.rows.size
    and goal.rows[row].start is some(start)
    and 1 <= start < seats.size
    and fits_from(product, seats, start)
    and every written in product {
      any digit in 0..16 { written.has(digit) and position.tiles.has(digit) }
    }
}

proof fn a_goal_passes(
  position: Board,
  goal: Board,
  row: Int,
  product: [DigitSet],
  seats: [DigitSet],
) {
  require board.leads_to(position, goal), are_seat_digits(seats, position)
  require are_written_digits(product, position, row, seats)
  claim passes(position, goal, row, product, seats)

  starts_are_apart(goal)
  start = goal.rows[row].start else 0
  prove every column, written in product {
    seat = (start + column) % seats.size
    goal.seats[seat] is some(digit)
      and written.has(digit)
      and seats[seat].has(digit)
      and position.tiles.has(digit)
  } by {
    a_goal_is_supplied(position, goal, column)
    a_goal_is_supplied(position, goal, (start + column) % seats.size)
    board.a_column_of_the_goal(position, goal, row, column)
    times = position.rows[row].times
    top = board.ring_of(goal)[column]
    carry = arithmetic.carry_from(times, board.ring_of(goal), column + 1)
    given = columns.carry_out_of(times, position.seats, column + 1)
    digit = goal.seats[(start + column) % seats.size] else 0
    prove writes(times, top, carry, column == 0, digit)
    prove top_writes(times, top, given.low, given.high + 1, column == 0, digit)
  }
}

proof fn a_row_without_a_misfit(position: Board, row: Int, product: [DigitSet], seats: [DigitSet]) {
  require are_seat_digits(seats, position), are_written_digits(product, position, row, seats)
  require position.rows[row].start is some(start) and fits_from(product, seats, start)
  claim row_fits(position, row)

  start = position.rows[row].start else 0
  prove every at in 0..position.seats.size { column_fits(position, row, at) } by {
    prove product[at].meets(seats[(start + at) % seats.size])
  }
}

// So the reasoning never runs out of things to say: a board with nothing left to place is either
// solved or open to an objection.
pub proof fn a_finished_board_that_fits_is_valid(position: Board) {
  require settled_columns_fit(position)
  require every seat in position.seats { seat is not none }
  require every row in position.rows { row.start is not none }
  claim board.is_valid(position)

  ring = board.ring_of(position)
  prove every at, row in position.rows { board.is_true_of(ring, row) } by {
    start = row.start else 0
    answer = ring[start..] + ring[..start]
    prove every column in 0..ring.size {
      total =
        row.times.multiplier * ring[column] + arithmetic.carry_from(row.times, ring, column + 1)
      total % row.times.base == answer[column] and (column > 0 or total < row.times.base)
    } by {
      columns.carry_is_settled(row.times, ring, position.seats, column + 1)
      prove column_fits(position, at, column)
    }

    arithmetic.working_columns_make_a_product(row.times, ring, answer, ring.size)
  }
}
