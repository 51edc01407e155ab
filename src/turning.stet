// Finds a turn of the tiles that gets the player out of a dead end. A turn is a number of seats
// clockwise, so a negative one goes the other way.
import ./board { Board }
import ./comparing

// The shortest turn that makes the position part of one of these rings, and clockwise on a tie.
pub fn best_turn(position: Board, rings: [Board]) -> Int? {
  proved require board.is_dead_end(position), board.are_the_solutions(rings, position)
  claim is_best(result, position)
  claim never panics
  claim terminates

  for presses in 1..position.size() {
    invariant every turn: Int {
      if turn.abs() < presses { not mends(turn, position) }
    }

    if fits_when_turned(position, presses, rings) { return presses }
    if fits_when_turned(position, -presses, rings) { return -presses }
  }

  prove every turn: Int { not mends(turn, position) } by {
    whole_circles_do_nothing(turn, position)
  }

  none
}

fn fits_when_turned(position: Board, turn: Int, rings: [Board]) -> Bool {
  proved require board.are_the_solutions(rings, position), -position.size() < turn < position.size()
  claim result == mends(turn, position)
  claim never panics

  var turned = copy position
  turned.turn(turn)
  prove every goal: Board {
    board.leads_to(turned, goal) == turns_into(turn, position, goal)
  } by {
    the_turned_board_fits(turn, position, turned, goal)
  }

  prove every ring in rings {
    (board.pieces_lost(turned, ring) == 0) == board.is_part_of(turned, ring)
  } by {
    board.a_part_loses_nothing(turned, ring)
  }

  rings.any(ring => comparing.differences(turned, ring).is_empty())
}

// After this turn, every tile and pointer of the position is where the valid ring `goal` has it.
spec fn turns_into(turn: Int, position: Board, goal: Board) -> Bool {
  board.solves(goal, position)
    and (every seat, place in position.seats {
      place is none or place == goal.seats[(seat + turn).floor_mod(position.seats.size)]
    })
    and every at, row in position.rows { row.start is none or row.start == goal.rows[at].start }
}

spec fn mends(turn: Int, position: Board) -> Bool {
  any goal: Board { turns_into(turn, position, goal) }
}

// A turn is named exactly when one mends the position. The one that's named does, and any other
// that does is longer, or as long and anticlockwise.
pub spec fn is_best(named: Int?, position: Board) -> Bool {
  turn = named else return every other: Int { not mends(other, position) }
  mends(turn, position) and every other: Int {
    if mends(other, position) {
      turn.abs() < other.abs() or (turn.abs() == other.abs() and turn >= other)
    }
  }
}

proof fn whole_circles_do_nothing(turn: Int, position: Board) {
  claim mends(turn, position) == mends(turn.floor_mod(position.seats.size), position)

  size = position.seats.size
  prove every seat in 0..size {
    (seat + turn).floor_mod(size) == (seat + turn.floor_mod(size)).floor_mod(size)
  }
}

proof fn the_turned_board_fits(turn: Int, position: Board, turned: Board, goal: Board) {
  require board.is_same_puzzle(position, turned), turned.rows == position.rows
  require -position.seats.size < turn < position.seats.size
  require every seat, place in position.seats {
    turned.seats[(seat + turn).floor_mod(position.seats.size)] == place
  }

  claim board.leads_to(turned, goal) == turns_into(turn, position, goal)

  size = position.seats.size
  prove every seat, place in turned.seats {
    from = (seat - turn).floor_mod(size)
    (from + turn).floor_mod(size) == seat and place == position.seats[from]
  }
}
