// Which of the player's tiles and pointers a valid ring lacks, and taking those off.
import ./board { Board }
import ./reasoning { Move }

// The position's tiles and pointers that the solution doesn't have.
pub fn differences(position: Board, solution: Board) -> List<Move> {
  proved require board.is_same_puzzle(position, solution)
  claim are_differences(result, position, solution)
  claim result.size == board.pieces_lost(position, solution)

  var moves = List<Move>()
  for seat, place in position.seats {
    invariant moves.size == board.tiles_lost(position, solution, seat)
    invariant every move: Move {
      moves.has(move)
        == (move is :tile(done, _) and done < seat and is_mistake(move, position, solution))
    }

    if place is some(digit) and place != solution.seats[seat] { moves.push(:tile(seat, digit)) }
  }

  for at, row in position.rows {
    invariant moves.size
      == board.tiles_lost(position, solution, position.size())
        + board.pointers_lost(position, solution, at)
    invariant every move: Move {
      moves.has(move)
        == (not (move is :pointer(later, _) and later >= at)
          and is_mistake(move, position, solution))
    }

    if row.start is some(start) and row != solution.rows[at] { moves.push(:pointer(at, start)) }
  }

  moves
}

pub fn without(take position: Board, moves: [Move]) -> Board {
  claim board.is_part_of(result, old position)
  claim every goal: Board {
    if board.is_same_puzzle(old position, goal) and are_differences(moves, old position, goal) {
      board.is_part_of(result, goal)
    }
  }

  claim every goal: Board {
    if board.is_same_puzzle(old position, goal) and are_differences(moves, old position, goal) {
      board.spares(result, old position, goal)
    }
  }

  for at, move in moves {
    invariant board.is_part_of(position, old position)
    invariant every goal: Board {
      if board.is_same_puzzle(old position, goal) and are_differences(moves, old position, goal) {
        board.spares(position, old position, goal)
      }
    }

    invariant every done in moves[..at] {
      match done {
        :tile(seat, _) => seat < position.size() and position.seats[seat] is none
        :pointer(row, _) => row < position.rows.size
          and (position.rows[row].is_bolted or position.rows[row].start is none)
      }
    }

    match move {
      :tile(seat, _) => position.lift(seat)
      :pointer(row, _) => _ = position.point(row, none)
    }
  }

  prove every goal: Board {
    if board.is_same_puzzle(old position, goal) and are_differences(moves, old position, goal) {
      board.is_part_of(position, goal)
    }
  } by {
    prove every seat, place in position.seats { place is none or place == goal.seats[seat] } by {
      prove if place is some(digit) {
        not moves.has(:tile(seat, digit)) and not is_mistake(:tile(seat, digit), old position, goal)
      }
    }

    prove every at, row in position.rows {
      row.start is none or row.start == goal.rows[at].start
    } by {
      prove if row.start is some(start) and not row.is_bolted {
        not moves.has(:pointer(at, start))
          and not is_mistake(:pointer(at, start), old position, goal)
      }
    }
  }

  position
}

pub spec fn is_mistake(move: Move, position: Board, goal: Board) -> Bool {
  reasoning.has(position, move) and not reasoning.has(goal, move)
}

pub spec fn are_differences(moves: [Move], position: Board, goal: Board) -> Bool {
  every move: Move { moves.has(move) == is_mistake(move, position, goal) }
}
