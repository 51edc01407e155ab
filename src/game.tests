import ./helpers { number, partial, puzzle, sevenths }
import ./model

fn after_typing(text: Str, take game: Game = Game.new(sevenths())) -> Game {
  for digit in number(text) { game.place(digit) }
  game
}

test "the cursor carries on the way it was last moved" {
  var game = after_typing("14")
  for _ in 0..3 { game.move_cursor(:anticlockwise) }
  expect after_typing("75", game).board.seats == partial("14..57")
}

test "a tile that's refused says why, and leaves the cursor" {
  expect after_typing("A").message == :not_in_base(10)
  expect after_typing("3").message == :no_such_tile(3)
  expect after_typing("11").message == :all_placed(1) and after_typing("11").cursor == 1
}

test "a pointer is put down and picked up with the same action" {
  var game = after_typing("1")
  game.choose_row(-1)
  game.toggle_pointer()
  expect game.board.rows[1].start == 1
  game.toggle_pointer()
  expect game.board.rows[1].start is none
}

type Action =
  | place(Digit)
  | move(Direction)
  | choose
  | lift
  | point
  | turn(Direction)
  | clear
  | write

test "no tile is lost, and undo leads back through every position" (actions: List<Action>) {
  var game = Game.new(puzzle(10, "0112", [2, 3])), positions: List<Board> = [game.board]
  for action in actions {
    match action {
      :place(digit) => game.place(digit % 4)
      :move(direction) => game.move_cursor(direction)
      :choose => game.choose_row(1)
      :lift => game.lift()
      :point => game.toggle_pointer()
      :turn(direction) => game.turn(direction)
      :clear => game.clear()
      :write => game.write_digits()
    }

    var everything = game.board.seats.filter_map(seat => seat)
    for digit in 0..16 { everything.grow_by(game.board.left(digit), digit) }
    expect everything.sorted() == number("0112")
    if positions.last() != game.board { positions.push(game.board) }
  }

  for position in reverse positions {
    expect game.board == position
    game.undo()
  }

  expect game.message == :no_undo
}

// What a player would do by hand: walk to the seat of each digit that's shown, and type it. Returns
// the board, and the first message.
fn copied_by_hand(position: Board, row: Size) -> (Board, Message?) {
  if position.rows[row].start is none { return (position, :no_pointer) }
  sums = model.sums(position, row)
  if sums.all(sum => sum.digit_shown() is none) { return (position, :no_digits) }

  var game = Game.new(position), first_message: Message? = none
  for sum in reverse sums {
    digit = sum.digit_shown() else continue
    while sum.answer_seat != game.cursor { game.move_cursor(:anticlockwise) }
    game.place(Digit(digit))
    first_message = first_message else game.message
  }

  (game.board, first_message)
}

test "on every kind of puzzle, writing is the same as copying by hand, and is one undo" {
  set_time_limit(120s)
  var dealt = helpers.deal_each_kind(seed: 700) else return
  for round in 0..16 {
    position = dealt.position(round % 4)
    var game = Game.new(position)
    game.choose_row(dealt.rng.below(4))
    game.move_cursor(Direction.all[dealt.rng.below(2)])
    before = game

    game.write_digits()
    expect (game.board, game.message) == copied_by_hand(position, before.row)
    expect (game.cursor, game.direction, game.row) == (before.cursor, before.direction, before.row)
    expect game.past.size == Int(game.board != position)
    game.undo()
    expect game.board == position
  }
}
