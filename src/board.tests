import ./helpers { laid, number, partial, puzzle, sevenths }

expect laid(sevenths(), "142857", [2, 1]).is_solved()

test "every tile and every pointer has to be right" {
  expect not laid(sevenths(), "142857", [2]).is_solved()
  expect not laid(sevenths(), "142857", [1, 2]).is_solved()
  expect not laid(sevenths(), "14285.", [2, 1]).is_solved()
  expect not laid(sevenths(), "142875", [2, 1]).is_solved()
}

test "a ring that the puzzle wasn't made from is accepted" {
  expect laid(sevenths(), "285714", [2, 1]).is_solved()
  expect laid(puzzle(10, "076923", [3, 4]), "230769", [4, 5]).is_solved()
}

test "a tile can be placed only while the tray has one" {
  var board = laid(puzzle(10, "1123", [2]), "11..")
  expect board.left(1) == 0 and not board.place(2, 1) and not board.place(2, 9)
  expect board.place(0, 1) and board.place(0, 2)
  expect board.left(1) == 1 and board.seats == partial("21..")

  board.lift(0)
  expect board.left(2) == 1
}

test "turning moves the tiles and leaves the pointers" {
  var board = laid(sevenths(), "428571", [2, 1])
  board.turn(1)
  expect board.is_solved()

  board.turn(-2)
  expect board.seats == partial("285714")
}

test "an answer is the ring read from its pointer" {
  board = laid(sevenths(), "14...7", [2])
  expect board.answer(0) == partial("...714") and board.answer(1) == partial("......")
}

test "a bolted pointer stays through everything" {
  bolted = Row { times: Times { base: 10, multiplier: 5 }, start: 5, is_bolted: true }
  var board = Board.new(10, number("142857"), [bolted, sevenths().rows[0]])
  empty = board
  expect not board.point(0, 2) and not board.point(0, none)
  expect laid(board, "142857", [5, 2]).cleared() == empty
}

test "worked digits are written from the pointer on, and those that they settle have to wait" {
  var board = laid(sevenths(), "....57", [2])
  expect board.write_digits(0) is none and board.seats == partial("14..57")
  expect board.write_digits(0) is none and board.seats == partial("142.57")
}

test "a digit with no tile in the tray is passed over, and the rest are written" {
  // 2 × 28 is 56, and 2 × 15 is 30.
  (seats, lacking, written) = each(("....28", 6, "5...28"), ("....15", 0, "....15"))
  var board = laid(sevenths(), seats, [2])
  expect board.write_digits(0) == lacking and board.seats == partial(written)
}

test "the last tile of a digit goes to the column that's nearer the units" {
  // 2 × 11 is 22, but there's only one 2.
  var board = laid(puzzle(10, "1123", [2]), "..11", [2])
  expect board.write_digits(0) == 2 and board.seats == partial(".211")
}
