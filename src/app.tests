import ./helpers { laid, partial, puzzle }

// The board after these keys, starting with 1 and 4 on the first two seats.
fn board_after(keys: [Key]) -> Board {
  start = laid(puzzle(10, "142857", [2, 3, 4]), "14")
  var state = App.new(start, Finder.new(1), Kind { base: 10, length: :short })
  for key in keys { expect state.handle(:key(key, :plain), has_room: true) }
  state.game.board
}

test "the tiles turn both ways" {
  expect board_after([:char(each('>', '.'))]).seats == partial(".14...")
  expect board_after([:char(each('<', ','))]).seats == partial("4....1")
}

test "from either end, typing carries on inward" {
  expect board_after([:end, :char('7'), :char('5')]).seats == partial("14..57")
  expect board_after([:left, :home, :char('2'), :char('8')]).seats == partial("28....")
}

test "a tile is lifted from under the cursor" {
  expect board_after([:right, each(Key.backspace, Key.delete, Key.char('x'))]).seats
    == partial("1.....")
}

test "the pointer that's placed is the chosen product's" {
  expect board_after([:right, each(Key.down, Key.tab), :char(' ')]).rows[1].start == 1
  expect board_after([:left, :up, :char(' ')]).rows[2].start == 5
}

test "clearing takes off the tiles and the pointers, and can be undone" {
  expect board_after([:char(' '), :char('r')]) == puzzle(10, "142857", [2, 3, 4])
  expect board_after([:char(' '), :char('r'), :char('u')]) == board_after([:char(' ')])
}
