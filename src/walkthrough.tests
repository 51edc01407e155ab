import ./helpers { laid, puzzle }

test "the cursor is on whatever a step places" {
  guessed = puzzle(6, "0313452421", [2])
  chained = laid(puzzle(10, "142857", [5, 2]), "", [5])
  position = each(guessed, chained)
  var place = each(Walkthrough.by_reasoning(position), Walkthrough.by_division(position))
  for at in 0..place.size() {
    place.go_to(at)
    shown = place.scene()
    match place.step().point.move() {
      some(:tile(seat, digit)) => expect shown.seat == seat and shown.board.seats[seat] == digit
      some(:pointer(row, start)) => expect shown.seat == start and shown.row == row
      none => {}
    }
  }
}

test "a skip passes over a run of column work, and no more" {
  var place = Walkthrough.by_reasoning(laid(puzzle(10, "142857", [5, 2]), ".....7", [5]))
  expect place.step().point is :ready(_)
  place.skip()
  expect place.at == 5 and place.step().point is :forced(_)
}
