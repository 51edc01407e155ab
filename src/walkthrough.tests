import ./helpers { laid, puzzle }

// One puzzle that takes guesses, and one whose columns each give the next digit.
fn each_position() -> Board {
  each(puzzle(6, "0313452421", [2]), laid(puzzle(10, "142857", [5, 2]), "", [5]))
}

fn expect_cursor_on(move: reasoning.Move, shown: Scene) {
  match move {
    :tile(seat, digit) => expect shown.seat == seat and shown.board.seats[seat] == digit
    :pointer(row, start) => expect shown.seat == start and shown.row == row
  }
}

test "in t's lesson, the cursor is on whatever a step places" {
  position = each_position()
  var place = Walkthrough.by_reasoning(position)
  for at, step in chain.teach(position).steps {
    place.go_to(at)
    shown = place.scene()
    if step.point.move() is some(move) { expect_cursor_on(move, shown) }
  }
}

test "in the lesson in long division, the cursor is on whatever a step places" {
  position = each_position()
  var place = Walkthrough.by_division(position)
  for at, step in division.teach(position) {
    place.go_to(at)
    shown = place.scene()
    match step.stage {
      :tile(line) => expect_cursor_on(:tile(line.seat, line.digit), shown)
      :pointer(_, row, start) => expect_cursor_on(:pointer(row, start), shown)
      else => {}
    }
  }
}

test "a skip passes over a run of column work, and no more" {
  position = laid(puzzle(10, "142857", [5, 2]), ".....7", [5])
  steps = chain.teach(position).steps
  expect steps[0].point is :ready(_) and steps[5].point is :forced(_)

  var place = Walkthrough.by_reasoning(position)
  place.skip()
  expect place.at == 5
}

test "a skip from the last step stays there" {
  position = each_position()
  var place = each(Walkthrough.by_reasoning(position), Walkthrough.by_division(position))
  place.go_to(place.size() - 1)
  place.skip()
  expect place.at == place.size() - 1
}
