import ./helpers { laid, sevenths }

fn objection(seats: Str, starts: [Size] = []) -> Objection? {
  objection_to(laid(sevenths(), seats, starts))
}

expect objection("4.....") == :spills(1)
expect objection(".....2") == :no_tile(1, 5)
expect objection("1...27") == :unreadable(1)
expect objection("......", [0]) == :shared_seat(0)
expect objection("......", [2, 2]) == :shared_seat(0)

test "a column's digit has to be on its seat, or still in the tray" {
  expect objection(".5...7", [2]) == :misfit(0, 5)
  expect objection("...4.7", [2]) == :misfit(0, 5)
}

test "there's no objection to any part of a valid ring" {
  kept = each(0..64)
  ring = each("142857", "285714")
  var seats = ""
  for seat in 0..6 {
    seats.push(if (kept >> seat) % 2 == 1 { ring[seat] } else { '.' })
  }

  starts: List<Size> = [2, 1]
  expect objection(seats, starts[..each(0..3)]) is none
}
