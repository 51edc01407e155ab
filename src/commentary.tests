import ./digits { Digit }
import ./helpers { laid, puzzle }

fn said(seats: Str, starts: [Size] = [], multiplier: Digit = 3) -> Text {
  passage = on_game(Game.new(laid(puzzle(10, "142857", [multiplier]), seats, starts)))
  "{passage.heading} | {passage.lines.join(" | ")}"
}

expect said("......").contains("so that N×3 can")
expect said("14....", [1]).starts_with("N×3, under seat 1 | 3 × 1 + 1 = 4, so write 4 and carry 0.")
expect said("4.....").ends_with("N is too large: N×3 needs more than 6 digits.")
expect said("2....7", [1]).ends_with("3 × 7 = 21 can't end in the 2 that's read from seat 1.")
expect said("1.....", [1], 2).contains("No digit times 2, with a carry of 0, ends in the 1")

test "a carry that's off is told apart from a wrong column" {
  expect said("15....", [1])
    == "N×3, under seat 1: the carry is off | To end in the 5 that's read"
      + " from seat 2, 3 × 1 needs a carry of 2. The tiles to its right give 1."
}

test "a solution is explained by the player's own fraction" {
  expect said("142857", [1]).contains("fraction 1/7")
  expect said("285714", [1])
    .contains("fraction 2/7. Its long division passes through the remainders of 6/7")
}

test "there's something to say about every position" {
  multiplier = each(2..6)
  start = each(0..4)
  for code in 0..7 * 7 * 7 * 7 {
    var position = puzzle(6, "0135", [multiplier])
    for seat in 0..4 { _ = position.place(seat, code / 7.pow(seat) % 7) }
    _ = position.point(0, start)
    expect not on_game(Game.new(position)).heading.is_empty()
  }
}
