import ./helpers { laid, puzzle }

fn transcript(position: Board) -> List<Text> {
  lesson.teach(position).flat_map(step => {
    passage = explain(step)
    [passage.heading] + passage.lines.map(line => "  {line}")
  })
}

test "each step gives a reason for every tile that it rules out" {
  expect transcript(puzzle(10, "142857", [2, 3, 6])).first_items(6) == [
    "Seat 1 is 1",
    "  Not 2, 4, 5, 7 or 8: N×6 would need more than 6 digits.",
    "Seat 2 is 4",
    "  Not 2: under seat 1, 3 × 1 ends in 3, but there's no such tile.",
    "  Not 5: under seat 1, 2 × 1 + 1 ends in 3, but there's no such tile.",
    "  Not 7 or 8: N×6 would need more than 6 digits.",
  ]
}

test "a column is worked in the puzzle's base" {
  expect transcript(laid(puzzle(12, "2497", [2]), "...7", [1])).first_items(2) == [
    "Seat 1 is 2",
    "  In N×2, the column under seat 4 is 2 × 7 = 12 (decimal 14), so it writes 2. Counting on from"
      + " the pointer, that column is read from seat 1.",
  ]
}

test "a pointer is found by reading the product, leading zero and all" {
  expect transcript(laid(puzzle(10, "076923", [3]), "076923")) == [
    "N×3 starts at seat 5",
    "  N×3 comes to 230769.",
    "  The ring reads that way only from seat 5.",
    "Every column works",
    "  N = 076923, and each product can be read from its pointer.",
  ]
}

test "a dead end is announced, shown and taken back" {
  headings = transcript(laid(puzzle(10, "142857", [2, 3]), "..4..."))
    .filter(line => not line.starts_with(" "))
  expect headings.first_items(5) == [
    "No valid ring has all that you've placed",
    "Seat 1 is 2",
    "A dead end: no tile fits seat 2",
    "Take back what can't stay",
    "Suppose that seat 1 is 1",
  ]
}

test "every step has a heading and a reason, wherever the player has got to" (
  tiles: List<(u8, u8)>,
  start: u8?,
) {
  var position = puzzle(6, "0313452421", [2, 5])
  for (seat, tile) in tiles.first_items(4) { _ = position.place(seat % 10, tile % 6) }
  _ = position.point(0, start.map(seat => Size(seat % 10)))
  for step in lesson.teach(position) {
    passage = explain(step)
    expect not passage.heading.is_empty() and not passage.lines.is_empty()
  }
}

test "a reason is given in full where the product's pattern doesn't show it" {
  expect transcript(laid(puzzle(16, "003357BCCDE", [4, 13]), "00")).first_items(2) == [
    "A dead end",
    "  N×D would be 0·…·, which fits from no seat. From seat 2: under seat 11, D × any tray tile"
      + " can't end in the 0 on seat 1.",
  ]
}
