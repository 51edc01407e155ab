import ./board { Board }
import ./helpers { laid, puzzle }

fn picture(position: Board, seat: Size = 0) -> List<Text> {
  var frame = Frame.new((45, height))
  draw(edit frame, Scene { board: position, seat, row: 0 })
  frame.text().lines().map(line => Text(line.trim_end())).filter(line => not line.is_empty())
}

test "a finished product shows its leading zero, its carries and its marks" {
  expect picture(laid(puzzle(10, "076923", [3]), "076923", [4])) == [
    " seat      1  2  3  4  5  6",
    " N         0  7  6  9  2  3",
    " carry     2  2  2  0  0  0",
    "▸N×3 ✓     2  3  0  7  6  9",
    " from 5    ✓  ✓  ✓  ✓  ✓  ✓",
  ]
}

test "columns and carries fill in before the pointer is placed" {
  expect picture(laid(puzzle(10, "142857", [3]), "....57"))[2..]
    == [" carry              1  2  0", "▸N×3       ·  ·  ·  ·  ·  ·", " from ?                7  1"]
}

test "a wrong column, a wrong carry and a spill each look different" {
  expect picture(laid(puzzle(10, "142857", [3]), "4185.7", [1]))[1..] == [
    " N         4  1  8  5  ·  7",
    " spills    0  2  1     2  0",
    "▸N×3       1  8  5  ·  7  4",
    " from 2    ✗  ✗  ✓        ✗",
  ]
  expect picture(laid(puzzle(10, "142857", [3]), "152...", [1]))[4] == " from 2    ≠  ✗"
}

test "a carry that's needed but not yet settled has a question mark" {
  expect picture(laid(puzzle(10, "142857", [3]), ".42...", [1]))[2] == " carry     1  0           0"
  expect picture(laid(puzzle(10, "142857", [3]), ".4.2..", [2]))[2] == " carry     1 ?0  0        0"
}

test "a long ring scrolls to the cursor, and warns of a bad mark out of sight" {
  shown = picture(laid(puzzle(10, "0123456789".repeat(4), [2]), "9"), seat: 39)
  expect shown[0].ends_with("35        40") and shown[1].starts_with(" N      … ·")
  expect shown[3].starts_with("▸N×2    !")
}

// 2 × 1 ends in 3 with a carry of 1, but the 3 to its right gives none.
test "a column that's out of sight isn't called wrong if only its carry is off" {
  position = laid(puzzle(10, "0123456789".repeat(4), [2]), "13", [1])
  expect picture(position)[4] == " from 2   ≠"
  expect picture(position, seat: 39)[3].starts_with("▸N×2    ≠")
}

// 3 × 3 + 1 does end in 0, but it's 10, and the first column mustn't carry.
test "a first column isn't said to need a carry that would make it spill" {
  shown = picture(laid(puzzle(10, "076923", [3]), "3.0...", [2]))
  expect shown[4].starts_with(" from 3    ✗")
  expect shown[2].starts_with(" carry      ")
}

test "seat numbers of three digits don't run together in a wide window" {
  position = puzzle(10, "0123456789".repeat(11), [2])
  var frame = Frame.new((340, height))
  draw(edit frame, Scene { board: position, seat: 0, row: 0 })
  expect frame.text().lines()[0].words().has("100")
}
