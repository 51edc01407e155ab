// Placing tiles and pointers.
import ../helpers { puzzle }
import ./codes { down, end, enter, escape, home, key_for, left, right, tab, up }
import ./sittings { Sitting, expect_says, on_sevenths }

test "a tile moves from the tray to the ring, and back" {
  expect on_sevenths().press("14{left}").contains("[4]")
  expect on_sevenths().press("14").contains("tray  ·   2   ·   5   7   8")
  expect on_sevenths().press("14{left}x").contains("tray  ·   2   4   5   7   8")
}

test "tiles and pointers solve the puzzle" {
  expect not on_sevenths().press("142857{right}{right} ").contains("solved")
  expect on_sevenths().press("142857{right}{right} {down}{left} ").contains("★ solved ★")
  expect on_sevenths().press("428571>{right}{up} {right}{up} ").contains("★ solved ★")
}

// README.md has this example.
test "the first puzzle of seed 1 is solved a product at a time" {
  var sitting = Sitting.new()
  expect_says(sitting.press("076923{left}{left} "), [
    "N×3 ✓",
    "from 5",
    "N×3 is right. ↑ and ↓ choose another product.",
  ])
  expect_says(sitting.press("{tab}{right} "), ["Solved!", "N×4 ✓", "from 6", "fraction 1/13"])
}

test ". and , turn the tiles" {
  var sitting = Sitting.new()
  expect sitting.ring_after("07.") == "·07···"
  expect sitting.ring_after(",,") == "7····0"
  expect sitting.look().contains("N is too large: N×3 needs more than 6 digits.")
}

test "a tile replaces the one on its seat, and typing that same one only moves the cursor on" {
  var sitting = Sitting.new()
  expect sitting.ring_after("07{home}2") == "27····"
  expect sitting.look().contains("tray  0   ·   3   6   ·   9")
  expect not sitting.press("7").contains("Every 7") and sitting.state.game.cursor == 2
  expect sitting.ring_after("U") == "07····"
}

test "two pointers can share a seat, and each is lifted alone" {
  var sitting = Sitting.new()
  shared = sitting.press("{right}{right} {tab} ")
  expect shared.count("from 3") == 2 and shared.contains("×4+")
  sitting.expect_drawn_truly()

  expect sitting.press(tab).contains("▸N×3")
  expect_says(sitting.press(" "), ["from ?", "from 3"])
  expect sitting.state.game.board.rows.map(row => row.start) == [none, some(2)]
}

test "letters are tiles in either case" {
  expect Sitting.on(puzzle(12, "1AB", [2])).press("aB").contains("tray  1   ·   ·")
}

test "no run of keys breaks the screen, and the teacher can always finish" (choices: List<u8>) {
  var sitting = Sitting.on(puzzle(6, "0313452421", [2, 3, 5]))
  for choice in choices.first_items(40) {
    shown = sitting.press(key_for(choice))

    // Every screen ends with its keys.
    expect shown.contains("Esc back") or shown.contains("q quit")
    sitting.expect_drawn_truly()
  }

  // The first Esc may only dismiss a question.
  for key in [escape, escape, "t", end, enter] { _ = sitting.press(key) }
  expect sitting.state.game.board.is_solved()
}
