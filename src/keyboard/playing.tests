// Placing tiles and pointers.
import ../helpers { puzzle }
import ./codes { down, end, enter, escape, key_for, left, right, up }
import ./sittings { Sitting, on_sevenths }

test "a tile moves from the tray to the ring, and back" {
  expect on_sevenths().press("14{left}").contains("[4]")
  expect on_sevenths().press("14").contains("tray  ·   2   ·   5   7   8")
  expect on_sevenths().press("14{left}x").contains("tray  ·   2   4   5   7   8")
}

test "tiles and pointers solve the puzzle" {
  expect not on_sevenths().press("142857{right}{right} ").contains("solved")
  expect on_sevenths().press("142857{right}{right} {down}{left} ").contains("★ solved ★")
  expect on_sevenths().press("428571>{right}{up} {right}{up} ").contains("★ solved ★")
}

test "letters are tiles in either case" {
  expect Sitting.on(puzzle(12, "1AB", [2])).press("aB").contains("tray  1   ·   ·")
}

test "no run of keys breaks the screen, and the teacher can always finish" (choices: List<u8>) {
  var sitting = Sitting.on(puzzle(6, "0313452421", [2, 3, 5]))
  for choice in choices.first_items(40) {
    shown = sitting.press(key_for(choice))

    // Every screen ends with its keys.
    expect shown.contains("Esc back") or shown.contains("q quit")
    sitting.expect_drawn_truly()
  }

  // The first Esc may only dismiss a question.
  for key in [escape, escape, "t", end, enter] { _ = sitting.press(key) }
  expect sitting.state.game.board.is_solved()
}
