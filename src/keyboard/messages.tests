// How long a message such as "This puzzle has no 5 tile" stays.
import extra/tui { Key, Mods }
import ../board { Board }
import ../helpers { sevenths }
import ./codes {
  alt_a, alt_y, ctrl_a, ctrl_h, ctrl_left, ctrl_y, end, page_down, pasted, right, shift_tab, tab,
}
import ./sittings { Sitting, no_digits_message, on_sevenths, paste_message }

test "a refusal is shown until the next key" {
  expect on_sevenths().press("3").contains("This puzzle has no 3 tile")
  expect not on_sevenths().press("3{right}").contains("no 3 tile")
}

test "the message about pasting goes at any key, even one that does nothing" {
  var sitting = Sitting.new(), other = Sitting.new()
  expect sitting.press("0{pasted("7")}").contains(paste_message)
  keys = each("7", "z", "qn", page_down, ctrl_h, alt_y, ctrl_y)
  expect sitting.press(keys) == other.press("0{keys}")
}

test "both of w's own messages go at any key, even one that does nothing" {
  (before, message) = each(("3", "Place the pointer of N×3 first"), (" ", no_digits_message))
  var sitting = Sitting.new(), other = Sitting.new()
  expect sitting.press("{before}w").contains(message)
  keys = each("7", "z", "qn", page_down, ctrl_h, alt_y, ctrl_y)
  expect sitting.press(keys) == other.press("{before}{keys}")
}

test "a message goes at a key with Shift, Ctrl or Alt" {
  var sitting = Sitting.new()
  before = sitting.look()
  expect sitting.press(each("5", "u")) != before
  expect sitting.press(each(shift_tab, ctrl_left, alt_a, ctrl_a)) == before
}

test "w's message about a tile goes at Shift-Tab" {
  var sitting = Sitting.new()
  expect sitting.press("{end}7 w").contains("This puzzle has no 1 tile")
  expect not sitting.press(shift_tab).contains("no 1 tile") and sitting.ring_after("") == "·····7"
}

test "after any key, whatever is held with it, it's as if there had been no message" (
  key: Key,
  mods: Mods,
) {
  (keys, cause, message) = each(
    ("", "f", "F isn't a digit"),
    ("", "3", "has no 3 tile"),
    ("1", "1", "Every 1 is on the ring"),
    ("", " ", "bolted down"),
    (tab, "w", "Place the pointer"),
    ("", "w", "no digits to write"),
    ("", "u", "nothing to undo"),
    ("", pasted("1"), "Pasting isn't"),
  )
  var rows = sevenths().rows
  rows[0] = board.Row { times: rows[0].times, start: 2, is_bolted: true }
  bolted = Board.new(10, sevenths().tiles, rows)
  var told = Sitting.on(bolted), untold = Sitting.on(bolted)
  expect told.press("{keys}{cause}").contains(message) and not untold.press(keys).contains(message)
  expect told.press_with(key, mods) == untold.press_with(key, mods)
}

test "the message about pasting outlasts a change of size" {
  var sitting = Sitting.new()
  _ = sitting.press(pasted("y"))
  _ = sitting.resize((60, 20))
  _ = sitting.press(pasted(""))
  expect sitting.resize((80, 24)).contains(paste_message)
}
