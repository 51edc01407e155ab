// How long a message such as "This puzzle has no 5 tile" stays.
import extra/tui { Key, Mods }
import ../board { Board, Row }
import ../helpers { sevenths }
import ./codes {
  alt_a, alt_y, ctrl_a, ctrl_h, ctrl_left, ctrl_y, end, page_down, pasted, right, shift_tab, tab,
}
import ./sittings { Sitting, no_digits_message, paste_message }

fn with_a_bolt() -> Sitting {
  var rows = sevenths().rows
  rows[0] = Row { times: rows[0].times, start: 2, is_bolted: true }
  Sitting.on(Board.new(10, sevenths().tiles, rows))
}

// Two runs that are the same, except that `told` is showing a message.
data Twins { told: Sitting, untold: Sitting }

// The test that calls this runs once for each way to get a message.
fn each_message() -> Twins {
  (is_bolted, keys, cause, message) = each(
    (false, "", "5", "This puzzle has no 5 tile"),
    (false, "{end}7 ", "w", "This puzzle has no 1 tile"),
    (false, "3", "w", "Place the pointer of N×3 first"),
    (false, " ", "w", no_digits_message),
    (false, "", "u", "nothing to undo"),
    (false, "0", pasted("7"), paste_message),
    (true, "", "f", "F isn't a digit"),
    (true, "", "3", "This puzzle has no 3 tile"),
    (true, "1", "1", "Every 1 is on the ring"),
    (true, "", " ", "bolted down"),
    (true, tab, "w", "Place the pointer"),
    (true, "", "w", "no digits to write"),
    (true, "", "u", "nothing to undo"),
    (true, "", pasted("1"), paste_message),
  )
  start = if is_bolted { with_a_bolt() } else { Sitting.new() }
  var twins = Twins { told: start, untold: start }
  expect twins.told.press("{keys}{cause}").contains(message)
  expect not twins.untold.press(keys).contains(message)
  twins
}

test "a message goes at the next key, even one that does nothing or a q that I go back from" {
  var twins = each_message()
  keys = each("7", right, ctrl_h, "z", page_down, "qn")
  expect twins.told.press(keys) == twins.untold.press(keys)
}

test "a key with Shift, Ctrl or Alt takes the message away, and does nothing else" {
  var twins = each_message()
  key = each(shift_tab, ctrl_left, ctrl_a, ctrl_y, alt_a, alt_y)
  expect twins.told.press(key) == twins.untold.look()
}

test "after any key, whatever is held with it, it's as if there had been no message" (
  key: Key,
  mods: Mods,
) {
  var twins = each_message()
  expect twins.told.press_with(key, mods) == twins.untold.press_with(key, mods)
}

test "the message about pasting outlasts a change of size" {
  var sitting = Sitting.new()
  _ = sitting.press(pasted("y"))
  _ = sitting.resize((60, 20))
  _ = sitting.press(pasted(""))
  expect sitting.resize((80, 24)).contains(paste_message)
}

test "a key that's typed into a window that's too small leaves the message" {
  var sitting = Sitting.new()
  told = sitting.press("5")
  _ = sitting.resize((60, 20))
  _ = sitting.press("0")
  expect sitting.resize((80, 24)) == told and told.contains("This puzzle has no 5 tile")
  expect sitting.ring_after("0") == "0·····" and not sitting.look().contains("no 5 tile")
}

test "q still acts in a window that's too small, so it takes the message away" {
  var sitting = Sitting.new()
  untold = sitting.press("0")
  expect sitting.press("5") != untold
  _ = sitting.resize((60, 20))
  _ = sitting.press("qn")
  expect sitting.resize((80, 24)) == untold
}
