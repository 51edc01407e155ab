// The help, and the keys that are named in play.
import ../helpers { puzzle }
import ./codes { pasted }
import ./sittings { Sitting, expect_says, on_sevenths, paste_message }

test "the help opens and closes without touching the ring" {
  expect on_sevenths().press("1?").contains("How to play")
  expect on_sevenths().press("1?4") == on_sevenths().press("1")
}

test "h opens the help too, and the tile that closes it isn't placed" {
  var sitting = Sitting.new()
  expect sitting.press("07.,,h").contains("How to play")
  expect sitting.ring_after("2") == "7····0" and not sitting.look().contains("How to play")
}

test "the help names every key that lifts a tile, and still fits" {
  shown = on_sevenths().press("?")
  expect shown.contains("Backspace  lift a tile") and shown.contains("Delete x   also lift a tile")
  expect shown.contains("scroll the words") and shown.contains("the way you last moved it.")
}

test "the help names w, and none of it is covered or cut off" {
  expect_says(on_sevenths().press("?"), [
    "How to play",
    "142857 × 3 = 428571.",
    "A to F are the digits 10 to 15.",
    "the column works",
    "or else ≠ if one has ≠",
    "move around the ring",
    "w          write the digits under the chosen product onto the ring",
    "the way you last moved it.",
    "Esc back",
  ])
}

test "the key line fits, and names this base's digits" {
  expect on_sevenths().look().contains("0-9 tile") and on_sevenths().look().contains("q quit")
  expect Sitting.on(puzzle(12, "2497", [2])).look().contains("0-B tile")
}

test "/ is named in play, beside the longest message, and in the help" {
  expect on_sevenths().look().contains("/ for long division")
  expect_says(on_sevenths().press(pasted("1")), [paste_message, "/ for long division", "q quit"])
  expect_says(on_sevenths().press("?"), ["/          teach me by long division", "find a new ring"])
}
