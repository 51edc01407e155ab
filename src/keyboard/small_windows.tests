// What's shown, and which keys act, in a window that's too small for the puzzle.
import ../helpers { sevenths }
import ./codes { enter, escape, key_for }
import ./sittings { Sitting, on_sevenths, quit_question }

test "a window that's too small says so" {
  expect Sitting.on(sevenths(), (40, 10)).look().contains("80×24")
}

// After `keys`, the window shrinks to `size`, and `unseen` is typed into it to no effect.
fn expect_ignored(keys: Str, unseen: Str, size: (Int, Int)) {
  var sitting = on_sevenths()
  before = sitting.press(keys)
  _ = sitting.resize(size)
  _ = sitting.press(unseen)
  expect sitting.resize((80, 24)) == before
}

test "the puzzle isn't thrown away behind the request for a larger window" {
  expect_ignored("142", unseen: "n{enter}", size: (60, 20))
}

test "on any screen, nothing that's typed into a window too small for it has any effect" (
  choices: List<u8>,
) {
  keys = each("14", "14t", "14/", "14n", "14?")
  unseen = choices.first_items(10).map(choice => key_for(choice)).join("")
  size = each((79, 24), (80, 23))
  expect_ignored(keys, unseen, size)
}

test "q quits at any size" {
  var sitting = Sitting.on(sevenths(), each((80, 24), (40, 10), (1, 1)))
  _ = sitting.press(each("q", "Q"))
  expect sitting.has_quit()
}

test "in a window that's too small, q asks, and can be answered" {
  var sitting = Sitting.new()
  _ = sitting.press("0")
  request = sitting.resize(each((60, 20), (24, 3)))
  expect sitting.press("q").contains(quit_question)
  expect sitting.press("n") == request and request.contains("Please enlarge this")
  _ = sitting.press("qy")
  expect sitting.has_quit()
}

test "the question about a new ring waits, unanswered, while the window is too small" {
  var sitting = Sitting.new()
  mine = sitting.press("0")
  asked = sitting.press("n{enter}")
  request = sitting.resize((60, 20))
  expect request.contains("Please enlarge this window")
  expect sitting.press(each("y", "n", "qn", "qny")) == request
  expect sitting.resize((80, 24)) == asked
  _ = sitting.press(escape)
  expect sitting.press(escape) == mine
}
