// What a paste does, on a terminal that marks it.
import ../helpers
import ./codes { end, enter, pasted }
import ./sittings { Act, Sitting, paste_message, quit_question }

test "a paste places nothing, and says so until the next key" {
  var sitting = Sitting.new()
  shown = sitting.press(pasted("076923"))
  expect shown.contains(paste_message) and shown.count("○") == 6
  expect not sitting.press("0").contains(paste_message)
  expect sitting.state.game.board.seats == helpers.partial("0.....")
  expect sitting.press("q{pasted("y")}").contains(quit_question) and not sitting.has_quit()
}

test "a paste gets its message in play, and changes nothing else on any screen" (
  acts: List<Act>,
  choices: List<u8>,
) {
  keys = each("", "07", "t{end}{enter}", "0t", "0n", "0?", "0q", "0n{enter}")
  var sitting = Sitting.new(), unpasted = Sitting.new()
  expect sitting.press(keys) == unpasted.press(keys)
  for act in acts.first_items(5) { expect sitting.act(act) == unpasted.act(act) }
  if sitting.has_quit() { return }

  before = sitting.look()
  mine = sitting.state.game.board
  text =
    choices.first_items(10).map(choice => ["y", "q", "0", "7", "n", enter][choice % 6]).join("")
  after = sitting.press(pasted(text))
  expect sitting.state.game.board == mine and not sitting.has_quit()
  if before.contains("Space pointer") and not before.contains(quit_question) {
    expect after.contains(paste_message)
  } else {
    expect after == before and sitting.resize((80, 24)) == unpasted.resize((80, 24))
  }
}
