// Ctrl-H and Ctrl-J, which some terminals send for Backspace and Enter.
import ../helpers
import ./codes { backspace, ctrl_h, ctrl_j, end, enter, left, right }
import ./sittings { Act, Sitting }

test "Ctrl-H lifts a tile, and steps back in a lesson" {
  var playing = Sitting.new(), learning = Sitting.new()
  expect playing.press("07{left}{ctrl_h}").contains("tray  ·   2   3   6   7   9")
  expect playing.state.game.board.seats == helpers.partial("0.....")
  expect learning.press("t{right}{ctrl_h}").contains("step 1 of")
}

test "Ctrl-J keeps a lesson's board, deals from the menu, and only dismisses a question" {
  var learning = Sitting.new(), dealing = Sitting.new(), asking = Sitting.new()
  expect learning.press("t{end}{ctrl_j}").contains("Solved!")
  expect dealing.press("n{ctrl_j}").contains("tray  1   3   4   5   6   8")

  mine = asking.press("0")
  expect asking.press("q{ctrl_j}") == mine and not asking.has_quit()
}

// After `keys`, and then after each act, `alias` does just what `usual` does.
fn expect_same_key(alias: Str, usual: Str, keys: Str, acts: [Act]) {
  var one = Sitting.new(), other = Sitting.new()
  expect one.press("{keys}{alias}") == other.press("{keys}{usual}")
  for act in acts.first_items(10) {
    expect one.act(act) == other.act(act)
    expect one.press(alias) == other.press(usual)
  }
}

test "on every screen, Ctrl-H does just what Backspace does" (acts: List<Act>) {
  expect_same_key(
    ctrl_h,
    backspace,
    each("07{left}", "0t{end}", "0n", "0?", "0q", "0n{enter}"),
    acts,
  )
}

test "on every screen, Ctrl-J does just what Enter does" (acts: List<Act>) {
  keys = each("07", "5", "0t{end}", "0/{end}", "n", "0n", "0?", "0q", "0n{enter}")
  expect_same_key(ctrl_j, enter, keys, acts)
}
