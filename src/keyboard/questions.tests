// The questions that are asked before a ring is lost.
import ../board { Board }
import ../finder { Length }
import ../game { Game }
import ../helpers
import ./codes {
  alt_y, backspace, ctrl_l, ctrl_y, down, end, enter, escape, game_keys, left, page_down, shift_tab,
  up,
}
import ./sittings { Act, Sitting, quit_question, ring_question }

test "q asks before it loses a half-finished ring" {
  var sitting = Sitting.new()
  shown = sitting.press("07q")
  expect not sitting.has_quit() and shown.contains(quit_question)
}

test "a new ring asks before it replaces a half-finished one" {
  var sitting = Sitting.new()
  expect sitting.press("07n{enter}").contains(ring_question)
}

test "a ring that's just been cleared is asked about, and can still be brought back" {
  var sitting = Sitting.new()
  expect sitting.press("{end}329rq").contains(quit_question)
  expect sitting.press(" r<n{enter}").contains(ring_question)
  _ = sitting.press(" {escape}")
  expect sitting.ring_after("u") == "···923" and not sitting.has_quit()
  _ = sitting.press("rqy")
  expect sitting.has_quit()
}

test "q asks however the ring was emptied" {
  keys = each("0{left}{backspace}", "  ", "0r", "0r7u")
  var sitting = Sitting.new(each(Length.short, Length.long))
  expect sitting.press("{keys}q").contains(quit_question) and not sitting.has_quit()
}

test "nothing asks if my own ring is solved, or is empty with no half-finished one to undo to" {
  (length, keys) = each(
    (Length.short, ""),
    (Length.short, "r"),
    (Length.short, "0u"),
    (Length.short, "t "),
    (Length.short, "t{end}{enter}"),
    (Length.short, "t{end}{enter}r"),
    (Length.short, "0t{end}{enter}"),
    (Length.long, ""),
  )
  var quitting = Sitting.new(length), dealing = Sitting.new(length)
  _ = quitting.press("{keys}q")
  expect quitting.has_quit()

  _ = dealing.press("{keys}{escape}")
  expect dealing.press("n{down}{enter}").contains("seats, in base 11")
}

test "choosing a kind that has no rings doesn't ask" {
  var sitting = Sitting.new()
  before = sitting.press("0n{up.repeat(4)}")
  expect sitting.press(enter) == before and before.contains("There's no short ring in base 6")
  expect sitting.press("q").contains(quit_question)
}

test "any other key only dismisses the question about quitting, and y quits" {
  var sitting = Sitting.new()
  one_tile = sitting.press("0")
  two_tiles = sitting.press("7")
  expect sitting.press("q").contains("y means yes. Any other key goes back.")
  expect sitting.press("6") == two_tiles
  expect sitting.press("qq") == two_tiles
  expect sitting.press("u{left}") == one_tile and not sitting.has_quit()
  _ = sitting.press(each("qy", "QY"))
  expect sitting.has_quit()
}

test "going back from a new ring keeps mine, and doesn't change what's dealt next" {
  var sitting = Sitting.new(), fresh = Sitting.new()
  mine = sitting.press("07")
  choices = sitting.press("n")
  expect sitting.press(enter).contains("y means yes. Any other key goes back.")
  expect sitting.press(enter) == choices and choices.contains("A new short ring in base 10")
  expect sitting.press(escape) == mine

  dealt = sitting.press(each("n y", "n{enter}Y"))
  expect dealt == fresh.press("n{enter}") and dealt.contains("tray  1   3   4   5   6   8")
}

test "on every screen, each key but y goes back to just what was there" {
  (keys, asking) =
    each((" ", "q"), ("0t{end}", "q"), ("0?", "q"), ("0n{down}", "q"), ("0n{down}", enter))
  var sitting = Sitting.new()
  before = sitting.press(keys)
  unusual: List<Text> = ["q", page_down, alt_y, ctrl_y, shift_tab, backspace, ctrl_l]
  for answer in unusual + game_keys() {
    expect sitting.press(asking).contains(if asking == "q" { quit_question } else { ring_question })
    expect sitting.press(answer) == before and not sitting.has_quit()
  }
}

test "a question leaves the words scrolled as they were, and they still scroll afterwards" {
  var sitting = Sitting.new(:long)
  top = sitting.press("1t")
  scrolled = sitting.press(down)
  expect scrolled != top and sitting.press("q").contains(quit_question)
  expect sitting.press(up) == scrolled
  expect sitting.press(up) == top
}

fn has_pieces(position: Board) -> Bool {
  position.seats.any(seat => seat is not none)
    or position.rows.any(row => row.start is not none and not row.is_bolted)
}

// This goes by the words of NOTES.md, and uses none of the program's own tests of a board.
fn has_work_to_lose(take played: Game) -> Bool {
  if not has_pieces(played.board) { played.undo() }
  has_pieces(played.board) and not helpers.multiplies_out(played.board)
}

test "a half-finished ring is only lost by a y to a question that's on the screen" (
  acts: List<Act>,
) {
  var sitting = Sitting.new()
  var shown = sitting.press(
    each("07", " ", "0t{end}", "0/{end}", "0n", "0?", "07rn", "  ", "0{left}xt", "t{end}{enter}")
  )
  for act in acts.first_items(30) {
    mine = sitting.state.game
    was_in_menu = sitting.state.mode is :choosing(_)
    asked = replace(edit shown, sitting.act(act))

    now = sitting.state.game
    is_replaced = now.board.tiles != mine.board.tiles or (was_in_menu and now != mine)
    if has_work_to_lose(mine) {
      expect sitting.has_quit() == (act is :yes and asked.contains(quit_question))
      expect is_replaced == (act is :yes and asked.contains(ring_question))
    }

    if sitting.has_quit() { return }
    expect has_work_to_lose(now) or not shown.contains("and lose this")
  }
}
