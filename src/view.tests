import random
import extra/tui { Key, Mods }
import ./finder { Length }
import ./helpers { puzzle }
import ./keyboard/codes {
  alt_a, alt_y, backspace, ctrl_a, ctrl_h, ctrl_j, ctrl_l, ctrl_left, ctrl_y, down, end, enter,
  escape, game_keys, key_for, left, page_down, pasted, right, shift_tab, tab, up,
}
import ./keyboard/sittings {
  Act, Sitting, expect_says, no_digits_message, paste_message, quit_question, ring_question,
  words_on,
}
import ./lesson

fn sevenths() -> Board { puzzle(10, "142857", [2, 3]) }

fn on_sevenths() -> Sitting { Sitting.on(sevenths()) }

test "the ring starts empty, with its tiles in the tray" {
  shown = on_sevenths().look()
  expect shown.count("○") == 6 and shown.contains("×2 ×3")
  expect shown.contains("tray  1   2   4   5   7   8")
}

test "a tile moves from the tray to the ring, and back" {
  expect on_sevenths().press("14{left}").contains("[4]")
  expect on_sevenths().press("14").contains("tray  ·   2   ·   5   7   8")
  expect on_sevenths().press("14{left}x").contains("tray  ·   2   4   5   7   8")
}

test "tiles and pointers solve the puzzle" {
  expect not on_sevenths().press("142857{right}{right} ").contains("solved")
  expect on_sevenths().press("142857{right}{right} {down}{left} ").contains("★ solved ★")
  expect on_sevenths().press("428571>{right}{up} {right}{up} ").contains("★ solved ★")
}

test "letters are tiles in either case" {
  expect Sitting.on(puzzle(12, "1AB", [2])).press("aB").contains("tray  1   ·   ·")
}

test "a long ring shows the seats near the cursor, and counts its tiles" {
  shown = Sitting.on(puzzle(10, "0123456789".repeat(4), [2])).press(left)
  expect shown.count("○") == 17 and shown.contains("+23") and shown.contains("×4  ×4")
}

test "a window that's too small says so" {
  expect Sitting.on(sevenths(), (40, 10)).look().contains("80×24")
}

test "a refusal is shown until the next key" {
  expect on_sevenths().press("3").contains("This puzzle has no 3 tile")
  expect not on_sevenths().press("3{right}").contains("no 3 tile")
}

test "the teacher shows one step at a time, on the board" {
  first = on_sevenths().press("1t")
  expect first.contains("Seat 2 is 4") and first.contains("[4]") and first.contains("step 1 of 8")
  expect on_sevenths().press("1t  {left}").contains("step 2 of 8")
  expect on_sevenths().press("1t{left}").contains("step 1 of 8")
  expect on_sevenths().press("1t{end} ").contains("step 8 of 8")
}

test "a lesson changes the player's board only if it's kept, and that can be undone" {
  expect on_sevenths().press("1t{end}{escape}") == on_sevenths().press("1")
  expect on_sevenths().press("1t{end}{enter}").contains("Solved!")
  expect on_sevenths().press("1t{end}{enter}u") == on_sevenths().press("1")
}

test "a step that rests on a guess says so" {
  expect on_sevenths().press("t ").contains("(This supposes that seat 1 is 1.)")
}

test "a step that rests on several guesses names them all" {
  position = puzzle(6, "0313452421", [2])
  steps = lesson.teach(position)
  at = steps.find_where(
    step => step.supposed.size > 1 and step.point is not :suppose(_) | :retry(_, _, _)
  ) else panic("no step rests on several guesses")
  guesses = steps[at].supposed.map(guess => teacher.statement(position, guess))
  expect Sitting.on(position, (200, 40))
    .press("t{right.repeat(at)}")
    .contains("(This supposes that {words.listed(guesses, "and")}.)")
}

test "Tab skips the proof of a dead end" {
  expect on_sevenths().press("{right}{right}4t{tab}").contains("Lift the 4 on seat 3.")
}

test "the menu finds a ring in another base, and remembers the choice" {
  expect on_sevenths().press("n").contains("[6 seats]")
  expect on_sevenths().press("n{down}{down}{right}{enter}").contains("seats, in base 12")
  expect on_sevenths()
    .press("n{down}{down}{right}{enter}n")
    .contains("A new medium ring in base 12")
}

test "leaving the menu, or choosing a kind that doesn't exist, keeps the puzzle" {
  expect on_sevenths().press("14n{down}{escape}") == on_sevenths().press("14")
  expect on_sevenths().press("14n{up.repeat(9)}{enter}").contains("There's no short ring in base 6")
  expect on_sevenths().press("14n{up.repeat(9)}{enter}{escape}") == on_sevenths().press("14")
}

test "the help opens and closes without touching the ring" {
  expect on_sevenths().press("1?").contains("How to play")
  expect on_sevenths().press("1?4") == on_sevenths().press("1")
}

test "the key line fits, and names this base's digits" {
  expect on_sevenths().look().contains("0-9 tile") and on_sevenths().look().contains("q quit")
  expect Sitting.on(puzzle(12, "2497", [2])).look().contains("0-B tile")
}

test "the lights run only around a solved ring" {
  var sitting = on_sevenths()
  shown = sitting.press(each("142857", "t{end}{enter}"))
  colored = sitting.frame().runs()
  expect sitting.wait(light_beat) == shown
  expect (sitting.frame().runs() != colored) == sitting.state.game.board.is_solved()
}

test "no run of keys breaks the screen, and the teacher can always finish" (choices: List<u8>) {
  var sitting = Sitting.on(puzzle(6, "0313452421", [2, 3, 5]))
  for choice in choices.first_items(40) {
    shown = sitting.press(key_for(choice))

    // Every screen ends with its keys.
    expect shown.contains("Esc back") or shown.contains("q quit")
    sitting.expect_drawn_truly()
  }

  // The first Esc may only dismiss a question.
  for key in [escape, escape, "t", end, enter] { _ = sitting.press(key) }
  expect sitting.state.game.board.is_solved()
}

test "every kind of dealt puzzle is drawn as it stands, in play and in a lesson" {
  set_time_limit(120s)
  base = each(6..=16)
  dealt = helpers.deal(base, each(Length.all), seed: 400 + base) else return
  var rng = random.new(base)
  for position in [dealt.goals[0]] + List.filled_by(8, at => dealt.position(at % 4, edit rng)) {
    var sitting = Sitting.on(position)
    _ = sitting.press(right.repeat(rng.below(position.size())) + down.repeat(rng.below(4)))
    sitting.expect_drawn_truly()
    _ = sitting.resize((81 + rng.below(280), 24))
    sitting.expect_drawn_truly()

    _ = sitting.resize((80, 24))
    _ = sitting.press("t{right.repeat(rng.below(10))}")
    sitting.expect_drawn_truly()
  }
}

test "a ring of any size is drawn truly from every seat, with its leading zeros" {
  set_time_limit(120s)
  size = each(4..=22)
  tiles = "000123456789ABCDEF0123"[..size]
  var sitting = Sitting.on(helpers.laid(puzzle(16, tiles, [2, 3, 10, 15]), tiles))
  for seat in 0..size {
    // The pointers follow the cursor around, so each seat gets one with others beside it.
    _ = sitting.press(" {down}{right}")
    _ = sitting.resize((80 + seat % 3, 24))
    sitting.expect_drawn_truly()
  }
}

test "every kind of ring is drawn truly at each width where its columns spread out" {
  set_time_limit(120s)
  base = each(6..=16)
  dealt = helpers.deal(base, each(Length.all), seed: 1) else return

  // The ring and the labels take 44 columns, and each seat takes two or three.
  columns = 44 + each(2, 3) * dealt.empty.size() - each(0, 1)
  var sitting = Sitting.on(dealt.goals[0], (max(columns, 80), 24))
  _ = sitting.press(end)
  sitting.expect_drawn_truly()
}

test "the two pointers at the bottom of a ring of 17 don't overlap" {
  position = helpers.laid(puzzle(10, "01234567890123456", [2, 3]), "", [8, 9])
  expect Sitting.on(position).look().contains("↓×3 ×2↓")
}

test "the longest ring scrolls truly past every seat" {
  set_time_limit(120s)
  var solving = Sitting.new(:epic, base: 15)
  _ = solving.press("t{end}{enter}")

  // One tile moves to another's seat, so that there are bad marks to scroll out of sight.
  var position = solving.state.game.board
  moved = position.seats[100] else panic("it's full")
  position.lift(100)
  expect position.size() == 148 and position.seats[40] != moved and position.place(40, moved)

  var sitting = Sitting.on(position)
  for _ in 0..148 {
    sitting.expect_drawn_truly()
    _ = sitting.press(right)
  }
}

// After `keys`, the window shrinks to `size`, and `unseen` is typed into it to no effect.
fn expect_ignored(keys: Str, unseen: Str, size: (Int, Int)) {
  var sitting = on_sevenths()
  before = sitting.press(keys)
  _ = sitting.resize(size)
  _ = sitting.press(unseen)
  expect sitting.resize((80, 24)) == before
}

test "the puzzle isn't thrown away behind the request for a larger window" {
  expect_ignored("142", unseen: "n{enter}", size: (60, 20))
}

test "on any screen, nothing that's typed into a window too small for it has any effect" (
  choices: List<u8>,
) {
  keys = each("14", "14t", "14/", "14n", "14?")
  unseen = choices.first_items(10).map(choice => key_for(choice)).join("")
  size = each((79, 24), (80, 23))
  expect_ignored(keys, unseen, size)
}

test "q quits at any size" {
  var sitting = Sitting.on(sevenths(), each((80, 24), (40, 10), (1, 1)))
  _ = sitting.press(each("q", "Q"))
  expect sitting.has_quit()
}

test "q asks before it loses a half-finished ring" {
  var sitting = Sitting.new()
  shown = sitting.press("07q")
  expect not sitting.has_quit() and shown.contains(quit_question)
}

test "a new ring asks before it replaces a half-finished one" {
  var sitting = Sitting.new()
  expect sitting.press("07n{enter}").contains(ring_question)
}

fn has_pieces(position: Board) -> Bool {
  position.seats.any(seat => seat is not none)
    or position.rows.any(row => row.start is not none and not row.is_bolted)
}

// This goes by the words of NOTES.md, and uses none of the program's own tests of a board.
fn has_work_to_lose(take played: Game) -> Bool {
  if not has_pieces(played.board) { played.undo() }
  has_pieces(played.board) and not helpers.multiplies_out(played.board)
}

test "a half-finished ring is only lost by a y to a question that's on the screen" (
  acts: List<Act>,
) {
  var sitting = Sitting.new()
  var shown = sitting.press(
    each("07", " ", "0t{end}", "0/{end}", "0n", "0?", "07rn", "  ", "0{left}xt", "t{end}{enter}")
  )
  for act in acts.first_items(30) {
    mine = sitting.state.game
    was_in_menu = sitting.state.mode is :choosing(_, _)
    asked = replace(edit shown, sitting.act(act))

    now = sitting.state.game
    is_replaced = now.board.tiles != mine.board.tiles or (was_in_menu and now != mine)
    if has_work_to_lose(mine) {
      expect sitting.has_quit() == (act is :yes and asked.contains(quit_question))
      expect is_replaced == (act is :yes and asked.contains(ring_question))
    }

    if sitting.has_quit() { return }
    expect has_work_to_lose(now) or not shown.contains("and lose this")
  }
}

test "any other key only dismisses the question about quitting, and y quits" {
  var sitting = Sitting.new()
  one_tile = sitting.press("0")
  two_tiles = sitting.press("7")
  expect sitting.press("q").contains("y means yes. Any other key goes back.")
  expect sitting.press("6") == two_tiles
  expect sitting.press("qq") == two_tiles
  expect sitting.press("u{left}") == one_tile and not sitting.has_quit()
  _ = sitting.press(each("qy", "QY"))
  expect sitting.has_quit()
}

test "going back from a new ring keeps mine, and doesn't change what's dealt next" {
  var sitting = Sitting.new(), fresh = Sitting.new()
  mine = sitting.press("07")
  choices = sitting.press("n")
  expect sitting.press(enter).contains("y means yes. Any other key goes back.")
  expect sitting.press(enter) == choices and choices.contains("A new short ring in base 10")
  expect sitting.press(escape) == mine

  dealt = sitting.press(each("n y", "n{enter}Y"))
  expect dealt == fresh.press("n{enter}") and dealt.contains("tray  1   3   4   5   6   8")
}

test "nothing asks if my own ring is solved, or is empty with no half-finished one to undo to" {
  (length, keys) = each(
    (Length.short, ""),
    (Length.short, "r"),
    (Length.short, "0u"),
    (Length.short, "t "),
    (Length.short, "t{end}{enter}"),
    (Length.short, "t{end}{enter}r"),
    (Length.short, "0t{end}{enter}"),
    (Length.long, ""),
  )
  var quitting = Sitting.new(length), dealing = Sitting.new(length)
  _ = quitting.press("{keys}q")
  expect quitting.has_quit()

  _ = dealing.press("{keys}{escape}")
  expect dealing.press("n{down}{enter}").contains("seats, in base 11")
}

test "a ring that's just been cleared is asked about, and can still be brought back" {
  var sitting = Sitting.new()
  expect sitting.press("{end}329rq").contains(quit_question)
  expect sitting.press(" r<n{enter}").contains(ring_question)
  _ = sitting.press(" {escape}")
  expect sitting.ring_after("u") == "···923" and not sitting.has_quit()
  _ = sitting.press("rqy")
  expect sitting.has_quit()
}

test "q asks however the ring was emptied" {
  keys = each("0{left}{backspace}", "  ", "0r", "0r7u")
  var sitting = Sitting.new(each(Length.short, Length.long))
  expect sitting.press("{keys}q").contains(quit_question) and not sitting.has_quit()
}

test "choosing a kind that has no rings doesn't ask" {
  var sitting = Sitting.new()
  before = sitting.press("0n{up.repeat(4)}")
  expect sitting.press(enter) == before and before.contains("There's no short ring in base 6")
  expect sitting.press("q").contains(quit_question)
}

test "on every screen, each key but y goes back to just what was there" {
  (keys, asking) =
    each((" ", "q"), ("0t{end}", "q"), ("0?", "q"), ("0n{down}", "q"), ("0n{down}", enter))
  var sitting = Sitting.new()
  before = sitting.press(keys)
  unusual: List<Text> = ["q", page_down, alt_y, ctrl_y, shift_tab, backspace, ctrl_l]
  for answer in unusual + game_keys() {
    expect sitting.press(asking).contains(if asking == "q" { quit_question } else { ring_question })
    expect sitting.press(answer) == before and not sitting.has_quit()
  }
}

test "a question leaves the words scrolled as they were, and they still scroll afterwards" {
  var sitting = Sitting.new(:long)
  top = sitting.press("1t")
  scrolled = sitting.press(down)
  expect scrolled != top and sitting.press("q").contains(quit_question)
  expect sitting.press(up) == scrolled
  expect sitting.press(up) == top
}

test "in a window that's too small, q asks, and can be answered" {
  var sitting = Sitting.new()
  _ = sitting.press("0")
  request = sitting.resize(each((60, 20), (24, 3)))
  expect sitting.press("q").contains(quit_question)
  expect sitting.press("n") == request and request.contains("Please enlarge this")
  _ = sitting.press("qy")
  expect sitting.has_quit()
}

test "the question about a new ring waits, unanswered, while the window is too small" {
  var sitting = Sitting.new()
  mine = sitting.press("0")
  asked = sitting.press("n{enter}")
  request = sitting.resize((60, 20))
  expect request.contains("Please enlarge this window")
  expect sitting.press(each("y", "n", "qn", "qny")) == request
  expect sitting.resize((80, 24)) == asked
  _ = sitting.press(escape)
  expect sitting.press(escape) == mine
}

test "Ctrl-H lifts a tile, and steps back in a lesson" {
  var playing = Sitting.new(), learning = Sitting.new()
  expect playing.press("07{left}{ctrl_h}").contains("tray  ·   2   3   6   7   9")
  expect playing.state.game.board.seats == helpers.partial("0.....")
  expect learning.press("t{right}{ctrl_h}").contains("step 1 of")
}

// After `keys`, and then after each act, `alias` does just what `usual` does.
fn expect_same_key(alias: Str, usual: Str, keys: Str, acts: [Act]) {
  var one = Sitting.new(), other = Sitting.new()
  expect one.press("{keys}{alias}") == other.press("{keys}{usual}")
  for act in acts.first_items(10) {
    expect one.act(act) == other.act(act)
    expect one.press(alias) == other.press(usual)
  }
}

test "on every screen, Ctrl-H does just what Backspace does" (acts: List<Act>) {
  expect_same_key(
    ctrl_h,
    backspace,
    each("07{left}", "0t{end}", "0n", "0?", "0q", "0n{enter}"),
    acts,
  )
}

test "Ctrl-J keeps a lesson's board, deals from the menu, and only dismisses a question" {
  var learning = Sitting.new(), dealing = Sitting.new(), asking = Sitting.new()
  expect learning.press("t{end}{ctrl_j}").contains("Solved!")
  expect dealing.press("n{ctrl_j}").contains("tray  1   3   4   5   6   8")

  mine = asking.press("0")
  expect asking.press("q{ctrl_j}") == mine and not asking.has_quit()
}

test "on every screen, Ctrl-J does just what Enter does" (acts: List<Act>) {
  keys = each("07", "5", "0t{end}", "0/{end}", "n", "0n", "0?", "0q", "0n{enter}")
  expect_same_key(ctrl_j, enter, keys, acts)
}

test "the help names every key that lifts a tile, and still fits" {
  shown = on_sevenths().press("?")
  expect shown.contains("Backspace  lift a tile") and shown.contains("Delete x   also lift a tile")
  expect shown.contains("scroll the words") and shown.contains("the way you last moved it.")
}

test "the menu offers only the sizes that are dealt" {
  shown = on_sevenths().press("n{down.repeat(3)}{right}{right}")
  expect shown.contains("[20–21 seats]") and shown.contains("A new long ring in base 13")
  expect shown.contains("base 10    6 seats         15–18 seats     22–28 seats     42–58 seats")
}

test "a paste places nothing, and says so until the next key" {
  var sitting = Sitting.new()
  shown = sitting.press(pasted("076923"))
  expect shown.contains(paste_message) and shown.count("○") == 6
  expect not sitting.press("0").contains(paste_message)
  expect sitting.state.game.board.seats == helpers.partial("0.....")
  expect sitting.press("q{pasted("y")}").contains(quit_question) and not sitting.has_quit()
}

test "a paste gets its message in play, and changes nothing else on any screen" (
  acts: List<Act>,
  choices: List<u8>,
) {
  keys = each("", "07", "t{end}{enter}", "0t", "0n", "0?", "0q", "0n{enter}")
  var sitting = Sitting.new(), unpasted = Sitting.new()
  expect sitting.press(keys) == unpasted.press(keys)
  for act in acts.first_items(5) { expect sitting.act(act) == unpasted.act(act) }
  if sitting.has_quit() { return }

  before = sitting.look()
  mine = sitting.state.game.board
  text =
    choices.first_items(10).map(choice => ["y", "q", "0", "7", "n", enter][choice % 6]).join("")
  after = sitting.press(pasted(text))
  expect sitting.state.game.board == mine and not sitting.has_quit()
  if before.contains("Space pointer") and not before.contains(quit_question) {
    expect after.contains(paste_message)
  } else {
    expect after == before and sitting.resize((80, 24)) == unpasted.resize((80, 24))
  }
}

test "the message about pasting goes at any key, even one that does nothing" {
  var sitting = Sitting.new(), other = Sitting.new()
  expect sitting.press("0{pasted("7")}").contains(paste_message)
  keys = each("7", "z", "qn", page_down, ctrl_h, alt_y, ctrl_y)
  expect sitting.press(keys) == other.press("0{keys}")
}

test "the message about pasting outlasts a change of size" {
  var sitting = Sitting.new()
  _ = sitting.press(pasted("y"))
  _ = sitting.resize((60, 20))
  _ = sitting.press(pasted(""))
  expect sitting.resize((80, 24)).contains(paste_message)
}

test "/ is named in play, beside the longest message, and in the help" {
  expect on_sevenths().look().contains("/ for long division")
  expect_says(on_sevenths().press(pasted("1")), [paste_message, "/ for long division", "q quit"])
  expect_says(on_sevenths().press("?"), ["/          teach me by long division", "find a new ring"])
}

test "/ finds the fraction from an empty ring, and Tab passes over the division" {
  var sitting = Sitting.new()
  expect sitting.press("/").contains("step 1 of 14")
  expect_says(sitting.step(2), ["10^6 − 1 = 999999"])
  expect_says(sitting.step(3), ["3^6 − 1 = 728", "the denominator is 91"])
  expect_says(sitting.step(4), ["22 numerators", "7 and 21 work", "1 fails at seat 2"])
  expect_says(sitting.step(5), ["7/91 = 1/13"])
  expect_says(sitting.step(7), ["10 × 10 = 7 × 13 + 9"])
  expect_says(sitting.step(6), ["1 × 10 = 0 × 13 + 10"])
  expect_says(words_on(sitting.press(tab)), ["step 12 of", "N×3 starts at seat 5", "seat 5 is 3,"])
  expect_says(words_on(sitting.press(tab)), ["step 13 of", "N×4 starts at seat 6"])
  expect sitting.ending() == ("076923", [5, 6])
}

test "before the division, Tab goes on one step, or past the division if that's next" {
  var sitting = Sitting.new()
  expect sitting.press("/{tab}{tab}{tab}{tab}").contains("step 5 of")
  expect sitting.press(tab).contains("step 12 of")
}

test "the numerators that fail can all be scrolled to" {
  var sitting = Sitting.new(:medium, base: 16, seed: 15)
  _ = sitting.press("/")
  expect_says(sitting.step(4), [
    "8191 numerators to try over 32767",
    "4991, 5115, 7161 and 8153 work",
  ])
  expect_says(sitting.press(down.repeat(30)), ["20 fails at", "8167 others fail"])
  expect_says(sitting.step(5), ["4991/32767 = 23/151"])
  expect sitting.ending().0 == "26FE4DFC9BF937F"
}

test "/ keeps all my pieces if it can" {
  var sitting = Sitting.new()
  expect sitting.press("2/").contains("step 1 of 14")
  expect_says(sitting.step(5), ["21/91 = 3/13"])
  expect sitting.ending().0 == "230769"
}

test "/ lifts just the pieces that don't fit" {
  (keys, fraction, lifted) = each(
    ("236", "21/91 = 3/13", "lift the 6 on seat 3."),
    ("03", "7/91 = 1/13", "lift the 3 on seat 2."),
    (" 2", "21/91 = 3/13", "lift the pointer of N×3 on seat 1."),
  )
  var sitting = Sitting.new()
  expect sitting.press("{keys}/").contains("step 1 of 15")
  expect sitting.step(5).contains(fraction) and sitting.step(6).contains(lifted)
}

test "my ring is safe during /, and keeping its board is one undo" {
  var sitting = Sitting.new()
  mine = sitting.press("0")
  last_step = sitting.press("/{end}")
  expect sitting.press("q").contains(quit_question)
  expect sitting.press(escape) == last_step
  expect sitting.press(escape) == mine

  expect_says(sitting.press("/{end}{enter}"), ["Solved!", "N = 076923"])
  expect sitting.press("/").contains("step 1 of 14") and sitting.step(5).contains("= 1/13")
  _ = sitting.press(escape)
  expect sitting.press("u") == mine
}

test "/ on a long ring needs only the bolt" {
  var sitting = Sitting.new(:long)
  expect sitting.press("/").contains("step 1 of 35")
  expect_says(sitting.step(2), ["3 × 10^1 − 1 = 29"])
  expect_says(sitting.step(3), ["9 numerators", "1, 2, 3, 4, 5, 6, 7, 8 and 9 work"])
  expect_says(sitting.step(4), ["Take 1/29"])
  expect sitting.ending().1 == [12, 28]

  _ = sitting.press(escape)
  _ = sitting.press("{end}7/")
  expect_says(sitting.step(4), ["Take 7/29"])
  expect sitting.ending().0 == "2413793103448275862068965517"
}

test "/ on a medium ring narrows the bolt's clue" {
  var sitting = Sitting.new(:medium, seed: 2)
  _ = sitting.press("/")
  expect_says(sitting.step(2), ["9 × 10^2 − 1 = 899"])
  expect_says(sitting.step(3), ["10^15 − 1", "the denominator is 31"])
  expect_says(sitting.step(4), ["3 numerators", "would need a 2.", "would need a second 6."])
  expect_says(sitting.step(5), ["Take 3/31"])
  expect sitting.ending() == ("096774193548387", [7, 11, 4, 14])
}

test "/ works in decimal in another base, and names the tiles" {
  var sitting = Sitting.new(base: 12)
  expect words_on(sitting.press("/")).contains("sums are in decimal")
  expect_says(sitting.step(2), ["12^6 − 1 = 2985983"])
  expect_says(sitting.step(3), ["7^6 − 1 = 117648", "the denominator is 19"])
  expect_says(sitting.step(5), ["Take 2/19"])
  expect_says(sitting.step(9), ["Seat 4 is 10, the tile A", "17 × 12 = 10 × 19 + 14"])
  expect sitting.ending() == ("131A8A", [5, 6])
}

test "/ shows clues that are too large for a machine integer" {
  var sitting = Sitting.new(:medium, base: 14, seed: 13)
  _ = sitting.press("/")
  expect_says(sitting.step(2), ["14^17 − 1 = 30491346729331195903"])
  expect_says(sitting.step(3), ["8^17 − 1 = 2251799813685247", "the denominator is 103"])
  expect_says(sitting.step(4), ["7 numerators", "4 and 7 work"])
}

test "/ divides out the longest ring" {
  var sitting = Sitting.new(:epic, base: 15)
  expect sitting.press("/").contains("step 1 of 157")
  expect_says(sitting.step(2), ["10 × 15^1 − 1 = 149"])
  expect_says(sitting.step(3), [
    "13 numerators",
    "1, 2, 3, 4, 5, 6, 7, 8, 9, 10, 11, 12 and 13 work",
  ])
  expect_says(sitting.step(4), ["Take 1/149"])
  (ring, starts) = sitting.ending()
  expect ring.starts_with("0179B723") and starts == [111, 67, 148, 124]
}

test "on every kind of puzzle, each step of / is drawn truly, and only long lists have to scroll" {
  set_time_limit(120s)
  base = each(6..=16)
  dealt = helpers.deal(base, each(Length.all), seed: 600 + base) else return
  var rng = random.new(base)
  var sitting = Sitting.on(dealt.position(2, edit rng))
  var shown = words_on(sitting.press("/"))
  loop {
    sitting.expect_drawn_truly()

    place = sitting.place_in_lesson()
    passage = teacher.explain(place.step())
    expect shown.contains(" {passage.heading} ")
    if place.step().point is :solved { return }

    is_list = place.step().point is :by_division(:numerators(_) | :lift(_, _))
    expect is_list or shown.ends_with(passage.lines.join(" "))
    shown = words_on(sitting.press(if place.at < 24 { right } else { tab }))
  }
}

test "w writes a worked digit, and then has none to write" {
  var sitting = Sitting.new()
  expect sitting.ring_after("{end}3 {each("w", "W")}") == "···9·3"
  expect sitting.press("w").contains(no_digits_message)
  expect not sitting.press("2").contains(no_digits_message)
  expect sitting.ring_after("") == "···923" and sitting.state.game.cursor == 3
}

test "a w that writes nothing adds nothing to undo" {
  var sitting = Sitting.new()
  expect sitting.ring_after("{end}3 wwu") == "·····3" and sitting.look().contains("from 5")
}

test "each w grows the chain, and is one undo" {
  var sitting = Sitting.new()
  expect sitting.ring_after("{end}329{right}{right} w") == "·76923"
  expect sitting.ring_after("w") == "076923"
  expect sitting.look().contains("N×3 ✓") and not sitting.look().contains("solved")
  expect sitting.ring_after("u") == "·76923"
  expect sitting.ring_after("u") == "···923"
}

test "w goes by the chosen product alone, and needs its pointer" {
  var sitting = Sitting.new()
  expect sitting.ring_after("{end}3 {down}w") == "·····3"
  expect sitting.look().contains("Place the pointer of N×4 first")
  expect sitting.ring_after("{right} w") == "····23"
}

test "w follows a pointer that no valid ring has" {
  var sitting = Sitting.new()
  expect sitting.ring_after("{end}3{left} w") == "··9··3"
}

test "w does nothing in a lesson or the menu, and can solve the ring in play" {
  (key, sign) = each(("t", "step 1 of"), ("/", "step 1 of"), ("n", "A new short ring"))
  var sitting = Sitting.new()
  opened = sitting.press("{end}{down} 3{up} 29{key}")
  expect sitting.press("w") == opened and opened.contains(sign)
  expect sitting.ring_after(escape) == "···923"
  expect_says(sitting.press("ww"), ["Solved!", "N = 076923"])
}

test "w works in another base" {
  var sitting = Sitting.new(base: 12)
  expect sitting.ring_after("{end}a 8aw") == "·31A8A"
  expect sitting.ring_after("w") == "131A8A"
}

test "w follows a bolted pointer, a seat at a time" {
  ring = "2413793103448275862068965517"
  var sitting = Sitting.new(:long)
  _ = sitting.press("{end}7{down}")
  for gaps in reverse 0..27 {
    expect sitting.ring_after("w") == "·".repeat(gaps) + ring[gaps..]
  }

  expect sitting.state.game.cursor == 26
}

test "w writes the digits of columns that are out of sight" {
  var sitting = Sitting.new(:epic, base: 15)
  expect_says(sitting.press("0179b723{end}{left.repeat(37)} "), ["from 111", "N      …"])
  expect sitting.ring_after("w") == "0179B723{"·".repeat(102)}0A88550{"·".repeat(31)}"
}

test "w says why it passed over a digit, as typing it would" {
  (keys, ring, message) = each(
    ("7 ", "·····7", "This puzzle has no 1 tile"),
    ("0 ", "·····0", "Every 0 is on the ring"),
    ("97 ", "·3··79", "Every 7 is on the ring"),
    ("36 ", "··9·63", "This puzzle has no 8 tile"),
  )
  var sitting = Sitting.new()
  expect sitting.ring_after("{end}{keys}w") == ring and sitting.look().contains(message)
}

test "both of w's own messages go at any key, even one that does nothing" {
  (before, message) = each(("3", "Place the pointer of N×3 first"), (" ", no_digits_message))
  var sitting = Sitting.new(), other = Sitting.new()
  expect sitting.press("{before}w").contains(message)
  keys = each("7", "z", "qn", page_down, ctrl_h, alt_y, ctrl_y)
  expect sitting.press(keys) == other.press("{before}{keys}")
}

test "a message goes at a key with Shift, Ctrl or Alt" {
  var sitting = Sitting.new()
  before = sitting.look()
  expect sitting.press(each("5", "u")) != before
  expect sitting.press(each(shift_tab, ctrl_left, alt_a, ctrl_a)) == before
}

test "w's message about a tile goes at Shift-Tab" {
  var sitting = Sitting.new()
  expect sitting.press("{end}7 w").contains("This puzzle has no 1 tile")
  expect not sitting.press(shift_tab).contains("no 1 tile") and sitting.ring_after("") == "·····7"
}

test "after any key, whatever is held with it, it's as if there had been no message" (
  key: Key,
  mods: Mods,
) {
  (keys, cause, message) = each(
    ("", "f", "F isn't a digit"),
    ("", "3", "has no 3 tile"),
    ("1", "1", "Every 1 is on the ring"),
    ("", " ", "bolted down"),
    (tab, "w", "Place the pointer"),
    ("", "w", "no digits to write"),
    ("", "u", "nothing to undo"),
    ("", pasted("1"), "Pasting isn't"),
  )
  var rows = sevenths().rows
  rows[0] = board.Row { times: rows[0].times, start: 2, is_bolted: true }
  bolted = Board.new(10, sevenths().tiles, rows)
  var told = Sitting.on(bolted), untold = Sitting.on(bolted)
  expect told.press("{keys}{cause}").contains(message) and not untold.press(keys).contains(message)
  expect told.press_with(key, mods) == untold.press_with(key, mods)
}

test "the help names w, and none of it is covered or cut off" {
  expect_says(on_sevenths().press("?"), [
    "How to play",
    "142857 × 3 = 428571.",
    "A to F are the digits 10 to 15.",
    "the column works",
    "or else ≠ if one has ≠",
    "move around the ring",
    "w          write the digits under the chosen product onto the ring",
    "the way you last moved it.",
    "Esc back",
  ])
}

const turn_advice = "A turn would keep every piece: go back and press"

// The first line of the words under the heading.
fn first_line_on(shown: Str) -> Text { shown.lines()[17].trim() }

test "the teacher names the turn that would solve the longest ring" {
  var sitting = Sitting.new(:epic, base: 15)
  shown = sitting.press("t{end}{enter}<t")
  expect first_line_on(shown) == "{turn_advice} > once."
  expect_says(shown, ["step 1 of 137", "N×B would need more than 148 digits"])
  _ = sitting.press(escape)
  expect sitting.press(">").contains("Solved!")
}

test "the teacher names the fewest presses, and > on a tie" {
  (keys, presses) = each(
    ("769230", "> once"),
    ("76", "> once"),
    ("692307", "> 2 times"),
    ("923076{left}{left} ", "< once"),
  )
  var sitting = Sitting.new()
  expect first_line_on(sitting.press("{keys}t")) == "{turn_advice} {presses}."
}

test "no step names a turn if none is needed or none would help, nor does any step of /" {
  var sitting = Sitting.new()
  var shown = sitting.press(each("07t", "079623t", "769230 t", "769230/"))
  loop {
    expect not shown.contains("A turn")
    if shown.contains("Every column works") { return }
    shown = sitting.press(right)
  }
}
