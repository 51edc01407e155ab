// Whether a position is drawn truly. What the keys do is tested in keyboard/.
import ./helpers { puzzle }
import ./keyboard/codes { down, end, enter, left, right }
import ./keyboard/sittings { Sitting, on_sevenths }

test "the ring starts empty, with its tiles in the tray" {
  shown = on_sevenths().look()
  expect shown.count("○") == 6 and shown.contains("×2 ×3")
  expect shown.contains("tray  1   2   4   5   7   8")
}

test "a long ring shows the seats near the cursor, and counts its tiles" {
  shown = Sitting.on(puzzle(10, "0123456789".repeat(4), [2])).press(left)
  expect shown.count("○") == 17 and shown.contains("+23") and shown.contains("×4  ×4")
}

test "the lights run only around a solved ring" {
  var sitting = on_sevenths()
  shown = sitting.press(each("142857", "t{end}{enter}"))
  colored = sitting.frame().runs()
  expect sitting.wait(light_beat) == shown
  expect (sitting.frame().runs() != colored) == sitting.state.game.board.is_solved()
}

test "every kind of dealt puzzle is drawn as it stands, in play and in a lesson" {
  set_time_limit(120s)
  var dealt = helpers.deal_each_kind(seed: 400) else return
  for position in [dealt.goals[0]] + List.filled_by(8, at => dealt.position(at % 4)) {
    var sitting = Sitting.on(position)
    _ = sitting.press(
      right.repeat(dealt.rng.below(position.size())) + down.repeat(dealt.rng.below(4))
    )
    sitting.expect_drawn_truly()
    _ = sitting.resize((81 + dealt.rng.below(280), 24))
    sitting.expect_drawn_truly()

    _ = sitting.resize((80, 24))
    _ = sitting.press("t{right.repeat(dealt.rng.below(10))}")
    sitting.expect_drawn_truly()
  }
}

test "a ring of any size is drawn truly from every seat, with its leading zeros" {
  set_time_limit(120s)
  size = each(4..=22)
  tiles = "000123456789ABCDEF0123"[..size]
  var sitting = Sitting.on(helpers.laid(puzzle(16, tiles, [2, 3, 10, 15]), tiles))
  for seat in 0..size {
    // The pointers follow the cursor around, so each seat gets one with others beside it.
    _ = sitting.press(" {down}{right}")
    _ = sitting.resize((80 + seat % 3, 24))
    sitting.expect_drawn_truly()
  }
}

test "every kind of ring is drawn truly at each width where its columns spread out" {
  set_time_limit(120s)
  dealt = helpers.deal(helpers.each_kind(), seed: 1) else return

  // The ring and the labels take 44 columns, and each seat takes two or three.
  columns = 44 + each(2, 3) * dealt.empty.size() - each(0, 1)
  var sitting = Sitting.on(dealt.goals[0], (max(columns, 80), 24))
  _ = sitting.press(end)
  sitting.expect_drawn_truly()
}

test "the two pointers at the bottom of a ring of 17 don't overlap" {
  position = helpers.laid(puzzle(10, "01234567890123456", [2, 3]), "", [8, 9])
  expect Sitting.on(position).look().contains("↓×3 ×2↓")
}

test "the longest ring scrolls truly past every seat" {
  set_time_limit(120s)
  var solving = Sitting.new(:epic, base: 15)
  _ = solving.press("t{end}{enter}")

  // One tile moves to another's seat, so that there are bad marks to scroll out of sight.
  var position = solving.state.game.board
  moved = position.seats[100] else panic("it's full")
  position.lift(100)
  expect position.size() == 148 and position.seats[40] != moved and position.place(40, moved)

  var sitting = Sitting.on(position)
  for _ in 0..148 {
    sitting.expect_drawn_truly()
    _ = sitting.press(right)
  }
}
