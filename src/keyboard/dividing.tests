// The lesson in long division, which / opens.
import ../division
import ../division_words
import ../helpers
import ./codes { backspace, down, end, enter, escape, right, tab }
import ./sittings { Sitting, expect_says, quit_question, words_on }

test "/ finds the fraction from an empty ring, and Tab passes over the division" {
  var sitting = Sitting.new()
  expect sitting.press("/").contains("step 1 of 14")
  expect_says(sitting.step(2), ["10^6 − 1 = 999999"])
  expect_says(sitting.step(3), ["3^6 − 1 = 728", "the denominator is 91"])
  expect_says(sitting.step(4), ["22 numerators", "7 and 21 work", "1 fails at seat 2"])
  expect_says(sitting.step(5), ["7/91 = 1/13"])
  expect_says(sitting.step(7), ["10 × 10 = 7 × 13 + 9"])
  expect_says(sitting.step(6), ["1 × 10 = 0 × 13 + 10"])
  expect_says(words_on(sitting.press(tab)), ["step 12 of", "N×3 starts at seat 5", "seat 5 is 3,"])
  expect_says(words_on(sitting.press(tab)), ["step 13 of", "N×4 starts at seat 6"])
  expect sitting.ending() == ("076923", [5, 6])
}

test "before the division, Tab goes on one step, or past the division if that's next" {
  var sitting = Sitting.new()
  expect sitting.press("/{tab}{tab}{tab}{tab}").contains("step 5 of")
  expect sitting.press(tab).contains("step 12 of")
}

test "the numerators that fail can all be scrolled to" {
  var sitting = Sitting.new(:medium, base: 16, seed: 15)
  _ = sitting.press("/")
  expect_says(sitting.step(4), [
    "8191 numerators to try over 32767",
    "4991, 5115, 7161 and 8153 work",
  ])
  expect_says(sitting.press(down.repeat(30)), ["20 fails at", "8167 others fail"])
  expect_says(sitting.step(5), ["4991/32767 = 23/151"])
  expect sitting.ending().0 == "26FE4DFC9BF937F"
}

test "/ keeps all my pieces if it can" {
  var sitting = Sitting.new()
  expect sitting.press("2/").contains("step 1 of 14")
  expect_says(sitting.step(5), ["21/91 = 3/13"])
  expect sitting.ending().0 == "230769"
}

test "/ lifts just the pieces that don't fit" {
  (keys, fraction, lifted) = each(
    ("236", "21/91 = 3/13", "lift the 6 on seat 3."),
    ("03", "7/91 = 1/13", "lift the 3 on seat 2."),
    (" 2", "21/91 = 3/13", "lift the pointer of N×3 on seat 1."),
  )
  var sitting = Sitting.new()
  expect sitting.press("{keys}/").contains("step 1 of 15")
  expect sitting.step(5).contains(fraction) and sitting.step(6).contains(lifted)
}

test "my ring is safe during /, and keeping its board is one undo" {
  var sitting = Sitting.new()
  mine = sitting.press("0")
  last_step = sitting.press("/{end}")
  expect sitting.press("q").contains(quit_question)
  expect sitting.press(escape) == last_step
  expect sitting.press(escape) == mine

  expect_says(sitting.press("/{end}{enter}"), ["Solved!", "N = 076923"])
  expect sitting.press("/").contains("step 1 of 14") and sitting.step(5).contains("= 1/13")
  _ = sitting.press(escape)
  expect sitting.press("u") == mine
}

test "Space and t step on, Backspace steps back, and a board can be kept partway" {
  var sitting = Sitting.new()
  expect sitting.press("/ t {backspace}").contains("step 3 of 14")
  expect sitting.ring_after("tttt{enter}") == "07····"
  expect sitting.state.mode is :playing and sitting.state.game.cursor == 0
  expect sitting.ring_after("u") == "······"
}

test "/ on a long ring needs only the bolt" {
  var sitting = Sitting.new(:long)
  expect sitting.press("/").contains("step 1 of 35")
  expect_says(sitting.step(2), ["3 × 10^1 − 1 = 29"])
  expect_says(sitting.step(3), ["9 numerators", "1, 2, 3, 4, 5, 6, 7, 8 and 9 work"])
  expect_says(sitting.step(4), ["Take 1/29"])
  expect sitting.ending().1 == [12, 28]

  _ = sitting.press(escape)
  _ = sitting.press("{end}7/")
  expect_says(sitting.step(4), ["Take 7/29"])
  expect sitting.ending().0 == "2413793103448275862068965517"
}

test "/ on a medium ring narrows the bolt's clue" {
  var sitting = Sitting.new(:medium, seed: 2)
  _ = sitting.press("/")
  expect_says(sitting.step(2), ["9 × 10^2 − 1 = 899"])
  expect_says(sitting.step(3), ["10^15 − 1", "the denominator is 31"])
  expect_says(sitting.step(4), ["3 numerators", "would need a 2.", "would need a second 6."])
  expect_says(sitting.step(5), ["Take 3/31"])
  expect sitting.ending() == ("096774193548387", [7, 11, 4, 14])
}

test "/ works in decimal in another base, and names the tiles" {
  var sitting = Sitting.new(base: 12)
  expect words_on(sitting.press("/")).contains("sums are in decimal")
  expect_says(sitting.step(2), ["12^6 − 1 = 2985983"])
  expect_says(sitting.step(3), ["7^6 − 1 = 117648", "the denominator is 19"])
  expect_says(sitting.step(5), ["Take 2/19"])
  expect_says(sitting.step(9), ["Seat 4 is 10, the tile A", "17 × 12 = 10 × 19 + 14"])
  expect sitting.ending() == ("131A8A", [5, 6])
}

test "/ shows clues that are too large for a machine integer" {
  var sitting = Sitting.new(:medium, base: 14, seed: 13)
  _ = sitting.press("/")
  expect_says(sitting.step(2), ["14^17 − 1 = 30491346729331195903"])
  expect_says(sitting.step(3), ["8^17 − 1 = 2251799813685247", "the denominator is 103"])
  expect_says(sitting.step(4), ["7 numerators", "4 and 7 work"])
}

test "/ divides out the longest ring" {
  var sitting = Sitting.new(:epic, base: 15)
  expect sitting.press("/").contains("step 1 of 157")
  expect_says(sitting.step(2), ["10 × 15^1 − 1 = 149"])
  expect_says(sitting.step(3), [
    "13 numerators",
    "1, 2, 3, 4, 5, 6, 7, 8, 9, 10, 11, 12 and 13 work",
  ])
  expect_says(sitting.step(4), ["Take 1/149"])
  (ring, starts) = sitting.ending()
  expect ring.starts_with("0179B723") and starts == [111, 67, 148, 124]
}

test "on every kind of puzzle, each step of / is drawn truly, and only long lists have to scroll" {
  set_time_limit(120s)
  var dealt = helpers.deal_each_kind(seed: 600) else return
  position = dealt.position(2)
  steps = division.teach(position)
  var sitting = Sitting.on(position)
  var shown = words_on(sitting.press("/"))
  loop {
    sitting.expect_drawn_truly()

    at = sitting.place_in_lesson().at
    passage = division_words.explain(steps[at])
    expect shown.contains(" {passage.heading} ")
    if steps[at].stage is :solved { return }

    is_list = steps[at].stage is :numerators(_) | :lift(_, _)
    expect is_list or shown.ends_with(passage.lines.join(" "))
    shown = words_on(sitting.press(if at < 24 { right } else { tab }))
  }
}
