import ./helpers { first_puzzle, laid, puzzle }

// Each clue that gets a step, with the divisor that it leaves.
fn listed(position: Board) -> Text {
  narrowing(position).map(clue => "{clue.value} leaves {clue.divisor}").join(", ")
}

test "a clue that doesn't lower the divisor is left out" {
  expect listed(first_puzzle(1)) == "999999 leaves 999999, 728 leaves 91"
  expect listed(first_puzzle(1, 12)) == "2985983 leaves 2985983, 117648 leaves 19"
}

test "a bolted pointer is the first clue" {
  expect listed(first_puzzle(1, 10, :long)) == "29 leaves 29"
  expect listed(first_puzzle(1, 15, :epic)) == "149 leaves 149"
  expect listed(first_puzzle(2, 10, :medium)) == "899 leaves 899, 999999999999999 leaves 31"
}

test "a pointer of the player's own is no clue" {
  expect listed(laid(first_puzzle(1), "076923", [4, 5])) == listed(first_puzzle(1))
}

test "the smallest multiplier comes first" {
  expect narrowing(puzzle(10, "076923", [4, 3])).map(clue => clue.source)
    == [Source.repetition, Source.whole_turns(3)]
}

test "a clue that's too large for a machine integer is exact" {
  expect listed(first_puzzle(13, 14, :medium))
    == "30491346729331195903 leaves 30491346729331195903, 2251799813685247 leaves 103"
}
