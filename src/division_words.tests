import ./helpers { first_puzzle, puzzle }

fn clue_said(position: Board, at: Size) -> Passage {
  found = clues.narrowing(position)
  on_clue(position, found[at], is_first: at == 0, is_last: at == found.size - 1)
}

fn survey_said(position: Board) -> Passage {
  denominator = clues.narrowing(position).last()?.divisor else panic("there's a clue")
  on_survey(position, numerators.survey(position, denominator))
}

test "only in other bases does the idea say that the sums are decimal" {
  expect on_idea(first_puzzle(1)).lines.all(line => not line.contains("decimal"))
  expect on_idea(first_puzzle(1, 12)).lines.last()
    == "The tiles are in base 12, but this lesson's sums are in decimal."
}

test "each kind of clue gives its reason" {
  expect clue_said(first_puzzle(1), 0) == Passage {
    heading: "A clue: 10^6 − 1 = 999999",
    lines: [
      "The ring repeats after 6 seats. So moving the point that far brings back the same digits."
        + " Take the fraction away, and they cancel: 999999 times the fraction is a whole number.",
    ],
  }

  expect clue_said(first_puzzle(1), 1) == Passage {
    heading: "A clue: 3^6 − 1 = 728",
    lines: [
      "Multiplying by 3, as N×3 does, turns the ring. Doing it 6 times makes whole turns, and so"
        + " brings back the same digits. Take the fraction away, and they cancel: 728 times the"
        + " fraction is a whole number. The same goes for the greatest common divisor of the clues"
        + " so far, 91.",
      "No other clue lowers that, so the denominator is 91.",
    ],
  }

  expect clue_said(first_puzzle(1, 15, :epic), 0) == Passage {
    heading: "A clue: 10 × 15^1 − 1 = 149",
    lines: [
      "N×A is bolted to seat 148, and from there to the last is 1 seat. So multiplying by 10, the"
        + " tile A, and moving the point that far, brings back the same digits. Take the fraction"
        + " away, and they cancel: 149 times the fraction is a whole number (in decimal).",
      "No other clue lowers that, so the denominator is 149.",
    ],
  }
}

test "a clue of 20 digits is written out, and one of 21 isn't" {
  expect clue_said(first_puzzle(13, 14, :medium), 0).heading
    == "A clue: 14^17 − 1 = 30491346729331195903"

  longer = clue_said(puzzle(14, "1".repeat(18), [2]), 0)
  expect longer.heading == "A clue: 14^18 − 1"
  expect longer.lines[0].ends_with("(14^18 − 1) times the fraction is a whole number (in decimal).")
}

test "the numerators are counted, listed and explained" {
  said = survey_said(first_puzzle(1))
  expect said.heading == "22 numerators to try over 91" and said.lines.size == 2 + 20
  expect said.lines[0].contains("from 1 to 22, as 22 × 4 = 88 is the last below 91.")
  expect said.lines[1] == "7 and 21 work."
  expect said.lines[2] == "1 fails at seat 2, which would need a 1."
  expect said.lines[4]
    == "3 writes 032967, which has the right tiles, but N×3 fails, as the remainder 9 never comes."

  expect survey_said(first_puzzle(2, 10, :medium)).lines[1..]
    == [
      "3 works.",
      "1 fails at seat 3, which would need a 2.",
      "2 fails at seat 6, which would need a second 6.",
    ].map(line => Text(line))
}

test "failures past the twentieth are counted" {
  said = survey_said(first_puzzle(15, 16, :medium))
  expect said.heading == "8191 numerators to try over 32767"
  expect said.lines[1] == "4991, 5115, 7161 and 8153 work."
  for numerator in 1..=20 {
    expect said.lines[1 + numerator].starts_with("{numerator} fails at")
  }

  expect said.lines[22..] == [Text("8167 others fail too.")]
}

expect one_more(puzzle(12, "1AA", [2]), 11) == "an 11, the tile B"
expect one_more(puzzle(12, "1AA", [2]), 10) == "a third 10, the tile A"
expect one_more(puzzle(10, "7".repeat(11), [2]), 7) == "yet another 7"
