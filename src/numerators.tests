import ./clues
import ./digits
import ./helpers { first_puzzle, laid, puzzle, sevenths }

fn survey_of(position: Board) -> Survey {
  survey(position, clues.narrowing(position).last()?.divisor else panic("there's a clue"))
}

fn Survey.summary(self) -> Text {
  working = @working.map(success => "{success.fraction.numerator}").join(" ")
  "{working} of {@last}, over {@denominator}"
}

test "the numerators that work are found among all that are small enough" {
  expect survey_of(first_puzzle(1)).summary() == "7 21 of 22, over 91"
  expect survey_of(first_puzzle(1, 10, :long)).summary() == "1 2 3 4 5 6 7 8 9 of 9, over 29"
  expect survey_of(first_puzzle(13, 14, :medium)).summary() == "4 7 of 7, over 103"
}

test "only the first 20 failures are kept" {
  found = survey_of(first_puzzle(15, 16, :medium))
  expect found.summary() == "4991 5115 7161 8153 of 8191, over 32767"
  expect found.first_failures.map(failure => failure.fraction.numerator)
    == List.filled_by(20, at => Integer.from_int(at + 1))
}

test "a numerator fails at the first seat that has no tile, or else at its smallest bad product" {
  failures = survey_of(puzzle(10, "023679", each([3, 4], [4, 3]))).first_failures
  expect failures[0].reason == :no_tile(1, 1) and failures[2].reason == :no_remainder(3)
  expect survey_of(first_puzzle(2, 10, :medium)).first_failures.map(failure => failure.reason)
    == [Reason.no_tile(2, 2), Reason.no_tile(5, 6)]
}

test "a product that would equal the denominator isn't below it" {
  expect survey(sevenths(), Integer.from_int(21)).summary() == "3 6 of 6, over 21"
}

test "of several seats for a pointer, the player's is kept, or else the first is taken" {
  position = laid(puzzle(10, "142857142857", [2, 3]), "", [8, 3])
  expect survey_of(position).working[0].ring.rows.map(row => row.start else 0) == [8, 1]
}

// The search that t's lesson rests on knows nothing of fractions.
test "in every kind of puzzle, the numerators that work give the rings that a search finds" {
  set_time_limit(120s)
  dealt = helpers.deal_each_kind(seed: each(0..3)) else return
  rings = survey_of(dealt.empty).working.map(success => success.ring)
  expect rings.all(ring => helpers.multiplies_out(ring))
  expect spelled(rings) == Set.of(spelled(dealt.goals)).keys().sorted()
}

fn spelled(rings: [Board]) -> List<Text> {
  rings.map(ring => digits.spell(ring.ring() else panic("it's full")))
}
