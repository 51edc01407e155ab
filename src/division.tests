import ./division_model
import ./division_words
import ./finder { Kind, PlayableBase }
import ./helpers { Slips, first_puzzle, laid, puzzle }
import ./model { distance }

fn headings(position: Board) -> List<Text> {
  teach(position).map(step => division_words.explain(step).heading)
}

// What the step with this number says under its heading.
fn said_at(position: Board, number: Size) -> Text {
  division_words.explain(teach(position)[number - 1]).lines.join(" ")
}

test "the lesson goes from the idea to a solved ring" {
  expect headings(first_puzzle(1)) == [
    "N is what repeats in a fraction",
    "A clue: 10^6 − 1 = 999999",
    "A clue: 3^6 − 1 = 728",
    "22 numerators to try over 91",
    "Take 7/91 = 1/13",
    "Seat 1 is 0",
    "Seat 2 is 7",
    "Seat 3 is 6",
    "Seat 4 is 9",
    "Seat 5 is 2",
    "Seat 6 is 3",
    "N×3 starts at seat 5",
    "N×4 starts at seat 6",
    "Every column works",
  ]
}

test "the choice says how many pieces it keeps, and how a tie is broken" {
  expect said_at(laid(first_puzzle(1), "236"), 5)
    == "Of the numerators that work, 21 has a ring that keeps the most of your tiles and pointers:"
      + " 2 of 3. In lowest terms, the fraction is 3/13."
  expect said_at(laid(first_puzzle(1), "03"), 5)
    .contains("1 of 2. It ties with 21, and the smallest is taken.")
  expect said_at(first_puzzle(1), 5).contains("so all that work tie, and the smallest is 7.")
  expect said_at(first_puzzle(2, 10, :medium), 5).starts_with("Only 3 works")
}

test "a seat that's filled still gets its line of the division" {
  expect said_at(laid(first_puzzle(1), ".7"), 7)
    == "Multiply the remainder by the base, and divide by 13: 10 × 10 = 7 × 13 + 9 So the digit is"
      + " 7, and the next remainder is 9. You have that tile there already."
}

test "of several seats for a pointer, the player's is kept, or else the first is taken" {
  position = laid(puzzle(10, "142857142857", [2, 3]), "1", [8, 3])
  size = teach(position).size
  expect headings(position)[size - 3..size - 1].join(", ")
    == "N×2 starts at seat 9, N×3 starts at seat 2"
  expect said_at(position, size - 2)
    .ends_with("also comes at seat 3. Your pointer is there, and stays.")
  expect said_at(position, size - 1).ends_with("also comes at seat 8, so take the first.")
}

test "on every kind of dealt puzzle, the lesson is one chain to a valid ring, and lifts the least" {
  set_time_limit(120s)
  var dealt = helpers.deal_each_kind(seed: 500) else return
  sampled = [0, 0, 1, 2, 5, 200].map(slips => dealt.position(slips))
  for position in dealt.goals + sampled {
    var current = position, total = 0
    for step in teach(position) {
      expect step.before == current
      expect distance(step.after, current) <= Int(step.stage is :tile(_) | :pointer(_, _, _))
      expect (distance(current, step.after) > 0) == (step.stage is :lift(_, _))
      total += distance(current, step.after)
      current = step.after
    }

    expect helpers.multiplies_out(current)
    expect total == dealt.goals.map(goal => distance(position, goal)).min()
  }
}

fn expect_said_as_in_the_model(position: Board) {
  (steps, expected) = (teach(position), division_model.lesson(position))
  expect steps.size == expected.size
  for at, step in steps {
    passage = division_words.explain(step)
    expect passage.heading == expected[at][0]

    text = "{passage.lines.join("\n")}\n"
    expect not "{passage.heading} {text}".lower_ascii().contains("suppos")
    var rest: Str = text
    for phrase in expected[at][1..] {
      expect rest.contains(phrase)
      rest = rest.cut_text(phrase).1 else panic("it's there")
    }
  }
}

test "on every kind of dealt puzzle, the lesson says what a plain model does" {
  set_time_limit(120s)
  var dealt = helpers.deal_each_kind(seed: 700) else return
  expect_said_as_in_the_model(dealt.empty)
  for slips in [0, 1, 3] { expect_said_as_in_the_model(dealt.position(slips)) }
}

test "it does so whatever the deal and the position" (
  base: PlayableBase,
  is_short: Bool,
  seed: Int,
  slips: Slips,
) {
  set_time_limit(120s)
  kind = Kind { base, length: if is_short { :short } else { :medium } }
  var dealt = helpers.deal(kind, seed) else return
  expect_said_as_in_the_model(dealt.position(slips))
}

test "it does so on a ring that repeats within itself" (tiles: List<(u8, u8)>, starts: List<u8>) {
  var position = puzzle(10, "142857142857", [3, 2])
  for (seat, tile) in tiles.first_items(6) { _ = position.place(seat % 12, tile % 10) }
  for row, start in starts.first_items(2) { _ = position.point(row, start % 12) }
  expect_said_as_in_the_model(position)
}
