// Phrases that the commentary and the lessons share. Seats are counted from 1 and in decimal, and
// a column's arithmetic is written in the puzzle's base.
import ./arithmetic { Times }
import ./board { Board }
import ./columns { Carry }
import ./digits { Base, Digit, glyph }
import ./reasoning { Move }

// A heading, and the lines that go under it.
pub data Passage { heading: Text, lines: List<Text>, tone: Tone = :plain }

pub type Tone = plain | good | doubtful | bad

pub fn seat(at: Size) -> Text { "seat {at + 1}" }

pub fn product(position: Board, row: Size) -> Text {
  "N×{glyph(position.rows[row].times.multiplier)}"
}

// All of them, as in "N×3 and N×4".
pub fn products(position: Board) -> Text {
  listed(List.filled_by(position.rows.size, row => product(position, row)), "and")
}

pub fn pieces(position: Board, moves: [Move]) -> Text {
  names = moves.map(move => match move {
    :tile(at, digit) => "the {glyph(digit)} on {seat(at)}"
    :pointer(row, start) => "the pointer of {product(position, row)} on {seat(start)}"
  })

  listed(names, "and")
}

pub fn capitalized(text: Str) -> Text {
  if text.is_empty() or not text[0].is_letter() { return text }
  "{text[..1].upper_ascii()}{text[1..]}"
}

// Joins items as in "1, 2 or 3".
pub fn listed(items: [Text], last_word: Str) -> Text {
  if items.size <= 1 { return items.join("") }
  "{items[..items.size - 1].join(", ")} {last_word} {items[items.size - 1]}"
}

pub fn one_of(choices: [Digit]) -> Text { listed(choices.map(digit => glyph(digit)), "or") }

// A number in the base, and in decimal too where that looks different.
pub fn amount(number: Int, base: Base) -> Text {
  written = digits.in_base(number, base)
  if written == "{number}" { written } else { "{written} (decimal {number})" }
}

// What follows a fraction or its sums, which are decimal in every base.
pub fn in_decimal(position: Board) -> Str {
  if position.base == 10 { "" } else { " (in decimal)" }
}

pub fn carry_range(carry: Carry) -> Text {
  if carry.is_known() { return glyph(carry.low) }
  "{glyph(carry.low)} {if carry.high == carry.low + 1 { "or" } else { "to" }} {glyph(carry.high)}"
}

// One column's sum, as far as it's known.
pub fn column_sum(times: Times, top: Digit, carry: Carry) -> Text {
  start = "{glyph(times.multiplier)} × {glyph(top)}"
  if not carry.is_known() { return "{start} + a carry of {carry_range(carry)}" }
  carried = if carry.low == 0 { "" } else { " + {glyph(carry.low)}" }
  "{start}{carried} = {amount(times.total(top, carry.low), times.base)}"
}

pub fn with_gaps(places: [Digit?]) -> Text {
  places.map(place => if place is some(digit) { glyph(digit) } else { "·" }).join("")
}

// The last step of either lesson.
pub fn conclusion(solved: Board) -> Passage {
  Passage {
    heading: "Every column works",
    lines: ["N = {with_gaps(solved.seats)}, and each product can be read from its pointer."],
    tone: :good,
  }
}

expect carry_range(Carry { low: 10, high: 11 }) == "A or B"
expect one_of([1]) == "1" and one_of([1, 2, 11]) == "1, 2 or B"

expect column_sum(Times { base: 12, multiplier: 3 }, 7, Carry { low: 2, high: 2 })
  == "3 × 7 + 2 = 1B (decimal 23)"

expect column_sum(Times { base: 10, multiplier: 3 }, 7, Carry { low: 0, high: 2 })
  == "3 × 7 + a carry of 0 to 2"
