// Puts the lesson in long division into words. Unlike the program's other sums, these are decimal.
import big { Integer }
import ./board { Board }
import ./clues { Clue }
import ./digits { Digit, glyph }
import ./numerators { Failure, Survey }
import ./words { Passage }

// A longer clue is written only as its formula.
const max_clue_digits = 20

fn on_idea(position: Board) -> Passage {
  products = List.filled_by(position.rows.size, row => words.product(position, row))
  var lines: List<Text> = [
    "Write the {position.size()} digits of N after the point, and repeat them for ever. That's a"
      + " fraction. Find it, and long division will write the ring for you.",
    "Reading from another seat only moves the point. So {words.listed(products, "and")} each give"
      + " a multiple of the fraction that has the same digits, moved along.",
  ]
  if position.base != 10 {
    lines.push("The tiles are in base {position.base}, but this lesson's sums are in decimal.")
  }

  Passage { heading: "N is what repeats in a fraction", lines }
}

fn on_clue(position: Board, clue: Clue, is_first: Bool, is_last: Bool) -> Passage {
  size = position.size()
  (formula, why) = match clue.source {
    :bolt(row, multiplier, start) => (
      "{multiplier} × {position.base}^{size - start} − 1",
      "{words.product(position, row)} is bolted to {words.seat(start)}, and from there to the last"
        + " is {(size - start).with_noun("seat", "seats")}. So multiplying by {named(multiplier)},"
        + " and moving the point that far,",
    )
    :repetition => (
      "{position.base}^{size} − 1",
      "The ring repeats after {size} seats. So moving the point that far",
    )
    :whole_turns(multiplier) => (
      "{multiplier}^{size} − 1",
      "Multiplying by {named(multiplier)}, as N×{glyph(multiplier)} does, turns the ring. Doing it"
        + " {size} times makes whole turns, and so",
    )
  }

  number = "{clue.value}"
  is_written = number.size <= max_clue_digits
  var text = "{why} brings back the same digits. Take the fraction away, and they cancel:"
    + " {if is_written { number } else { "({formula})" }} times the fraction is a whole number"
    + "{in_decimal(position)}."
  if not is_first {
    text.add(" The same goes for the greatest common divisor of the clues so far, {clue.divisor}.")
  }

  var lines: List<Text> = [text]
  if is_last {
    lines.push("No other clue lowers that, so the denominator is {clue.divisor}.")
  }

  Passage { heading: "A clue: {formula}{if is_written { " = {number}" } else { "" }}", lines }
}

// Those that work come before those that fail, which have to be scrolled.
fn on_survey(position: Board, survey: Survey) -> Passage {
  largest = position.multipliers().max() else panic("a puzzle has products")
  working = survey.working.map(success => "{success.fraction.numerator}")
  verb = if working.size == 1 { "works" } else { "work" }
  var lines: List<Text> = [
    "Each multiple of the fraction is below 1. The last numerator that allows that is {survey.last},"
      + " as {survey.last} × {largest} = {survey.last.mul_int(largest)} is below {survey.denominator}"
      + "{in_decimal(position)}. A numerator works if it writes just the puzzle's tiles, and each"
      + " multiplier times it comes as a remainder.",
    "{words.listed(working, "and")} {verb}.",
  ]
  for failure in survey.first_failures { lines.push(on_failure(position, failure)) }

  others = survey.last.sub_int(working.size + survey.first_failures.size)
  if not others.is_zero() {
    lines.push("{others} {if is_one(others) { "other fails" } else { "others fail" }} too.")
  }

  noun = if is_one(survey.last) { "numerator" } else { "numerators" }
  Passage { heading: "{survey.last} {noun} to try over {survey.denominator}", lines }
}

fn on_failure(position: Board, failure: Failure) -> Text {
  numerator = failure.fraction.numerator
  match failure.reason {
    :no_tile(seat, digit) =>
      "{numerator} fails at {words.seat(seat)}, which would need {one_more(position, digit)}."
    :no_remainder(multiplier) => {
      ring = failure.fraction.divide(position.base, position.size()).digits
      "{numerator} writes {digits.spell(ring)}, which has the right tiles, but N×{glyph(multiplier)}"
        + " fails, as the remainder {numerator.mul_int(multiplier)} never comes."
    }
  }
}

// The first tile of this digit that the puzzle doesn't have.
fn one_more(position: Board, digit: Digit) -> Text {
  article = match position.tiles.count(tile => tile == digit) {
    0 => if digit is 8 | 11 { "an" } else { "a" }
    1 => "a second"
    2 => "a third"
    3 => "a fourth"
    4 => "a fifth"
    else => "yet another"
  }

  "{article} {named(digit)}"
}

fn named(digit: Digit) -> Text {
  if digit > 9 { "{digit}, the tile {glyph(digit)}" } else { "{digit}" }
}

fn in_decimal(position: Board) -> Str {
  if position.base == 10 { "" } else { " (in decimal)" }
}

fn is_one(number: Integer) -> Bool { number == Integer.from_int(1) }
