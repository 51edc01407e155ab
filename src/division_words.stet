// Puts the lesson in long division into words. Unlike the program's other sums, these are decimal.
import big { Integer }
import ./board { Board }
import ./clues { Clue }
import ./digits { Digit, glyph }
import ./division { DivisionStep, Line, Selection }
import ./long_division { Fraction }
import ./numerators { Failure, Survey }
import ./words { Passage }

// A longer clue is written only as its formula.
const max_clue_digits = 20

const ordinals = [
  "a second", "a third", "a fourth", "a fifth", "a sixth", "a seventh", "an eighth", "a ninth",
  "a tenth", "an eleventh",
]

pub fn explain(step: DivisionStep) -> Passage {
  position = step.before
  match step.stage {
    :idea => on_idea(position)
    :clue(clue, is_first, is_last) => on_clue(position, clue, is_first, is_last)
    :numerators(survey) => on_survey(position, survey)
    :selection(selection) => on_selection(position, selection)
    :lift(fraction, misfits) => Passage {
      heading: "Lift what doesn't fit",
      lines: [
        "The ring of {written(fraction)} differs from yours in"
          + " {misfits.size.with_noun("piece", "pieces")}, so lift"
          + " {words.pieces(position, misfits)}.",
      ],
    }
    :tile(line) => on_line(position, line)
    :pointer(fraction, row, start) => on_pointer(position, fraction, row, start)
    :solved => words.conclusion(position)
  }
}

fn on_idea(position: Board) -> Passage {
  var lines: List<Text> = [
    "Write the {position.size()} digits of N after the point, and repeat them for ever. That's a"
      + " fraction. Find it, and long division will write the ring for you.",
    "Reading from another seat only moves the point. So {words.products(position)} each give"
      + " a multiple of the fraction that has the same digits, moved along.",
  ]
  if position.base != 10 {
    lines.push("The tiles are in base {position.base}, but this lesson's sums are in decimal.")
  }

  Passage { heading: "N is what repeats in a fraction", lines }
}

fn on_clue(position: Board, clue: Clue, is_first: Bool, is_last: Bool) -> Passage {
  size = position.size()
  (formula, why) = match clue.source {
    :bolt(row, multiplier, start) => (
      "{multiplier} × {position.base}^{size - start} − 1",
      "{words.product(position, row)} is bolted to {words.seat(start)}, and from there to the last"
        + " is {(size - start).with_noun("seat", "seats")}. So multiplying by {named(multiplier)},"
        + " and moving the point that far,",
    )
    :repetition => (
      "{position.base}^{size} − 1",
      "The ring repeats after {size} seats. So moving the point that far",
    )
    :whole_turns(multiplier) => (
      "{multiplier}^{size} − 1",
      "Multiplying by {named(multiplier)}, as N×{glyph(multiplier)} does, turns the ring. Doing it"
        + " {size} times makes whole turns, and so",
    )
  }

  number = "{clue.value}"
  is_written = number.size <= max_clue_digits
  var text = "{why} brings back the same digits. Take the fraction away, and they cancel:"
    + " {if is_written { number } else { "({formula})" }} times the fraction is a whole number"
    + "{words.in_decimal(position)}."
  if not is_first {
    text.add(" The same goes for the greatest common divisor of the clues so far, {clue.divisor}.")
  }

  var lines: List<Text> = [text]
  if is_last {
    lines.push("No other clue lowers that, so the denominator is {clue.divisor}.")
  }

  Passage { heading: "A clue: {formula}{if is_written { " = {number}" } else { "" }}", lines }
}

// Those that work come before those that fail, which have to be scrolled.
fn on_survey(position: Board, survey: Survey) -> Passage {
  largest = position.multipliers().max() else panic("a puzzle has products")
  working = survey.working.map(success => "{success.fraction.numerator}")
  verb = if working.size == 1 { "works" } else { "work" }
  var lines: List<Text> = [
    "N×{glyph(largest)} fits the ring, so {largest} times the fraction is below 1. The numerators"
      + " run from 1 to {survey.last}, as {survey.last} × {largest} ="
      + " {survey.last.mul_int(largest)} is the last below {survey.denominator}"
      + "{words.in_decimal(position)}. One works if it writes just the puzzle's tiles, and each"
      + " multiplier times it comes as a remainder.",
    "{words.listed(working, "and")} {verb}.",
  ]
  for failure in survey.first_failures { lines.push(on_failure(position, failure)) }

  others = survey.last.sub_int(working.size + survey.first_failures.size)
  if not others.is_zero() {
    lines.push("{others} {if is_one(others) { "other fails" } else { "others fail" }} too.")
  }

  noun = if is_one(survey.last) { "numerator" } else { "numerators" }
  Passage { heading: "{survey.last} {noun} to try over {survey.denominator}", lines }
}

fn on_failure(position: Board, failure: Failure) -> Text {
  numerator = failure.fraction.numerator
  match failure.reason {
    :no_tile(seat, digit) =>
      "{numerator} fails at {words.seat(seat)}, which would need {one_more(position, digit)}."
    :no_remainder(multiplier) => {
      ring = failure.fraction.divide(position.base, position.size()).digits
      "{numerator} writes {digits.spell(ring)}, which has the right tiles, but N×{glyph(multiplier)}"
        + " fails, as the remainder {numerator.mul_int(multiplier)} never comes."
    }
  }
}

fn on_selection(position: Board, selection: Selection) -> Passage {
  numerator = selection.fraction.numerator
  tied = words.listed(selection.tied.map(other => "{other}"), "and")
  why = if selection.is_only {
    "Only {numerator} works, so no other ring keeps more of your tiles and pointers."
  } else if selection.pieces == 0 {
    "You have no tiles or pointers to keep, so all that work tie, and the smallest is {numerator}."
  } else {
    "Of the numerators that work, {numerator} has a ring that keeps the most of your tiles and"
      + " pointers: {selection.kept} of {selection.pieces}."
      + if tied.is_empty() { "" } else { " It ties with {tied}, and the smallest is taken." }
  }

  (whole, reduced) = (written(selection.fraction), written(selection.fraction.in_lowest_terms()))
  name = if whole == reduced { whole } else { "{whole} = {reduced}" }
  Passage {
    heading: "Take {name}",
    lines: [why, "In lowest terms, the fraction is {reduced}{words.in_decimal(position)}."],
  }
}

fn on_line(position: Board, line: Line) -> Passage {
  denominator = line.fraction.denominator
  from = if line.seat == 0 { "the numerator of {written(line.fraction)}" } else { "the remainder" }
  again = if line.next == line.fraction.numerator { ", which is the numerator again" } else { "" }
  var lines: List<Text> = [
    "Multiply {from} by the base, and divide by {denominator}{words.in_decimal(position)}:",
    "{line.remainder} × {position.base} = {line.digit} × {denominator} + {line.next}",
    "So the digit is {named(line.digit)}, and the next remainder is {line.next}{again}.",
  ]
  if position.seats[line.seat] is not none { lines.push("You have that tile there already.") }

  Passage { heading: "{words.capitalized(words.seat(line.seat))} is {named(line.digit)}", lines }
}

fn on_pointer(position: Board, fraction: Fraction, row: Size, start: Size) -> Passage {
  product = position.rows[row]
  multiplier = product.times.multiplier
  remainder = fraction.numerator.mul_int(multiplier)
  var lines: List<Text> = [
    "Multiply the numerator by {named(multiplier)}: {multiplier} × {fraction.numerator} ="
      + " {remainder}{words.in_decimal(position)}. The remainder being divided at {words.seat(start)} is"
      + " {remainder}, so from there the division writes {remainder}/{fraction.denominator}, which"
      + " repeats {words.product(position, row)}.",
  ]

  others = fraction.divide(position.base, position.size())
    .starts_of(multiplier)
    .filter(other => other != start)
    .map(other => words.seat(other))
  if not others.is_empty() {
    choice = if product.start is none { ", so take the first" } else { "" }
    lines.push("That remainder also comes at {words.listed(others, "and")}{choice}.")
  }

  if product.start is not none {
    lines.push(
      if product.is_bolted {
        "That's where it's bolted."
      } else {
        "Your pointer is there, and stays."
      }
    )
  }

  Passage { heading: "{words.product(position, row)} starts at {words.seat(start)}", lines }
}

fn written(fraction: Fraction) -> Text { "{fraction.numerator}/{fraction.denominator}" }

// The first tile of this digit that the puzzle doesn't have.
fn one_more(position: Board, digit: Digit) -> Text {
  article = match position.tiles.count(tile => tile == digit) {
    0 => if digit is 8 | 11 { "an" } else { "a" }
    count => ordinals.get(count - 1) else "yet another"
  }

  "{article} {named(digit)}"
}

fn named(digit: Digit) -> Text {
  if digit > 9 { "{digit}, the tile {glyph(digit)}" } else { "{digit}" }
}

fn is_one(number: Integer) -> Bool { number == Integer.from_int(1) }
