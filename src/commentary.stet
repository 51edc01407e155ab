// What's said under the board while the player works.
import ./board { Board }
import ./columns { Column }
import ./digits { glyph }
import ./game { Game, Message }
import ./long_division { Fraction }
import ./ring_view
import ./words { Passage }

pub fn on_game(played: Game) -> Passage {
  position = played.board
  if played.message is some(message) {
    return Passage { heading: on_message(message, played), lines: [], tone: :doubtful }
  }

  if position.is_solved() { return on_solution(position) }
  if position == position.cleared() { return on_empty_ring(position) }

  var passage = on_first_bad_column(played) else on_cursor(played)
  if position.size() > ring_view.max_slots {
    passage.lines.push("N = {words.with_gaps(position.seats)}")
  }

  passage
}

fn on_message(message: Message, played: Game) -> Text {
  position = played.board
  match message {
    :not_in_base(digit) => "{glyph(digit)} isn't a digit in base {position.base}"
    :no_such_tile(digit) => "This puzzle has no {glyph(digit)} tile"
    :all_placed(digit) => "Every {glyph(digit)} is on the ring. Backspace lifts a tile"
    :bolted => "That pointer is bolted down. ↑ and ↓ choose another"
    :no_pointer => "Place the pointer of {words.product(position, played.row)} first"
    :no_digits => "{words.product(position, played.row)} has no digits to write"
    :no_undo => "There's nothing to undo"
    :pasted => "Pasting isn't supported. Type the tiles one at a time"
  }
}

fn on_empty_ring(position: Board) -> Passage {
  var lines: List<Text> = [
    "N is the number that you read clockwise from seat 1, and it may begin with 0. Place the tiles"
      + " so that {words.products(position)} can each be read around the same ring, and put"
      + " each one's pointer on the seat where it begins.",
  ]
  if position.rows.find_where(row => row.is_bolted) is some(row) {
    lines.push("As a clue, the pointer of {words.product(position, row)} is bolted in place (■).")
  }

  Passage { heading: "An empty ring of {position.size()} seats, in base {position.base}", lines }
}

// Looks in the chosen product first, and from the units leftward, as a mistake spreads that way.
fn on_first_bad_column(played: Game) -> Passage? {
  position = played.board
  for offset in 0..position.rows.size {
    row = (played.row + offset) % position.rows.size
    for at, column in reverse position.columns(row) {
      mark = column.mark(position.rows[row].times)
      if mark is :open | :works { continue }

      place = "{words.product(position, row)}, under {words.seat(at)}"
      return Passage {
        heading: "{place}: {if mark == :wrong { "no carry works" } else { "the carry is off" }}",
        lines: [why_it_fails(position, row, at, column)],
        tone: if mark == :wrong { :bad } else { :doubtful },
      }
    }
  }

  none
}

fn why_it_fails(position: Board, row: Size, at: Size, column: Column) -> Text {
  times = position.rows[row].times
  if column.is_first and columns.carries(times, position.seats)[0].low > 0 {
    return "N is too large: {words.product(position, row)} needs more than {position.size()} digits."
  }

  answer = column.answer else panic("a column with no answer can only fail by spilling")
  start = position.rows[row].start else panic("an answer is read from a pointer")
  wanted = "the {glyph(answer)} that's read from {words.seat(position.seat_under(at, start))}"
  any_carry = columns.Carry { low: 0, high: if column.is_last { 0 } else { times.multiplier - 1 } }
  carry = if column.mark(times) == :wrong { any_carry } else { column.carry }
  top = column.top else {
    spill = if column.is_first { " without spilling" } else { "" }
    return "No digit times {glyph(times.multiplier)}, with a carry of {words.carry_range(carry)},"
      + " ends in {wanted}{spill}."
  }

  if column.needed_carry(times) is some(needed) {
    "To end in {wanted}, {glyph(times.multiplier)} × {glyph(top)} needs a carry of"
      + " {glyph(needed)}. The tiles to its right give {words.carry_range(carry)}."
  } else if (Column { ..column, is_first: false }).needed_carry(times) is not none {
    "This column can end in {wanted} only by spilling."
  } else {
    "{words.column_sum(times, top, carry)} can't end in {wanted}."
  }
}

fn on_cursor(played: Game) -> Passage {
  position = played.board
  name = words.product(position, played.row)
  times = position.rows[played.row].times
  column = position.columns(played.row)[played.cursor]

  var lines = List<Text>()
  if column.top is some(top) {
    var line = words.column_sum(times, top, column.carry)
    if column.carry.is_known() {
      line.add(", so write {glyph(times.written(top, column.carry.low))}")
      line.add(" and carry {glyph(times.carried(top, column.carry.low))}")
    }

    lines.push("{line}.")
  } else {
    lines.push("Type a digit to put that tile here.")
  }

  if position.rows[played.row].start is none {
    lines.push("Space puts the pointer of {name} on this seat.")
  } else if position.ring() is not none and position.is_right(played.row) {
    lines.push("{name} is right. ↑ and ↓ choose another product.")
  }

  Passage { heading: "{name}, under {words.seat(played.cursor)}", lines }
}

// The fraction is worked out from the player's own ring, which may not be the finder's.
fn on_solution(position: Board) -> Passage {
  ring = position.ring() else panic("a solved ring is full")
  Fraction { numerator, denominator } = Fraction.behind(ring, position.base)
  multiples = position.rows.map(row => "{numerator.mul_int(row.times.multiplier)}/{denominator}")
  in_decimal = words.in_decimal(position)

  Passage {
    heading: "Solved! Press n for a new ring",
    lines: [
      "N = {digits.spell(ring)} is what repeats in the fraction {numerator}/{denominator}{in_decimal}."
        + " Its long division passes through the remainders of {words.listed(multiples, "and")},"
        + " so those write the same ring, each from its own seat.",
    ],
    tone: :good,
  }
}
