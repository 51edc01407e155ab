// Puts the steps of t's lesson into words. The heading is the conclusion, and the lines are why.
import ./board { Board }
import ./chain { Chain, ChainStep }
import ./columns
import ./digits { Digit, DigitSet, glyph }
import ./objections { Objection }
import ./reasoning { Choice, Move, ReadyColumn }
import ./words { Passage }

// A longer run of unknown digits in a product is written as an ellipsis.
const max_gaps = 6

pub fn explain(lesson: Chain, at: Size) -> Passage {
  step = lesson.steps[at]
  var passage = on_point(step)
  if at == 0 and lesson.turn is some(turn) { passage.lines.insert(0, on_turn(turn)) }
  if step.point is not :solved | :suppose(_) | :retry(_, _, false) and step.supposed.size > 0 {
    guesses = step.supposed.map(move => statement(step.after, move))
    passage.lines.push("(This supposes that {words.listed(guesses, "and")}.)")
  }

  passage
}

fn on_turn(turn: Int) -> Text {
  key = if turn > 0 { ">" } else { "<" }
  times = if turn.abs() == 1 { "once" } else { "{turn.abs()} times" }
  "A turn would keep every piece: go back and press {key} {times}."
}

fn on_point(step: ChainStep) -> Passage {
  position = step.before
  match step.point {
    :ready(ready) => Passage {
      heading: words.capitalized(statement(position, :tile(ready.seat, ready.digit))),
      lines: [on_ready_column(position, ready)],
    }
    :forced(choice) => Passage {
      heading: words.capitalized(statement(position, choice.open[0])),
      lines: on_choice(position, choice),
    }
    :suppose(choice) => Passage {
      heading: "Suppose that {statement(position, choice.open[0])}",
      lines: ["Nothing settles this yet. It could be {answers(choice.open)}, so try each in turn."]
        + on_choice(position, choice),
      tone: :doubtful,
    }
    :retry(tried, next, is_last) => Passage {
      heading: "{if is_last { "So" } else { "Next, suppose that" }} {statement(position, next)}",
      lines: [
        "Supposing that {statement(position, tried)} led nowhere, so take back all that followed."
          + if is_last { " This is the only choice left." } else { "" },
      ],
      tone: if is_last { :plain } else { :doubtful },
    }
    :broken(objection) => Passage {
      heading: "A dead end",
      lines: ["{words.capitalized(reason(position, objection))}."],
      tone: :bad,
    }
    :stuck(choice) => Passage {
      heading: match choice.question {
        :tile_on(seat) => "A dead end: no tile fits {words.seat(seat)}"
        :pointer_of(row) => "A dead end: {words.product(position, row)} can't start anywhere"
      },
      lines: on_choice(position, choice),
      tone: :bad,
    }
    :warn(mistakes) => Passage {
      heading: "No valid ring has all that you've placed",
      lines: [
        "The nearest one doesn't have {words.pieces(position, mistakes)}. The next steps show why.",
      ],
      tone: :bad,
    }
    :take_back(mistakes) => Passage {
      heading: "Take back what can't stay",
      lines: ["Lift {words.pieces(position, mistakes)}. What's left is part of a valid ring."],
    }
    :solved => words.conclusion(position)
  }
}

fn statement(position: Board, move: Move) -> Text {
  match move {
    :tile(seat, digit) => "{words.seat(seat)} is {glyph(digit)}"
    :pointer(row, start) => "{words.product(position, row)} starts at {words.seat(start)}"
  }
}

fn answers(moves: [Move], last_word: Str = "or") -> Text {
  names = moves.map(move => match move {
    :tile(_, digit) => glyph(digit)
    :pointer(_, start) => "{start + 1}"
  })

  "{if moves[0] is :pointer(_, _) { "seat " } else { "" }}{words.listed(names, last_word)}"
}

fn on_ready_column(position: Board, ready: ReadyColumn) -> Text {
  column = position.columns(ready.row)[ready.column]
  top = column.top else panic("a ready column has its digit")
  sum = words.column_sum(position.rows[ready.row].times, top, column.carry)
  "In {words.product(position, ready.row)}, the column under {words.seat(ready.column)} is {sum},"
    + " so it writes {glyph(ready.digit)}. Counting on from the pointer, that column is read from"
    + " {words.seat(ready.seat)}."
}

// A line for each reason, with all the answers that it rules out.
fn on_choice(position: Board, choice: Choice) -> List<Text> {
  var lines = List<Text>()
  match choice.question {
    :pointer_of(row) => {
      lines.push("{words.product(position, row)} comes to {pattern(position, row)}.")
      if position.ring() is not none and choice.open.size == 1 {
        return lines + ["The ring reads that way only from {answers(choice.open)}."]
      }
    }
    :tile_on(_) if choice.rejected.is_empty() and choice.open.size == 1 =>
      lines.push("The tray has no other digit.")
    :tile_on(_) => {}
  }

  var by_reason = Map<Text, List<Move>>()
  for rejection in choice.rejected {
    why = reason(reasoning.after(copy position, rejection.move), rejection.objection)
    by_reason.get_or_insert(why, []).push(rejection.move)
  }

  for why, moves in by_reason { lines.push("Not {answers(moves)}: {why}.") }
  lines
}

fn reason(position: Board, objection: Objection) -> Text {
  match objection {
    :shared_seat(_) => "different multiples of N can't start at the same seat"
    :spills(row) => "{words.product(position, row)} would need more than {position.size()} digits"
    :no_tile(row, column) => "{column_gives(position, row, column)}, but there's no such tile"
    :misfit(row, column) => on_misfit(position, row, column)
    :unreadable(row) => on_unreadable(position, row)
  }
}

fn on_misfit(position: Board, row: Size, column: Size) -> Text {
  start = position.rows[row].start else panic("a misfit is read from a pointer")
  seat = position.seat_under(column, start)
  gives = column_gives(position, row, column)
  digit = position.seats[seat] else return "{gives}, but the tray has none for {words.seat(seat)}"
  if is_vague(objections.written_digits(position, row)[column]) {
    "{column_terms(position, row, column)} can't end in the {glyph(digit)} on {words.seat(seat)}"
      + if could_spill(position, row, column) { " without spilling" } else { "" }
  } else {
    "{gives}, but {words.seat(seat)} is {glyph(digit)}"
  }
}

// The pattern leaves out the vague columns. So a seat that it seems to fit gets a reason of its
// own.
fn on_unreadable(position: Board, row: Size) -> Text {
  anything = DigitSet.of(position.tiles)
  shown =
    objections.written_digits(position, row).map(set => if is_vague(set) { anything } else { set })
  seats = objections.seat_digits(position)

  var text =
    "{words.product(position, row)} would be {pattern(position, row)}, which fits from no seat"
  for start in 1..position.size() {
    if objections.last_misfit(shown, seats, start) is not none { continue }
    tried = reasoning.after(copy position, :pointer(row, start))
    objection = objections.objection_to(tried) else panic("the product fits from no seat")
    text.add(". From {words.seat(start)}: {reason(tried, objection)}")
  }

  text
}

fn column_terms(position: Board, row: Size, at: Size) -> Text {
  column = position.columns(row)[at]
  var carry = words.carry_range(column.carry)
  if not column.carry.is_known() { carry = "({carry})" }
  plus = if column.carry.high == 0 { "" } else { " + {carry}" }
  top = if column.top is some(digit) { glyph(digit) } else { "any tray tile" }
  "under {words.seat(at)}, {glyph(position.rows[row].times.multiplier)} × {top}{plus}"
}

fn column_gives(position: Board, row: Size, at: Size) -> Text {
  written = words.one_of(objections.written_digits(position, row)[at].list())
  spill = if could_spill(position, row, at) { " or spills" } else { "" }
  "{column_terms(position, row, at)} ends in {written}{spill}"
}

// The digits that a column writes leave out any that it would write by spilling, so the words have
// to allow for those.
fn could_spill(position: Board, row: Size, at: Size) -> Bool {
  at == 0 and columns.carries(position.rows[row].times, position.seats)[0].high > 0
}

fn is_vague(set: DigitSet) -> Bool { set.list().size > 3 }

// What's known of a product, as in "(4|5)···71". A dot is a column that's still vague.
fn pattern(position: Board, row: Size) -> Text {
  places = objections.written_digits(position, row).map(set => place_text(set))
  var text = ""
  for run in places.chunks_by(place => place == "·") {
    text.add(if run[0] == "·" and run.size > max_gaps { "·…·" } else { run.join("") })
  }

  text
}

fn place_text(set: DigitSet) -> Text {
  choices = set.list().map(digit => glyph(digit))
  if choices.size == 1 { return choices[0] }
  if is_vague(set) { "·" } else { "({choices.join("|")})" }
}
