import ./finder { Kind, PlayableBase }
import ./game { Game }
import ./helpers { Slips, laid, puzzle, sevenths }
import ./model { Sum, missing_from }
import ./reading { blanks }

fn transcript(position: Board) -> List<Text> {
  lesson = chain.teach(position)
  model.range(0, lesson.steps.size).flat_map(at => {
    passage = explain(lesson, at)
    [passage.heading] + passage.lines.map(line => "  {line}")
  })
}

test "each step gives a reason for every tile that it rules out" {
  expect transcript(puzzle(10, "142857", [2, 3, 6])).first_items(6) == [
    "Seat 1 is 1",
    "  Not 2, 4, 5, 7 or 8: N×6 would need more than 6 digits.",
    "Seat 2 is 4",
    "  Not 2: under seat 1, 3 × 1 ends in 3, but there's no such tile.",
    "  Not 5: under seat 1, 2 × 1 + 1 ends in 3, but there's no such tile.",
    "  Not 7 or 8: N×6 would need more than 6 digits.",
  ]
}

test "a column is worked in the puzzle's base" {
  expect transcript(laid(puzzle(12, "2497", [2]), "...7", [1])).first_items(2) == [
    "Seat 1 is 2",
    "  In N×2, the column under seat 4 is 2 × 7 = 12 (decimal 14), so it writes 2. Counting on from"
      + " the pointer, that column is read from seat 1.",
  ]
}

test "a pointer is found by reading the product, leading zero and all" {
  expect transcript(laid(puzzle(10, "076923", [3]), "076923")) == [
    "N×3 starts at seat 5",
    "  N×3 comes to 230769.",
    "  The ring reads that way only from seat 5.",
    "Every column works",
    "  N = 076923, and each product can be read from its pointer.",
  ]
}

test "a dead end is announced, shown and taken back" {
  headings = transcript(laid(sevenths(), "..4...")).filter(line => not line.starts_with(" "))
  expect headings.first_items(5) == [
    "No valid ring has all that you've placed",
    "Seat 1 is 2",
    "A dead end: no tile fits seat 2",
    "Take back what can't stay",
    "Suppose that seat 1 is 1",
  ]
}

test "every step has a true heading and true reasons, wherever the player has got to" (
  tiles: List<(u8, u8)>,
  start: u8?,
) {
  var position = puzzle(6, "0313452421", [2, 5])
  for (seat, tile) in tiles.first_items(4) { _ = position.place(seat % 10, tile % 6) }
  _ = position.point(0, start.map(seat => Size(seat % 10)))
  lesson = chain.teach(position)
  for at in 0..lesson.steps.size { expect_true_step(lesson, at) }
}

test "a reason is given in full where the product's pattern doesn't show it" {
  expect transcript(laid(puzzle(16, "003357BCCDE", [4, 13]), "00")).first_items(2) == [
    "A dead end",
    "  N×D would be 0·…·, which fits from no seat. From seat 2: under seat 11, D × any tray tile"
      + " can't end in the 0 on seat 1.",
  ]
}

// 3 × 3 + 2 is 10 in base 11, which does end in 0.
test "a first column that could end in a digit by spilling isn't said to be unable to" {
  expect transcript(laid(puzzle(11, "01234556789A", [3]), ".7.850", [5])).first_items(2) == [
    "A dead end",
    "  Under seat 1, 3 × any tray tile + (1 or 2) can't end in the 0 on seat 6 without spilling.",
  ]
}

test "what's taught about every kind of dealt puzzle is true" {
  set_time_limit(120s)
  var dealt = helpers.deal_each_kind(seed: 300) else return
  for position in [dealt.empty] + List.filled_by(8, at => dealt.position(at % 3)) {
    // A long lesson is sampled evenly, as each step of it takes a pass over the whole ring.
    lesson = chain.teach(position)
    size = lesson.steps.size
    for at in 0..size {
      if at < 4 or at >= size - 4 or dealt.rng.below(size) < 20 { expect_true_step(lesson, at) }
    }
  }
}

test "what's taught is true whatever the deal and the position" (
  base: PlayableBase,
  is_short: Bool,
  seed: Int,
  slips: Slips,
) {
  set_time_limit(120s)
  kind = Kind { base, length: if is_short { :short } else { :medium } }
  var dealt = helpers.deal(kind, seed) else return
  lesson = chain.teach(dealt.position(slips))
  for at in 0..min(lesson.steps.size, 30) { expect_true_step(lesson, at) }
}

// Presses > on one copy of the position and < on another, until all of one is part of a valid ring.
// Returns what the teacher should say of that.
fn advice_by_hand(position: Board, goals: [Board]) -> List<Text> {
  var one = Game.new(position), other = Game.new(position)
  for presses in 0..position.size() {
    for (key, turned) in [(">", one.board), ("<", other.board)] {
      if not goals.any(goal => missing_from(goal, turned).is_empty()) { continue }
      if presses == 0 { return [] }
      times = if presses == 1 { "once" } else { "{presses} times" }
      return ["A turn would keep every piece: go back and press {key} {times}."]
    }

    one.turn(:clockwise)
    other.turn(:anticlockwise)
  }

  []
}

fn expect_right_advice(position: Board, goals: [Board]) {
  advice = advice_by_hand(position, goals)
  lines = explain(chain.teach(position), 0).lines
  expect lines[..advice.size] == advice
  expect not lines[advice.size..].any(line => line.contains("A turn"))
}

test "on every kind of puzzle, step 1 names the shortest turn that mends a dead end, if any does" {
  set_time_limit(120s)
  var dealt = helpers.deal_each_kind(seed: 800) else return
  for slips in [0, 0, 0, 1, 2] {
    var position = dealt.position(slips)
    position.turn(dealt.rng.below(position.size()))
    expect_right_advice(position, dealt.goals)
  }
}

// These include ties, and a pointer that's missing, wrong or right.
test "the right turn is named for any part of a short ring, however far it's turned" {
  dealt = helpers.deal(Kind { base: 10, length: :short }, seed: 1) else panic("there's such a ring")
  (kept, steps) = (each(0..64), each(0..6))
  var position = copy dealt.goals[0]
  for seat in 0..6 {
    if ((kept >> seat) & 1) == 0 { position.lift(seat) }
  }

  _ = position.point(0, each(none, some(Size(0)), position.rows[0].start))
  position.turn(steps)
  expect_right_advice(position, dealt.goals)
}

// Reads each sentence back, and checks it against the model. A sentence of a new form fails.
fn expect_true_step(lesson: Chain, at: Size) {
  Passage { heading, lines: said, .. } = explain(lesson, at)
  step = lesson.steps[at]
  position = step.before
  has_turn = at == 0 and lesson.turn is not none
  if has_turn {
    goals = reasoning.solutions(position.cleared()) else panic("there's no limit")
    expect said[..1] == advice_by_hand(position, goals)
  }

  reminder = reminder_of_guesses(step, heading)
  expect said.last_items(reminder.size) == reminder

  lines = said[Int(has_turn)..said.size - reminder.size]
  expect not lines.is_empty()
  match step.point {
    :ready(_) => {
      expect heading == as_heading(position, placed(step)) and lines.size == 1
      expect_true_column(lines[0], position, placed(step))
    }
    :forced(_) => {
      expect heading == as_heading(position, placed(step))
      expect_all_ruled_out(lines, position, like: placed(step), open: [placed(step)])
    }
    :suppose(_) => {
      expect heading == "Suppose that {as_clause(position, placed(step))}"
      some([listed]) = blanks(
        lines[0],
        "Nothing settles this yet. It could be _, so try each in turn.",
      ) else reading.misread(lines[0])
      open = named_moves(listed, like: placed(step))
      expect open.size > 1 and open[0] == placed(step)
      expect_all_ruled_out(lines[1..], position, like: open[0], open: open)
    }
    :retry(tried, _, is_last) => {
      opening = if is_last { "So" } else { "Next, suppose that" }
      expect heading == "{opening} {as_clause(position, placed(step))}" and lines.size == 1
      expect lines[0].starts_with("Supposing that {as_clause(position, tried)} led nowhere")
      expect lines[0].ends_with("This is the only choice left.") == is_last
    }
    :broken(_) => {
      expect heading == "A dead end" and lines.size == 1
      expect_true_reason(lines[0].trim_suffix("."), position)
    }
    :stuck(_) => {
      like: Move = if blanks(heading, "A dead end: no tile fits seat _") is some([seat]) {
        :tile(reading.seat(seat), 0)
      } else if blanks(heading, "A dead end: N×_ can't start anywhere") is some([multiplier]) {
        :pointer(reading.row(position, multiplier), 0)
      } else {
        reading.misread(heading)
      }

      expect_all_ruled_out(lines, position, like, open: [])
    }
    :warn(mistakes) => {
      some([listed]) = blanks(lines[0], "The nearest one doesn't have _. The next steps show why.")
        else reading.misread(lines[0])
      expect named_pieces(listed, position) == mistakes
    }
    :take_back(_) => {
      some([listed]) = blanks(lines[0], "Lift _. What's left is part of a valid ring.")
        else reading.misread(lines[0])
      expect named_pieces(listed, position) == missing_from(step.after, position)
    }
    :solved => {
      expect helpers.multiplies_out(step.after)
      expect lines[0].starts_with("N = {reading.spelled(step.after)}, and")
    }
  }
}

// A step ends with the guesses that it rests on, unless it makes one, or they've come true.
fn reminder_of_guesses(step: ChainStep, heading: Str) -> List<Text> {
  is_guess = heading.lower_ascii().contains("suppose")
  if step.supposed.is_empty() or is_guess or step.point is :solved { return [] }
  clauses = step.supposed.map(guess => as_clause(step.before, guess))
  ["(This supposes that {words.listed(clauses, "and")}.)"]
}

// What the player sees the step put on the board.
fn placed(step: ChainStep) -> Move {
  [move] = missing_from(step.before, step.after) else panic("a step places one thing")
  move
}

pub fn as_clause(position: Board, move: Move) -> Text {
  match move {
    :tile(seat, tile) => "seat {seat + 1} is {model.symbol(tile)}"
    :pointer(row, start) =>
      "N×{model.symbol(position.rows[row].times.multiplier)} starts at seat {start + 1}"
  }
}

fn as_heading(position: Board, move: Move) -> Text {
  clause = as_clause(position, move)
  clause[..1].upper_ascii() + clause[1..]
}

// Reads "1, 2 or 4" or "seat 2 or 5" as other answers to the same question as `like`.
fn named_moves(text: Str, like: Move) -> List<Move> {
  match like {
    :tile(seat, _) => reading.items(text).map(tile => Move.tile(seat, reading.digit(tile)))
    :pointer(row, _) => reading.items(text.strip_prefix("seat ") else reading.misread(text))
      .map(seat => Move.pointer(row, reading.seat(seat)))
  }
}

fn named_pieces(text: Str, position: Board) -> List<Move> {
  reading.items(text).map(item => {
    if blanks(item, "the pointer of N×_ on seat _") is some([multiplier, seat]) {
      return Move.pointer(reading.row(position, multiplier), reading.seat(seat))
    }

    some([tile, seat]) = blanks(item, "the _ on seat _") else reading.misread(item)
    Move.tile(reading.seat(seat), reading.digit(tile))
  })
}

fn expect_true_column(line: Str, position: Board, move: Move) {
  form = "In N×_, the column under seat _ is _, so it writes _. Counting on from the pointer, that column is read from seat _."
  some([multiplier, under, terms, written, seat]) = blanks(line, form) else reading.misread(line)
  sum = model.sums(position, reading.row(position, multiplier))[reading.seat(under)]
  reading.expect_sum(terms, sum, sum.carries)
  expect endings(sum, position) == [reading.digit(written)]
    and sum.answer_seat == reading.seat(seat)
  expect move == :tile(reading.seat(seat), reading.digit(written))
}

// Every answer that isn't open is named once, with a true reason.
fn expect_all_ruled_out(lines: [Text], position: Board, like: Move, open: [Move]) {
  answers = match like {
    :tile(seat, _) => model.distinct(model.tray(position)).map(tile => Move.tile(seat, tile))
    :pointer(row, _) => model.range(1, position.seats.size).map(start => Move.pointer(row, start))
  }

  var named = copy open
  for line in lines {
    if blanks(line, "Not _: _.") is some([listed, why]) {
      for move in named_moves(listed, like) {
        expect_true_reason(why, reasoning.after(copy position, move))
        named.push(move)
      }
    } else if blanks(line, "N×_ comes to _.") is some([multiplier, shown]) {
      expect like is :pointer(row, _) and row == reading.row(position, multiplier)
      expect_true_pattern(shown, position, reading.row(position, multiplier))
    } else if blanks(line, "The ring reads that way only from _.") is some([listed]) {
      expect named_moves(listed, like) == open and position.seats.all(seat => seat is not none)
      :pointer(row, _) = like else reading.misread(line)
      for move in answers {
        is_right =
          model.sums(reasoning.after(copy position, move), row).all(sum => sum.mark() == "✓")
        expect is_right == open.has(move)
      }

      named = copy answers
    } else {
      expect line == "The tray has no other digit." and like is :tile(_, _) and answers == open
    }
  }

  expect named.size == answers.size and answers.all(move => named.has(move))
}

fn expect_true_reason(sentence: Str, position: Board) {
  why = if sentence.starts_with("N×") {
    Text(sentence)
  } else {
    sentence[..1].lower_ascii() + sentence[1..]
  }

  if why == "different multiples of N can't start at the same seat" {
    starts = [0] + position.rows.filter_map(row => row.start).map(start => Int(start))
    expect model.distinct(starts).size < starts.size
  } else if blanks(why, "N×_ would need more than _ digits") is some([multiplier, size]) {
    expect endings(model.sums(position, reading.row(position, multiplier))[0], position).is_empty()
    expect reading.decimal(size) == position.seats.size
  } else if blanks(why, "N×_ would be _, which fits from no seat_")
      is some([multiplier, shown, rest]) {
    expect_unreadable(shown, rest, position, reading.row(position, multiplier))
  } else {
    expect_true_of_column(why, position)
  }
}

// Each seat is ruled out by the pattern as it's shown, or else by a reason of its own.
fn expect_unreadable(shown: Str, rest: Str, position: Board, row: Int) {
  expect_true_pattern(shown, position, row)
  var explained = List<Int>()
  parts = rest.split_text(". From seat ").list()
  expect parts[0].is_empty()
  for part in parts[1..] {
    some([seat, why]) = blanks(part, "_: _") else reading.misread(part)
    expect_true_reason(why, reasoning.after(copy position, :pointer(row, reading.seat(seat))))
    explained.push(reading.seat(seat))
  }

  size = position.seats.size
  tray = model.distinct(model.tray(position))
  product = model.sums(position, row).map(sum => endings(sum, position))
  for start in 1..size {
    expect explained.has(start) or model.range(0, size).any(at => {
      held: List<Int> = if position.seats[(start + at) % size] is some(tile) {
        [tile]
      } else {
        copy tray
      }

      product[at].size <= 3 and not product[at].any(tile => held.has(tile))
    })
  }
}

// Checks a reason such as "under seat 2, 3 × 4 + (0 or 1) ends in 2 or 3, but seat 5 is 7".
fn expect_true_of_column(why: Str, position: Board) {
  some([under, multiplier, rest]) = blanks(why, "under seat _, _ × _") else reading.misread(why)
  sum = model.sums(position, reading.row(position, multiplier))[reading.seat(under)]
  totals = sum.totals(tray_tops(sum, position), sum.carries)
  possible = endings(sum, position)
  can_spill = sum.is_first and totals.any(total => total >= sum.base)

  if blanks(rest, "_ can't end in the _ on seat _") is some([terms, tile, last]) {
    expect_terms(terms, sum)
    expect sum.answer == reading.digit(tile)
      and sum.answer_seat == reading.seat(last.trim_suffix(" without spilling"))
    expect not possible.has(reading.digit(tile))
    expect last.ends_with(" without spilling")
      or not totals.any(total => total % sum.base == sum.answer)
    return
  }

  some([terms, listed, problem]) = blanks(rest, "_ ends in _, but _") else reading.misread(why)
  expect_terms(terms, sum)
  expect reading.choices(listed.trim_suffix(" or spills")) == possible
  expect listed.ends_with(" or spills") or not can_spill
  expect sum.is_first or not listed.ends_with(" or spills")

  if blanks(problem, "the tray has none for seat _") is some([seat]) {
    expect sum.answer_seat == reading.seat(seat) and sum.answer is none
    expect not model.tray(position).any(tile => possible.has(tile))
  } else if blanks(problem, "seat _ is _") is some([seat, tile]) {
    expect sum.answer_seat == reading.seat(seat) and sum.answer == reading.digit(tile)
    expect not possible.has(reading.digit(tile))
  } else {
    expect problem == "there's no such tile"
    expect not position.tiles.any(tile => possible.has(tile))
  }
}

// Checks what follows the multiplier, as in "4 + (0 or 1)" or "any tray tile".
fn expect_terms(terms: Str, sum: Sum) {
  (top, carry) = terms.cut_text(" + ")
  expect top == if sum.top is some(tile) { model.symbol(tile) } else { "any tray tile" }
  expect reading.choices((carry else "0").trim_prefix("(").trim_suffix(")")) == sum.carries
}

// A pattern has a digit or a choice for each column that has up to three, and a dot for the rest.
fn expect_true_pattern(shown: Str, position: Board, row: Int) {
  var rest = shown, dots = 0
  for sum in model.sums(position, row) {
    possible = endings(sum, position).map(tile => model.symbol(tile))
    if possible.size > 3 {
      dots += 1
      continue
    }

    place = if possible.size == 1 { possible[0] } else { "({possible.join("|")})" }
    rest =
      rest.strip_prefix(gap(dots) + place) else panic("{shown} doesn't have {place} in its place")
    dots = 0
  }

  expect rest == gap(dots)
}

fn gap(dots: Int) -> Text {
  if dots > 6 { "·…·" } else { "·".repeat(dots) }
}

fn tray_tops(sum: Sum, position: Board) -> List<Int> {
  if sum.top is none { model.distinct(model.tray(position)) } else { sum.tops() }
}

// The digits that a column could write without spilling, if an empty seat gets a tile from the
// tray.
fn endings(sum: Sum, position: Board) -> List<Int> {
  totals = sum.totals(tray_tops(sum, position), sum.carries)
  model.distinct(
    totals.filter(total => not sum.is_first or total < sum.base).map(total => total % sum.base)
  )
}
