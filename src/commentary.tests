import ./digits { Digit }
import ./helpers { laid, puzzle }
import ./model { Sum }
import ./reading { blanks }

fn said(seats: Str, starts: [Size] = [], multiplier: Digit = 3) -> Text {
  passage = on_game(Game.new(laid(puzzle(10, "142857", [multiplier]), seats, starts)))
  "{passage.heading} | {passage.lines.join(" | ")}"
}

expect said("......").contains("so that N×3 can")
expect said("14....", [1]).starts_with("N×3, under seat 1 | 3 × 1 + 1 = 4, so write 4 and carry 0.")
expect said("4.....").ends_with("N is too large: N×3 needs more than 6 digits.")
expect said("2....7", [1]).ends_with("3 × 7 = 21 can't end in the 2 that's read from seat 1.")
expect said("1.....", [1], 2).contains("No digit times 2, with a carry of 0, ends in the 1")

test "a carry that's off is told apart from a wrong column" {
  expect said("15....", [1])
    == "N×3, under seat 1: the carry is off | To end in the 5 that's read"
      + " from seat 2, 3 × 1 needs a carry of 2. The tiles to its right give 1."
}

test "a solution is explained by the player's own fraction" {
  expect said("142857", [1]).contains("fraction 1/7")
  expect said("285714", [1])
    .contains("fraction 2/7. Its long division passes through the remainders of 6/7")
}

test "what's said about every position of a small ring is true" {
  set_time_limit(120s)
  multiplier = each(2..6)
  start = each(0..4)
  for code in 0..7 * 7 * 7 * 7 {
    var position = puzzle(6, "0135", [multiplier])
    for seat in 0..4 { _ = position.place(seat, code / 7.pow(seat) % 7) }
    _ = position.point(0, start)
    expect_true_comment(looking_at(position, seat: code % 4, row: 0))
  }
}

test "what's said about every kind of dealt puzzle is true" {
  set_time_limit(120s)
  var dealt = helpers.deal_each_kind(seed: 200) else return
  sampled = List.filled_by(40, at => dealt.position(at % 4))
  for position in [dealt.empty] + dealt.goals + sampled {
    expect_true_comment(
      looking_at(position, dealt.rng.below(position.size()), dealt.rng.below(position.rows.size))
    )
  }
}

test "a refused tile is refused for the reason given" {
  typed = each(0..16)
  var played = Game.new(laid(puzzle(12, "11B7", [2]), ".1B."))
  played.place(typed)
  heading = on_game(played).heading
  name = model.symbol(typed)
  match typed {
    1 | 7 => expect played.message is none
    11 => expect heading == "Every B is on the ring. Backspace lifts a tile"
    12..=15 => expect heading == "{name} isn't a digit in base 12"
    else => expect heading == "This puzzle has no {name} tile"
  }
}

fn looking_at(position: Board, seat: Size, row: Size) -> Game {
  var played = Game.new(position)
  for _ in 0..seat { played.move_cursor(:clockwise) }
  played.choose_row(row)
  played
}

// Reads each sentence back, and checks it against the model. A sentence of a new form fails.
fn expect_true_comment(played: Game) {
  position = played.board
  Passage { heading, lines: all_lines, .. } = on_game(played)
  expect heading.starts_with("Solved!") == helpers.multiplies_out(position)
  if heading.starts_with("Solved!") { return expect_true_fraction(all_lines[0], position) }
  if blanks(heading, "An empty ring of _ seats, in base _") is some([size, base]) {
    expect reading.decimal(size) == position.seats.size and reading.decimal(base) == position.base
    return expect_true_welcome(all_lines, position)
  }

  // A ring that doesn't all fit on the screen is spelled out.
  var lines = all_lines
  if position.seats.size > 18 { expect lines.pop() == "N = {reading.spelled(position)}" }

  (place, verdict) = heading.cut_text(": ")
  some([multiplier, seat]) = blanks(place, "N×_, under seat _") else reading.misread(heading)
  row = reading.row(position, multiplier)
  sums = model.sums(position, row)
  at = reading.seat(seat)
  if verdict is some(fault) {
    expect (sums[at].mark(), Text(fault)) is ("✗", "no carry works") | ("≠", "the carry is off")
    expect not sums[at + 1..].any(sum => sum.is_bad()) and lines.size == 1
    expect row == played.row or not model.sums(position, played.row).any(sum => sum.is_bad())
    expect_true_fault(lines[0], sums[at], position)
  } else {
    expect (row, at) == (played.row, played.cursor) and not lines.is_empty()
    for other in 0..position.rows.size {
      expect not model.sums(position, other).any(sum => sum.is_bad())
    }

    for line in lines { expect_true_hint(line, sums, at) }
  }
}

fn expect_true_welcome(lines: [Text], position: Board) {
  expect position.seats.all(seat => seat is none)
  some([_, products, _]) =
    blanks(lines[0], "_ so that _ can each be read_") else reading.misread(lines[0])
  expect reading.items(products)
    == position.rows.map(row => "N×{model.symbol(row.times.multiplier)}")
  expect lines[1..] == position.rows.filter(row => row.is_bolted).map(row => {
    "As a clue, the pointer of N×{model.symbol(row.times.multiplier)} is bolted in place (■)."
  })
}

fn expect_true_fraction(line: Str, position: Board) {
  form = "N = _ is what repeats in the fraction _/_. Its long division passes through the remainders of _, so_"
  some([ring, above, below, multiples, _]) = blanks(line, form) else reading.misread(line)
  expect ring == reading.spelled(position)
  expect below.ends_with(" (in decimal)") == (position.base != 10)

  numerator = reading.decimal(above)
  denominator = reading.decimal(below.trim_suffix(" (in decimal)"))
  var remainders: List<Int> = [numerator]
  for at, seat in position.seats {
    expect seat == remainders[at] * position.base / denominator
    remainders.push(remainders[at] * position.base % denominator)
  }

  expect remainders.last() == numerator and numerator.gcd(denominator) == 1
  expect reading.items(multiples)
    == position.rows.map(row => "{remainders[row.start else panic("it's solved")]}/{denominator}")
}

fn expect_true_fault(line: Str, sum: Sum, position: Board) {
  if blanks(line, "N is too large: N×_ needs more than _ digits.") is some([multiplier, size]) {
    expect sum.spills() and reading.digit(multiplier) == sum.multiplier
    expect reading.decimal(size) == position.seats.size
    return
  }

  answer = sum.answer else reading.misread(line)
  wanted = "the {model.symbol(answer)} that's read from seat {(sum.answer_seat else -1) + 1}"
  times = model.symbol(sum.multiplier)
  carries = if sum.mark() == "✗" { sum.any_carry() } else { copy sum.carries }
  endings = sum.totals(sum.tops(), carries).filter(total => total % sum.base == answer)

  if blanks(line, "No digit times {times}, with a carry of _, ends in {wanted}_.")
      is some([given, caveat]) {
    expect sum.top is none and reading.choices(given) == carries
    expect caveat == if sum.is_first { " without spilling" } else { "" }
    expect endings.all(total => sum.is_first and total >= sum.base)
  } else if blanks(
    line,
    "To end in {wanted}, {times} × _ needs a carry of _. The tiles to its right give _.",
  ) is some([top, needed, given]) {
    expect reading.digit(top) == sum.top and reading.choices(given) == sum.carries
    expect sum.works_with([reading.digit(needed)]) and not sum.carries.has(reading.digit(needed))
  } else if line == "This column can end in {wanted} only by spilling." {
    expect sum.is_first and not endings.is_empty() and endings.all(total => total >= sum.base)
  } else if blanks(line, "_ can't end in {wanted}.") is some([terms]) {
    reading.expect_sum(terms, sum, carries)
    expect endings.is_empty()
  } else {
    reading.misread(line)
  }
}

fn expect_true_hint(line: Str, sums: [Sum], at: Int) {
  sum = sums[at]
  name = "N×{model.symbol(sum.multiplier)}"
  if line == "Type a digit to put that tile here." {
    expect sum.top is none
  } else if line == "Space puts the pointer of {name} on this seat." {
    expect sum.answer_seat is none
  } else if line == "{name} is right. ↑ and ↓ choose another product." {
    expect sums.all(each => each.mark() == "✓")
  } else if blanks(line, "_, so write _ and carry _.") is some([terms, written, carried]) {
    reading.expect_sum(terms, sum, sum.carries)
    expect sum.totals(sum.tops(), sum.carries)
      == [reading.digit(carried) * sum.base + reading.digit(written)]
    expect reading.digit(written) < sum.base
  } else {
    reading.expect_sum(line.trim_suffix("."), sum, sum.carries)
  }
}
