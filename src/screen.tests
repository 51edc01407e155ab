// Reads a drawn screen as a player would, and checks that it shows a given board. Tiles, numbers
// and pointers are matched up by where they appear, and not by the code that placed them.
import math { tau }
import extra/tui { Frame, Style }
import ./board { Board }
import ./helpers
import ./model { Sum, symbol }
import ./reading
import ./scene

data Cell { letter: Text, style: Style }

// The ring is in the first columns, and the sums are beside it. The tray is below both.
const ring_width = 35
const tray_line = 14

// `seat` and `row` are the seat and the product that are being looked at.
pub fn expect_shows(frame: Frame, position: Board, seat: Int, row: Int?) {
  lines = frame.runs().map(runs => {
    var line = runs.flat_map(run => run.text.char_list()
      .map(letter => Cell { letter: "{letter}", style: run.style }))
    line.grow_to(frame.columns, Cell { letter: " ", style: Style {} })
    line
  })

  expect_ring(lines[1..tray_line].map(line => copy line[..ring_width]), position, seat)
  expect_sums(lines[..tray_line].map(line => copy line[ring_width..]), position, seat, row)
  expect_tray(lines[tray_line], lines[tray_line + 1], position)
}

fn text_of(cells: [Cell]) -> Text { cells.map(cell => cell.letter).join("") }

// Some letters in one style, with no gap between them. `end` is just past the last.
data Word { text: Text, style: Style, start: Int, end: Int, line: Int }

fn words_in(cells: [Cell], line: Int = 0) -> List<Word> {
  var found = List<Word>()
  for at, cell in cells {
    is_track = cell.letter.char_list()[0] is '\u{2800}'..='\u{28FF}'
    if cell.letter == " " or is_track { continue }
    if found.last() is some(last) and last.end == at and last.style == cell.style {
      edit word = found[found.size - 1]
      word.text.add(cell.letter)
      word.end += 1
    } else {
      found.push(Word { text: cell.letter, style: cell.style, start: at, end: at + 1, line })
    }
  }

  found
}

fn Word.is_tile(self) -> Bool { @style.background != :usual }

// How far clockwise from the top of the ring the word is, as a fraction. A cell is a little more
// than twice as tall as it's wide.
fn Word.turn(self) -> F64 {
  across = F64(@start + @end - ring_width) / 2.0
  turn = across.atan2(F64(6 - @line) * 2.3) / tau
  if turn < -0.02 { turn + 1.0 } else { turn }
}

fn apart(one: Word, other: Word) -> F64 {
  gap = (one.turn() - other.turn()).abs()
  if gap > 0.5 { 1.0 - gap } else { gap }
}

fn nearest(words: [Word], to: Word) -> Int {
  words.find_min_by(word => apart(word, to)) else panic("there's nothing to match it with")
}

fn expect_ring(lines: [List<Cell>], position: Board, cursor: Int) {
  size = position.seats.size
  var tiles = List<Word>(), numbers = List<Word>(), pointers = List<Word>(), notes = List<Text>()
  for at, line in lines {
    for word in words_in(line, at) {
      is_in_hub = 5 <= at <= 7 and 12 <= word.start and word.end <= 23
      if word.is_tile() or word.text.contains("○") {
        tiles.push(word)
      } else if is_in_hub or word.text == "···" or word.text == "+{size - 17}" {
        notes.push(word.text)
      } else if word.text.parse_digits(10) is not none {
        numbers.push(word)
      } else {
        pointers.push(word)
      }
    }
  }

  // A long ring has the cursor at the top, and eight seats on each side of it.
  seats = if size <= 18 {
    model.range(0, size)
  } else {
    (model.range(0, 9) + model.range(-8, 0)).map(offset => (cursor + offset).floor_mod(size))
  }

  tiles.sort_by(word => word.turn())
  numbers.sort_by(word => word.turn())
  expect numbers.map(word => reading.seat(word.text)) == seats
  expect tiles.map(word => word.text) == seats.map(seat => {
    face = if position.seats[seat] is some(tile) { symbol(tile) } else { "○" }
    if seat == cursor { "[{face}]" } else { face }
  })

  for at, number in numbers { expect nearest(tiles, to: number) == at }
  var labels = List.filled(seats.size, Text(""))
  for pointer in pointers {
    expect_aimed(pointer, tiles[nearest(tiles, to: pointer)])
    expect_colored_as_its_product(pointer, position)
    labels[nearest(tiles, to: pointer)].add(
      pointer.text.char_list()
        .filter(letter => letter is not '←'..='↙')
        .map(letter => "{letter}")
        .join("")
    )
  }

  for at, seat in seats { expect_pointer(labels[at], position, seat) }

  var expected: List<Text> = ["base", "{position.base}"]
  if helpers.multiplies_out(position) { expected.append(["★", "solved", "★"]) }
  expected.append(
    position.rows.filter(row => row.start is none).map(row => "×{symbol(row.times.multiplier)}")
  )
  if size > 18 { expected.append(["···", "+{size - 17}"]) }
  expect notes == expected
}

// There are eight arrows, so the best is within a sixteenth of a turn, give or take a cell.
fn expect_aimed(pointer: Word, tile: Word) {
  for eighths, arrow in ["↑", "↗", "→", "↘", "↓", "↙", "←", "↖"] {
    if not pointer.text.contains(arrow) { continue }
    gap = (F64(eighths) / 8.0 - tile.turn()).abs()
    expect gap < 0.08 or gap > 0.92
  }
}

fn expect_colored_as_its_product(pointer: Word, position: Board) {
  for at, row in position.rows {
    is_its_own = pointer.text.contains("×{symbol(row.times.multiplier)}")
    expect (pointer.style.color == scene.row_style(at).color) == is_its_own
  }
}

// Where pointers share a seat, one of them is shown, with a plus sign.
fn expect_pointer(label: Str, position: Board, seat: Int) {
  var names =
    position.rows.filter(row => row.start == seat).map(row => "×{symbol(row.times.multiplier)}")
  if seat == 0 { names.push("N") }
  if names.size <= 1 {
    expect label == names.join("")
  } else {
    expect names.any(name => label == "+{name}" or label == "{name}+")
  }
}

// The seats from `first` on, and the cell that each one's column is in.
data Columns { first: Int, cells: List<Int>, cursor: Int }

fn expect_sums(lines: [List<Cell>], position: Board, cursor: Int, chosen: Int?) {
  shown = expect_number(lines[0], lines[1], position, cursor)
  rest = lines[2..].filter(line => not text_of(line).is_blank())
  expect rest.size == 3 * position.rows.size
  for row in 0..position.rows.size {
    expect_product(rest[3 * row..3 * row + 3], shown, position, row, is_chosen: chosen == row)
  }
}

// N has every digit from its first column to its last, under the right seat numbers.
fn expect_number(heading: [Cell], line: [Cell], position: Board, cursor: Int) -> Columns {
  places = words_in(line)[1..].filter(word => word.text != "…")
  cells = places.map(word => word.start)
  lit = places.find_where(word => word.style.reverse) else panic("the cursor is out of sight")
  first = cursor - lit
  end = first + cells.size

  labels = words_in(heading)[1..]
  expect labels.any(label => reading.seat(label.text) == cursor)
  for label in labels {
    expect cells[reading.seat(label.text) - first] == label.end - 1
  }

  var expected: List<Text> = ["N"]
  if first > 0 { expected.push("…") }
  expected.append(position.seats[first..end].map(place => face(place)))
  if end < position.seats.size { expected.push("…") }
  expect words_in(line).map(word => word.text) == expected
  expect cells.size >= min(position.seats.size, 17)
  Columns { first, cells, cursor }
}

fn face(place: Int?) -> Text {
  if place is some(digit) { symbol(digit) } else { "·" }
}

// A product's three lines have what the model says under each digit of N, and nothing else.
fn expect_product(lines: [List<Cell>], shown: Columns, position: Board, row: Int, is_chosen: Bool) {
  sums = model.sums(position, row)
  product = position.rows[row]
  is_right = sums.all(sum => sum.mark() == "✓")
  start = if product.start is some(seat) { "{seat + 1}" } else { "?" }
  var expected = [
    if sums[0].spills() { " spills" } else { " carry" },
    "{if is_chosen { "▸" } else { " " }}N×{symbol(product.times.multiplier)}{if is_right { " ✓" } else { "" }}",
    "{if product.is_bolted { "■" } else { " " }}from {start}",
  ].map(label => label.pad_end(lines[0].size).char_list().map(letter => "{letter}"))

  pitch = shown.cells[1] - shown.cells[0]
  for at, cell in shown.cells {
    sum = sums[shown.first + at]
    if sum.carries is [carry] {
      expected[0][cell] = symbol(carry)
    } else if needed_carry(sum) is some(carry) {
      // A carry that's only needed mustn't look like one that's settled.
      expected[0][cell] = symbol(carry)
      if pitch > 2 { expected[0][cell - 1] = "?" }
    }

    expect lines[0][cell].style.dim == (sum.carries.size > 1 and needed_carry(sum) is not none)
    expect lines[1][cell].style.reverse == (sum.answer_seat == shown.cursor)
    expect sum.answer is none or lines[1][cell].style.color == scene.row_style(row).color
    expected[1][cell] = face(sum.answer)
    expected[2][cell] = mark_or_digit(sum)
  }

  for (hidden, cell) in [
    (sums[..shown.first], shown.cells[0] - pitch),
    (sums[shown.first + shown.cells.size..], shown.cells[shown.cells.size - 1] + pitch),
  ] {
    marks = hidden.map(sum => sum.mark())
    if marks.has("≠") { expected[1][cell] = "≠" }
    if marks.has("✗") { expected[1][cell] = "!" }
  }

  for line in lines {
    for cell in line { expect_colored_as_in_help(cell) }
  }

  expect lines.map(line => text_of(line)) == expected.map(line => line.join(""))
}

fn expect_colored_as_in_help(cell: Cell) {
  match cell.letter[..] {
    "✓" => expect cell.style.color == :green
    "≠" => expect cell.style.color == :yellow
    "✗" | "!" => expect cell.style.color == :red
    else => {}
  }
}

fn needed_carry(sum: Sum) -> Int? {
  if sum.top is none or sum.answer is none { return none }
  sum.any_carry().find_where(carry => sum.works_with([carry]))
}

fn mark_or_digit(sum: Sum) -> Text {
  if sum.digit_shown() is some(digit) { symbol(digit) } else { sum.mark() }
}

// A tile with a count under it stands for that many.
fn expect_tray(line: [Cell], below: [Cell], position: Board) {
  counts = words_in(below)
  tiles = words_in(line).filter(word => word.is_tile())
  var shown = List<Int>()
  for at, tile in tiles {
    if counts.is_empty() {
      shown.push(reading.digit(tile.text))
    } else {
      expect counts.size == tiles.size and counts[at].start <= tile.start < counts[at].end
      shown.grow_by(reading.decimal(counts[at].text.trim_prefix("×")), reading.digit(tile.text))
    }
  }

  expect shown == model.tray(position)
}
