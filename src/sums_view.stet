// Draws the multiplications in columns: N once at the top, and under it each product's carries,
// answer and marks.
import extra/tui { Frame, Style }
import ./arithmetic { Times }
import ./columns { Column, Mark }
import ./digits { Digit }
import ./scene { Scene }

pub const height = 14

const label_width = 9

// The columns from `first` up to `end` are on the screen, each `pitch` cells wide.
data Window { first: Size, end: Size, pitch: Int }

table mark_look(mark: Mark) -> (Str, Style) {
  :open  => (" ", Style {})
  :works => ("✓", scene.good)
  :clash => ("≠", scene.doubtful)
  :wrong => ("✗", scene.bad)
}

pub fn draw(edit frame: Frame, shown: Scene) {
  window = window_for(shown, frame.columns - label_width)
  draw_number(edit frame, shown, window)

  gap = if 2 + 4 * shown.board.rows.size <= height { 1 } else { 0 }
  for row in 0..shown.board.rows.size {
    draw_product(edit frame, shown, window, row, top: 2 + gap + row * (3 + gap))
  }
}

fn window_for(shown: Scene, room: Int) -> Window {
  size = shown.board.size()
  if 3 * size <= room { return Window { first: 0, end: size, pitch: 3 } }
  if 2 * size <= room { return Window { first: 0, end: size, pitch: 2 } }

  count = room / 2 - 1  // This leaves a place for the ellipsis.
  first = (shown.seat - count / 2).clamp(0, size - count)
  Window { first, end: first + count, pitch: 2 }
}

fn Window.cell_of(self, column: Size) -> Int { label_width + (column - @first + 1) * @pitch - 1 }

fn draw_number(edit frame: Frame, shown: Scene, window: Window) {
  frame.put(1, 0, "seat", scene.faint)
  frame.put(1, 1, "N", Style { bold: true })

  // Narrow columns have no room to be numbered one by one.
  has_room = "{window.end}".size < window.pitch
  for seat in window.first..window.end {
    is_current = seat == shown.seat
    is_landmark = (seat == 0 or seat % 5 == 4) and (seat - shown.seat).abs() > 1
    if has_room or is_current or is_landmark {
      label = "{seat + 1}"
      style = if is_current { Style { bold: true } } else { scene.faint }
      frame.put(window.cell_of(seat) + 1 - label.size, 0, label, style)
    }

    style = Style { bold: true, reverse: is_current }
    put_digit(edit frame, window.cell_of(seat), 1, shown.board.seats[seat], style)
  }

  if window.first > 0 { frame.put(label_width - 1, 1, "…", Style {}) }
  if window.end < shown.board.size() { frame.put(window.cell_of(window.end), 1, "…", Style {}) }
}

fn draw_product(edit frame: Frame, shown: Scene, window: Window, row: Size, top: Int) {
  draw_labels(edit frame, shown, row, top)

  times = shown.board.rows[row].times
  all_columns = shown.board.columns(row)
  for at in window.first..window.end {
    column = all_columns[at]
    cell = window.cell_of(at)
    draw_carry(edit frame, cell, top, column, times, window.pitch)

    // The seat under the cursor is lit wherever it's read.
    is_current =
      shown.board.rows[row].start is some(start) and shown.board.seat_under(at, start) == shown.seat
    style = Style { ..scene.row_style(row), bold: true, reverse: is_current }
    put_digit(edit frame, cell, top + 1, column.answer, style)

    if column.worked_digit(times) is some(digit) {
      frame.put(cell, top + 2, digits.glyph(digit), scene.faint)
    }

    (symbol, mark_style) = mark_look(column.mark(times))
    if symbol != " " { frame.put(cell, top + 2, symbol, mark_style) }
  }

  draw_worst_mark(edit frame, label_width - 1, top + 1, all_columns[..window.first], times)
  draw_worst_mark(edit frame, window.cell_of(window.end), top + 1, all_columns[window.end..], times)
}

// A bad mark mustn't go unseen just because its column is off the screen.
fn draw_worst_mark(edit frame: Frame, cell: Int, line: Int, hidden: [Column], times: Times) {
  marks = hidden.map(column => column.mark(times))
  if marks.has(:wrong) {
    frame.put(cell, line, "!", scene.bad)
  } else if marks.has(:clash) {
    (symbol, style) = mark_look(:clash)
    frame.put(cell, line, symbol, style)
  }
}

fn draw_labels(edit frame: Frame, shown: Scene, row: Size, top: Int) {
  product = shown.board.rows[row]
  if columns.carries(product.times, shown.board.seats)[0].low > 0 {
    frame.put(1, top, "spills", scene.bad)
  } else {
    frame.put(1, top, "carry", scene.faint)
  }

  is_chosen = shown.row == row
  if is_chosen { frame.put(0, top + 1, "▸", scene.row_style(row)) }
  style = Style { ..scene.row_style(row), bold: true, reverse: is_chosen }
  frame.put(1, top + 1, "N×{digits.glyph(product.times.multiplier)}", style)
  if shown.board.is_right(row) { frame.append(" ✓", scene.good) }

  place = if product.start is some(start) { "from {start + 1}" } else { "from ?" }
  frame.put(1, top + 2, place, Style { ..scene.row_style(row), dim: true })
  if product.is_bolted { frame.put(0, top + 2, "■", scene.row_style(row)) }
}

// A carry is shown once N's digits settle it. Until then, the one that the column needs is faint.
fn draw_carry(edit frame: Frame, cell: Int, line: Int, column: Column, times: Times, pitch: Int) {
  if column.carry.is_known() {
    style = if column.mark(times) == :clash { scene.doubtful } else { Style {} }
    frame.put(cell, line, digits.glyph(column.carry.low), style)
  } else if column.needed_carry(times) is some(needed) {
    frame.put(cell, line, digits.glyph(needed), Style { ..scene.faint, italic: true })
    if pitch > 2 { frame.put(cell - 1, line, "?", scene.faint) }
  }
}

fn put_digit(edit frame: Frame, cell: Int, line: Int, place: Digit?, style: Style) {
  match place {
    some(digit) => frame.put(cell, line, digits.glyph(digit), style)
    none => frame.put(cell, line, "·", Style { dim: true, reverse: style.reverse })
  }
}
