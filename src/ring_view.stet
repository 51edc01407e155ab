// Draws the ring: seat numbers outside, tiles on the track, and pointers inside.
import math { tau }
import extra/tui { Frame, Style }
import ./digits
import ./scene { Scene }

pub const width = 35
pub const height = 13
const hub = (17, 6)

// A longer ring turns to keep the cursor at the top, and its far side is out of sight.
pub const max_slots = 18

// An ellipse's half width and half height. A cell is about twice as tall as it's wide.
data Orbit { columns: F64, rows: F64 }

const number_orbit = Orbit { columns: 16.0, rows: 6.0 }
const tile_orbit = Orbit { columns: 11.9, rows: 5.0 }
const pointer_orbit = Orbit { columns: 8.0, rows: 3.8 }

const arrows = ["↑", "↗", "→", "↘", "↓", "↙", "←", "↖"]

// With a `beat`, colored lights run around the track.
pub fn draw(edit frame: Frame, shown: Scene, beat: Size?) {
  draw_track(edit frame, beat)

  size = shown.board.size()
  if size <= max_slots {
    for seat in 0..size { draw_seat(edit frame, shown, seat, F64(seat) / F64(size)) }
  } else {
    for offset in 1 - max_slots / 2..max_slots / 2 {
      turn = F64(offset.floor_mod(max_slots)) / F64(max_slots)
      draw_seat(edit frame, shown, (shown.seat + offset).floor_mod(size), turn)
    }

    put_centered(edit frame, cell_at(tile_orbit, 0.5), "···", Style {})
    put_centered(edit frame, cell_at(number_orbit, 0.5), "+{size - max_slots + 1}", scene.faint)
  }

  draw_hub(edit frame, shown)
}

// Braille letters have two dots across and four down, which makes a smooth curve.
fn draw_track(edit frame: Frame, beat: Size?) {
  dot_bits = [[0x01, 0x02, 0x04, 0x40], [0x08, 0x10, 0x20, 0x80]]
  samples = 160
  var cells = Map<(Int, Int), Int>()
  for sample in 0..samples {
    (x, y) = point_at(tile_orbit, F64(sample) / F64(samples))
    across = ((x + 0.5) * 2.0).to_int_clamped(0, 2 * width)
    down = ((y + 0.5) * 4.0).to_int_clamped(0, 4 * height)
    cells.get_or_insert((across / 2, down / 4), 0) |= dot_bits[across % 2][down % 4]
  }

  var along = 0
  for (column, row), dots in cells {
    letter = Char.of(u32(0x2800 + dots)) else panic("every pattern of dots is a letter")
    style = if beat is some(now) {
      scene.row_style((along - now).floor_mod(cells.size) / 3)
    } else {
      scene.faint
    }

    frame.put(column, row, "{letter}", style)
    along += 1
  }
}

// `turn` is how far around the seat is, clockwise from the top, as a fraction.
fn draw_seat(edit frame: Frame, shown: Scene, seat: Size, turn: F64) {
  is_current = seat == shown.seat
  number_style = if is_current { Style { bold: true } } else { scene.faint }
  put_centered(edit frame, cell_at(number_orbit, turn), "{seat + 1}", number_style)

  place = shown.board.seats[seat]
  face = if place is some(digit) { digits.glyph(digit) } else { "○" }
  var style = if place is none { Style {} } else { scene.tile }
  style.reverse = is_current
  put_centered(
    edit frame,
    cell_at(tile_orbit, turn),
    if is_current { "[{face}]" } else { " {face} " },
    style,
  )

  draw_pointers(edit frame, shown, seat, turn)
}

fn draw_pointers(edit frame: Frame, shown: Scene, seat: Size, turn: F64) {
  var labels = List<(Text, Style)>()
  if seat == 0 { labels.push(("N", Style { bold: true })) }
  for at, row in shown.board.rows {
    if row.start == seat {
      labels.push((times_label(shown, at), pointer_style(shown, at)))
    }
  }

  (label, style) = labels.last() else return
  arrow = if labels.size > 1 { "+" } else { arrows[(turn * 8.0).round().to_int_clamped(0, 8) % 8] }
  text = if 0.0 < turn < 0.5 { "{label}{arrow}" } else { "{arrow}{label}" }
  (column, row) = cell_at(pointer_orbit, turn)

  // A label is three cells wide, so two that are just either side of the middle would overlap.
  outward = if (column - hub.0).abs() == 1 { column - hub.0 } else { 0 }
  put_centered(edit frame, (column + outward, row), text, style)
}

// The pointers that aren't placed yet wait in the middle.
fn draw_hub(edit frame: Frame, shown: Scene) {
  put_centered(edit frame, (hub.0, hub.1 - 1), "base {shown.board.base}", scene.faint)
  if shown.board.is_solved() { put_centered(edit frame, hub, "★ solved ★", scene.good) }

  var column = hub.0 + 1 - 3 * shown.board.rows.count(row => row.start is none) / 2
  for at, row in shown.board.rows {
    if row.start is not none { continue }
    frame.put(column, hub.1 + 1, times_label(shown, at), pointer_style(shown, at))
    column += 3
  }
}

fn times_label(shown: Scene, row: Size) -> Text {
  "×{digits.glyph(shown.board.rows[row].times.multiplier)}"
}

fn pointer_style(shown: Scene, row: Size) -> Style {
  Style { ..scene.row_style(row), bold: true, reverse: shown.row == row }
}

fn point_at(orbit: Orbit, turn: F64) -> (F64, F64) {
  angle = turn * tau
  (F64(hub.0) + orbit.columns * angle.sin(), F64(hub.1) - orbit.rows * angle.cos())
}

// A point just between two cells goes to the one nearer the middle, so the ring stays symmetric.
fn cell_at(orbit: Orbit, turn: F64) -> (Int, Int) {
  (x, y) = point_at(Orbit { columns: orbit.columns - 0.001, rows: orbit.rows - 0.001 }, turn)
  (x.round().to_int_clamped(0, width), y.round().to_int_clamped(0, height))
}

fn put_centered(edit frame: Frame, cell: (Int, Int), text: Str, style: Style) {
  frame.put(cell.0 - text.char_count() / 2, cell.1, text, style)
}
