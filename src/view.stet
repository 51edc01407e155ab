// Lays out the screen: the ring and the sums side by side, then the tray, some words and the keys.
import extra/term_ui as ui
import extra/tui { Frame, Key, Run, Style }
import ./app { App }
import ./board { Board }
import ./commentary
import ./digits
import ./ring_view
import ./scene { Scene }
import ./sums_view
import ./words { Passage, Tone }

const min_columns = 80
const min_rows = 24
const tray_row = 14
const passage_row = 16

const play_keys = [
  ("←→", "seat"),
  ("0-F", "tile"),
  ("↑↓", "product"),
  ("Space", "pointer"),
  ("q", "quit"),
]

// This runs again after every key or timer, so it changes the state only inside a handler.
pub fn show(edit state: App) {
  ui.intercept_keys(event => {
    :key(key, :plain) = event else return false
    lower: Key = if key is :char(letter) { :char(letter.lower_ascii()) } else { key }
    if lower == :char('q') { ui.quit() } else { state.press(lower) }
    true
  })

  ui.canvas((edit frame) => draw(edit frame, state))
}

fn draw(edit frame: Frame, state: App) {
  if frame.columns < min_columns or frame.rows < min_rows {
    frame.put(0, 0, "Please enlarge this", Style {})
    frame.put(0, 1, "window to {min_columns}×{min_rows}.", Style {})
    return frame.put(0, 2, "q quits.", scene.faint)
  }

  frame.put(1, 0, "The Carousel of Digits", Style { bold: true })
  draw_scene(edit frame, Scene {
    board: state.game.board,
    seat: state.game.cursor,
    row: state.game.row,
  })

  draw_passage(edit frame, commentary.on_game(state.game))
  draw_keys(edit frame, play_keys)
}

fn draw_scene(edit frame: Frame, shown: Scene) {
  var ring = Frame.new((ring_view.width, ring_view.height))
  ring_view.draw(edit ring, shown)
  frame.put_frame(0, 1, ring)

  var sums = Frame.new((frame.columns - ring_view.width, sums_view.height))
  sums_view.draw(edit sums, shown)
  frame.put_frame(ring_view.width, 0, sums)

  draw_tray(edit frame, shown.board)
}

// The tray shows each tile if there's room, and otherwise a count under each digit's tile.
fn draw_tray(edit frame: Frame, position: Board) {
  frame.put(1, tray_row, "tray", scene.faint)
  is_counted = 6 + 4 * position.size() > frame.columns
  var column = 6
  for digit in 0..position.base {
    count = position.tiles.count(tile => tile == digit)
    for copy_number in 0..if is_counted { min(count, 1) } else { count } {
      if copy_number < position.left(digit) {
        frame.put(column, tray_row, " {digits.glyph(digit)} ", scene.tile)
      } else {
        frame.put(column, tray_row, " · ", scene.faint)
      }

      column += 4
    }

    if is_counted and position.left(digit) > 0 {
      frame.put(column - 4, tray_row + 1, "×{position.left(digit)}", scene.faint)
    }
  }
}

table tone_style(tone: Tone) -> Style {
  :plain    => Style { bold: true }
  :good     => scene.good
  :doubtful => scene.doubtful
  :bad      => scene.bad
}

fn draw_passage(edit frame: Frame, passage: Passage) {
  frame.put(0, passage_row, "─".repeat(frame.columns), scene.faint)
  frame.put(1, passage_row, " {passage.heading} ", tone_style(passage.tone))

  lines = passage.lines.flat_map(line => tui.wrap([Run { text: line }], frame.columns - 2))
  for at, line in lines.first_items(frame.rows - passage_row - 2) {
    frame.put_row(1, passage_row + 1 + at, line)
  }
}

fn draw_keys(edit frame: Frame, keys: [(Str, Str)]) {
  frame.put(0, frame.rows - 1, " ", Style {})
  for (key, action) in keys {
    frame.append(key, Style { bold: true })
    frame.append(" {action}  ", scene.faint)
  }
}
