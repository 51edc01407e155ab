// Lays out the screen: the ring and the sums side by side, then the tray, some words and the keys.
import extra/term_ui as ui
import extra/tui { Frame, Run, Style }
import ./app { App, Departure }
import ./board { Board }
import ./commentary
import ./digits
import ./finder { Kind }
import ./game { Game }
import ./help
import ./menu
import ./ring_view
import ./scene { Scene }
import ./sums_view
import ./walkthrough { Walkthrough }
import ./words { Passage, Tone }

const min_columns = 80
const min_rows = 24
const tray_row = 14
const scene_rows = 16
const light_beat = 120ms

const lesson_keys = [
  ("←→", "step"),
  ("Tab", "skip"),
  ("↑↓", "scroll"),
  ("Enter", "keep this board"),
  ("Esc", "back to mine"),
]

const menu_keys = [("←→", "length"), ("↑↓", "base"), ("Enter", "find a ring"), ("Esc", "back")]

// This runs again after every key or timer, so it changes the state only inside a handler.
pub fn show(edit state: App) {
  ui.with_size((columns, rows) => {
    has_room = columns >= min_columns and rows >= min_rows
    ui.intercept_keys(event => {
      is_taken = state.handle(event, has_room)
      if state.has_quit { ui.quit() }
      is_taken
    })

    question = state.question(has_room)
    if not has_room {
      if question is some(departure) { return show_question(departure) }
      return ui.text("Please enlarge this window to {min_columns}×{min_rows}, or press q to quit.")
    }

    match state.mode {
      :playing => show_game(state.game)
      :learning(place) => show_lesson(place)
      :choosing(kind) => show_menu(kind)
      :reading_help => {
        ui.canvas((edit frame) => help.draw(edit frame))
        show_keys([("Esc", "back"), ("q", "quit")])
      }
    }

    // The screen is still drawn behind the question, so that its words stay scrolled as they were.
    if question is some(departure) { ui.dialog("question", "", () => show_question(departure)) }
  })
}

table wording(departure: Departure) -> Str {
  :quit        => "Quit and lose this ring?"
  :new_ring(_) => "Start a new ring and lose this one?"
}

fn show_question(departure: Departure) {
  ui.text(wording(departure), style: scene.doubtful)
  ui.text("y means yes. Any other key goes back.")
}

fn show_game(played: Game) {
  show_scene(Scene { board: played.board, seat: played.cursor, row: played.row })

  // The line of keys has no room for one more.
  show_passage(commentary.on_game(played), corner: "/ for long division")
  tiles = "0-{digits.glyph(played.board.base - 1)}"
  show_keys([
    ("←→", "seat"),
    (tiles, "tile"),
    ("↑↓", "product"),
    ("Space", "pointer"),
    ("t", "teach"),
    ("n", "new"),
    ("?", "help"),
    ("q", "quit"),
  ])
}

fn show_lesson(place: Walkthrough) {
  show_scene(place.scene())
  show_passage(place.passage(), corner: "step {place.at + 1} of {place.size()}")
  show_keys(lesson_keys)
}

fn show_menu(kind: Kind) {
  ui.canvas(height: :fixed(scene_rows), (edit frame) => menu.draw(edit frame, kind))

  name = "{kind.length.name} ring in base {kind.base}"
  show_passage(
    if not kind.has_rings() {
      Passage { heading: "There's no {name}", lines: [], tone: :doubtful }
    } else {
      Passage { heading: "A new {name}", lines: [menu.description(kind.length)] }
    }
  )
  show_keys(menu_keys)
}

fn show_scene(shown: Scene) {
  var beat: Size? = none
  if shown.board.is_solved() {
    _ = ui.every("lights", light_beat)  // The timer's only job is to make the view run again.
    beat = ui.elapsed().ms() / light_beat.ms()
  }

  ui.canvas(height: :fixed(scene_rows), (edit frame) => draw_scene(edit frame, shown, beat))
}

fn draw_scene(edit frame: Frame, shown: Scene, beat: Size?) {
  frame.put(1, 0, "The Carousel of Digits", Style { bold: true })

  var ring = Frame.new((ring_view.width, ring_view.height))
  ring_view.draw(edit ring, shown, beat)
  frame.put_frame(0, 1, ring)

  var sums = Frame.new((frame.columns - ring_view.width, sums_view.height))
  sums_view.draw(edit sums, shown)
  frame.put_frame(ring_view.width, 0, sums)

  draw_tray(edit frame, shown.board)
}

// The tray shows each tile if there's room, and otherwise a count under each digit's tile.
fn draw_tray(edit frame: Frame, position: Board) {
  frame.put(1, tray_row, "tray", scene.faint)
  is_counted = 6 + 4 * position.size() > frame.columns
  var column = 6
  for digit in 0..position.base {
    count = position.tiles.count(tile => tile == digit)
    for copy_number in 0..if is_counted { min(count, 1) } else { count } {
      if copy_number < position.left(digit) {
        frame.put(column, tray_row, " {digits.glyph(digit)} ", scene.tile)
      } else {
        frame.put(column, tray_row, " · ", scene.faint)
      }

      column += 4
    }

    if is_counted and position.left(digit) > 0 {
      frame.put(column - 4, tray_row + 1, "×{position.left(digit)}", scene.faint)
    }
  }
}

table tone_style(tone: Tone) -> Style {
  :plain    => Style { bold: true }
  :good     => scene.good
  :doubtful => scene.doubtful
  :bad      => scene.bad
}

fn show_passage(passage: Passage, corner: Str = "") {
  ui.canvas(height: :fixed(1), (edit frame) => {
    frame.put(0, 0, "─".repeat(frame.columns), scene.faint)
    frame.put(1, 0, " {passage.heading} ", tone_style(passage.tone))
    if not corner.is_empty() {
      frame.put(frame.columns - corner.size - 3, 0, " {corner} ", Style {})
    }
  })

  // Under a new name, the words are shown from the top again.
  ui.scroll("{passage.heading} {corner}", () => ui.column(padding: (1, 0), () => {
    for line in passage.lines { ui.text(line) }
  }))
}

fn show_keys(keys: [(Str, Str)]) {
  var runs: List<Run> = [Run { text: " " }]
  for (key, action) in keys {
    runs.push(Run { text: key, style: Style { bold: true } })
    runs.push(Run { text: " {action}  ", style: scene.faint })
  }

  ui.styled_text(runs, wraps: false)
}
