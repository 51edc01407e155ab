// Runs the program with no terminal, for every test that presses its keys or reads its screen.
import extra/term_ui as ui
import extra/tui { Frame, Key, Mods }
import ../app { App }
import ../board { Board }
import ../finder { Finder, Kind, Length, PlayableBase }
import ../helpers
import ../reading
import ../screen
import ../view
import ../walkthrough { Walkthrough }
import ./codes { alt_y, ctrl_y, end, enter, home, key_for, page_down, pasted, right, shift_tab }

// One run of the program.
pub type Sitting { pub readonly state: App, session: ui.Session }

// Starts as the program does with these options, at 80×24. By default that deals the tiles
// 0 2 3 6 7 9, with ×3 and ×4.
pub fn Sitting.new(length: Length = :short, base: PlayableBase = 10, seed: Int = 1) -> Sitting {
  var dealer = Finder.new(seed)
  kind = Kind { base, length }
  first = dealer.find(kind) else panic("there's no such kind of ring")
  state = App.new(first, dealer, kind)
  Sitting { state, session: ui.Session.new((80, 24)) }
}

// Starts on a position that needn't be one that's dealt.
pub fn Sitting.on(position: Board, size: (Int, Int) = (80, 24)) -> Sitting {
  state = App.new(position, Finder.new(1), Kind { base: 10, length: :short })
  Sitting { state, session: ui.Session.new(size) }
}

pub fn on_sevenths() -> Sitting { Sitting.on(helpers.sevenths()) }

pub fn Sitting.frame(edit self) -> Frame {
  @session.render((edit provider) => with ui.View = edit provider { view.show(edit @state) })
}

// The text on the screen. Each method that acts returns this too.
pub fn Sitting.look(edit self) -> Text { @frame().text() }

pub fn Sitting.press(edit self, keys: Str) -> Text {
  @session.send_keys(keys)
  @look()
}

pub fn Sitting.press_with(edit self, key: Key, mods: Mods) -> Text {
  @session.send_event(:key(key, mods))
  @look()
}

pub fn Sitting.resize(edit self, size: (Int, Int)) -> Text {
  @session.resize(size)
  @look()
}

pub fn Sitting.wait(edit self, time: Duration) -> Text {
  @session.advance(time)
  @look()
}

// Anything that a player can do but Ctrl-C. The keys that can lose a ring come up most often.
pub type Act =
  | quit
  | yes
  | menu
  | enter
  | clear
  | undo
  | other_key(u8)
  | odd_input(u8)
  | resize(Bool)

pub fn Sitting.act(edit self, act: Act) -> Text {
  odd: List<Text> = [" ", "Q", page_down, alt_y, ctrl_y, shift_tab, pasted("y"), pasted("qy")]
  match act {
    :quit => @press("q")
    :yes => @press("y")
    :menu => @press("n")
    :enter => @press(enter)
    :clear => @press("r")
    :undo => @press("u")
    :other_key(choice) => @press(key_for(choice))
    :odd_input(choice) => @press(odd[choice % odd.size])
    :resize(is_large) => @resize(if is_large { (80, 24) } else { (60, 20) })
  }
}

pub fn Sitting.has_quit(self) -> Bool { @session.has_quit() }

// The screen shows the player's board, or the lesson's if one is open.
pub fn Sitting.expect_drawn_truly(edit self) {
  frame = @frame()
  match @state.mode {
    :playing => screen.expect_shows(frame, @state.game.board, @state.game.cursor, @state.game.row)
    :learning(place) =>
      screen.expect_shows(frame, place.position(), place.scene().seat, place.scene().row)
    :choosing(_) | :reading_help => {}
  }
}

// N after these keys, with a dot for each empty seat. The screen has to show the same.
pub fn Sitting.ring_after(edit self, keys: Str) -> Text {
  _ = @press(keys)
  @expect_drawn_truly()
  reading.spelled(@state.game.board)
}

pub fn Sitting.place_in_lesson(self) -> Walkthrough {
  :learning(place) = @state.mode else panic("no lesson is open")
  place
}

// Goes to a step of the lesson, and returns its words, as far as they're shown without scrolling.
pub fn Sitting.step(edit self, number: Size) -> Text {
  words_on(@press("{home}{right.repeat(number - 1)}"))
}

// Goes to the end of the lesson, and returns its ring and the seats of its pointers.
pub fn Sitting.ending(edit self) -> (Text, List<Int>) {
  expect @press(end).contains("Every column works")
  last = @place_in_lesson().position()
  (reading.spelled(last), last.rows.map(row => (row.start else panic("it's placed")) + 1))
}

// The heading and the words under it, with no line breaks.
pub fn words_on(shown: Str) -> Text { shown.lines()[16..23].join(" ").words().list().join(" ") }

pub fn expect_says(text: Str, phrases: [Str]) {
  for phrase in phrases { expect text.contains(phrase) }
}

pub const quit_question = "Quit and lose this ring?"
pub const ring_question = "Start a new ring and lose this one?"
pub const paste_message = "Pasting isn't supported. Type the tiles one at a time"
pub const no_digits_message = "N×3 has no digits to write"
