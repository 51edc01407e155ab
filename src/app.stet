// The state of the whole program, and what each key does to it.
import extra/tui { Key }
import ./board { Board }
import ./digits { Digit }
import ./finder { Finder }
import ./game { Game }
import ./menu { Menu }
import ./walkthrough { Walkthrough }

pub type Mode = playing | learning(Walkthrough) | choosing(Menu, has_failed: Bool) | reading_help

// `kind` is what was last asked for, which is where the menu opens.
pub type App {
  pub readonly game: Game,
  pub readonly mode: Mode = :playing,
  dealer: Finder,
  kind: Menu,
}
  // Whatever keys have been pressed, the puzzle on the screen can be solved.
  claim board.is_solvable(@game.board)
  claim if @mode is :learning(place) { place.is_about(@game.board) }

pub fn App.new(take puzzle: Board, take dealer: Finder, kind: Menu) -> App {
  proved require board.is_solvable(puzzle)

  App { game: Game.new(puzzle), dealer, kind }
}

// Returns false if the key means nothing here.
pub fn App.press(edit self, key: Key) -> Bool {
  @game.refusal = none
  match copy @mode {
    :playing => @press_in_play(key)
    :learning(place) => @press_in_lesson(key, place)
    :choosing(kind, _) => @press_in_menu(key, kind)
    :reading_help => {
      @mode = :playing
      true
    }
  }
}

fn App.press_in_play(edit self, key: Key) -> Bool {
  proved require @mode is :playing
  claim board.is_same_puzzle(old @game.board, @game.board)
  claim never panics except ["deep recursion"]

  match key {
    :char(letter) if letter.to_digit(16) is some(digit) => @game.place(Digit(digit))
    :right => @game.move_cursor(:clockwise)
    :left => @game.move_cursor(:anticlockwise)
    :home => @game.jump_to_end(is_last: false)
    :end => @game.jump_to_end(is_last: true)
    :down | :tab => @game.choose_row(1)
    :up => @game.choose_row(-1)
    :char(' ') => @game.toggle_pointer()
    :backspace | :delete | :char('x') => @game.lift()
    :char('>' | '.') => @game.turn(:clockwise)
    :char('<' | ',') => @game.turn(:anticlockwise)
    :char('u') => @game.undo()
    :char('r') => @game.clear()
    :char('?' | 'h') => @mode = :reading_help
    :char('n') => @mode = :choosing(@kind, has_failed: false)
    :char('t') => @mode = :learning(Walkthrough.new(@game.board))
    else => return false
  }

  true
}

// A lesson leaves the player's own board alone, unless they keep what it shows.
fn App.press_in_lesson(edit self, key: Key, take place: Walkthrough) -> Bool {
  proved require place.is_about(@game.board)
  claim board.is_same_puzzle(old @game.board, @game.board)
  claim if key is not :enter { @game.board == old @game.board }

  match key {
    :right | :char(' ' | 't') => place.go_to(place.at + 1)
    :left | :backspace => place.go_to(place.at - 1)
    :home => place.go_to(0)
    :end => place.go_to(place.size() - 1)
    :tab => place.skip()
    :enter => @game.adopt(place.step().after)
    :escape => {}
    else => return false
  }

  @mode = if key is :enter | :escape { :playing } else { :learning(place) }
  true
}

fn App.press_in_menu(edit self, key: Key, take kind: Menu) -> Bool {
  match key {
    :up | :down | :left | :right => {
      kind.move(key)
      @mode = :choosing(kind, has_failed: false)
    }
    :enter | :char(' ') => match @dealer.find(kind.base, kind.length) {
      some(puzzle) => (@game, @kind, @mode) = (Game.new(puzzle), kind, :playing)
      none => @mode = :choosing(kind, has_failed: true)
    }
    :escape => @mode = :playing
    else => return false
  }

  true
}
