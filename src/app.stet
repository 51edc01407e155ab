// The state of the whole program, and what each key does to it.
import extra/tui { Key }
import ./board { Board }
import ./digits { Digit }
import ./game { Game }

pub type App { pub readonly game: Game }

pub fn App.new(take puzzle: Board) -> App { App { game: Game.new(puzzle) } }

pub fn App.press(edit self, key: Key) {
  @game.refusal = none
  if key is :char(letter) and letter.to_digit(16) is some(digit) {
    return @game.place(Digit(digit))
  }

  match key {
    :right => @game.move_cursor(:clockwise)
    :left => @game.move_cursor(:anticlockwise)
    :home => @game.jump_to_end(is_last: false)
    :end => @game.jump_to_end(is_last: true)
    :down | :tab => @game.choose_row(1)
    :up => @game.choose_row(-1)
    :char(' ') => @game.toggle_pointer()
    :backspace | :delete | :char('x') => @game.lift()
    :char('>' | '.') => @game.turn(:clockwise)
    :char('<' | ',') => @game.turn(:anticlockwise)
    :char('u') => @game.undo()
    :char('r') => @game.clear()
    else => {}
  }
}
