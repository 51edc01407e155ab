// The state of the whole program, and what each key does to it.
import extra/tui { Event, Key }
import ./board { Board }
import ./digits { Digit }
import ./finder { Finder, Kind }
import ./game { Game, Message }
import ./menu
import ./walkthrough { Walkthrough }

pub type Mode = playing | learning(Walkthrough) | choosing(Kind) | reading_help

// The ways to leave a ring. Each asks first if the player has work to lose.
pub type Departure = quit | new_ring(Kind)

// `kind` is what was last asked for, which is where the menu opens. `questions` has those that wait
// for an answer, latest last. There can be two, as q still asks while a small window hides the
// question about a new ring.
pub type App {
  pub readonly game: Game,
  pub readonly mode: Mode = :playing,
  pub readonly has_quit: Bool = false,
  dealer: Finder,
  kind: Kind,
  questions: List<Departure> = [],
}
  // Whatever keys have been pressed, the puzzle on the screen can be solved.
  claim board.is_solvable(@game.board)
  claim if @mode is :learning(place) { place.is_about(@game.board) }

pub fn App.new(take puzzle: Board, take dealer: Finder, kind: Kind) -> App {
  proved require board.is_solvable(puzzle)

  App { game: Game.new(puzzle), dealer, kind }
}

// The question that's on the screen. A window that's too small only shows the one about quitting.
pub fn App.question(self, has_room: Bool) -> Departure? {
  latest = try @questions.last()
  if has_room or latest is :quit { latest } else { none }
}

// No puzzle has been dealt, or even looked for, between the two.
spec fn has_same_ring(before: App, after: App) -> Bool {
  board.is_same_puzzle(before.game.board, after.game.board)
    and identical(before.dealer, after.dealer)
}

// The two are the same, but for this one question.
spec fn is_asking(asking: App, departure: Departure, over: App) -> Bool {
  asking.questions == over.questions + [departure]
    and identical(asking, App { ..over, questions: asking.questions })
}

// This event can bring up this message.
spec fn can_cause(event: Event, message: Message) -> Bool {
  :key(:char(letter), :plain) = event else return event is :paste(_) and message is :pasted
  match message {
    :not_in_base(digit) | :no_such_tile(digit) | :all_placed(digit) =>
      letter.to_digit(16) == digit or letter is 'w' | 'W'
    :bolted => letter == ' '
    :no_pointer | :no_digits => letter is 'w' | 'W'
    :no_undo => letter is 'u' | 'U'
    :pasted => false
  }
}

// Everything that's typed or pasted comes through here. Returns false to leave the event to
// term_ui.
pub fn App.handle(edit self, event: Event, has_room: Bool) -> Bool {
  spec asked = (old self).question(has_room)
  spec is_yes = event is :key(:char('y' | 'Y'), :plain)

  // With work to lose, a ring is only left by a y to the question on the screen.
  claim if game.has_work_to_lose(old @game) {
    @has_quit == (old @has_quit or (is_yes and asked is some(:quit)))
      and (has_same_ring(old self, self) or (is_yes and asked is some(:new_ring(_))))
  }

  // Any other key takes that question away, and changes nothing else.
  claim if asked is some(departure) and event is :key(_, _) and not is_yes {
    is_asking(old self, departure, over: self)
  }

  // q asks on any screen, in a window of any size.
  claim if asked is none and event is :key(:char('q' | 'Q'), :plain) {
    if game.has_work_to_lose(old @game) { @question(has_room) is some(:quit) } else { @has_quit }
  }

  // After a key, the only message is one about that key.
  claim if has_room and asked is none and event is :key(_, _) and @game.message is some(message) {
    can_cause(event, message)
  }

  // A paste places nothing, and neither answers nor dismisses a question.
  claim if event is :paste(_) {
    @game.board == old @game.board and @questions == old @questions
  }

  match event {
    :paste(_) => @refuse_paste(has_room)
    :key(_, _) if @question(has_room) is some(departure) => @answer(departure, event)
    :key(_, _) if has_room or acts_in_a_small_window(event) => @press(event)
    else => false
  }
}

// Only the screen of play shows a message, so anywhere else a paste is ignored.
fn App.refuse_paste(edit self, has_room: Bool) -> Bool {
  is_in_play = has_room and @mode is :playing and @questions.is_empty()
  if is_in_play { @game.refuse_paste() }
  is_in_play
}

fn App.answer(edit self, departure: Departure, event: Event) -> Bool {
  _ = @questions.pop()
  if plain_key(event) is some(:char('y')) { @leave(departure) }

  // These still interrupt, suspend and redraw. No other key may go on to scroll the words.
  event is not :key(:char('c' | 'z' | 'l'), :ctrl)
}

fn acts_in_a_small_window(event: Event) -> Bool { plain_key(event) is some(:char('q')) }

// The key as the game knows it: in lower case, and with no modifier held.
fn plain_key(event: Event) -> Key? {
  match event {
    :key(:char(letter), :plain) => :char(letter.lower_ascii())
    :key(key, :plain) => key
    // Some terminals send these two keys this way.
    :key(:char('h'), :ctrl) => :backspace
    :key(:char('j'), :ctrl) => :enter
    else => none
  }
}

// Presses a key on a screen that has no question. Returns false if the key means nothing here.
fn App.press(edit self, event: Event) -> Bool {
  @game.clear_message()  // Even a key with a modifier does this much.
  key = plain_key(event) else return false
  if key is :char('q') {
    @ask_or_leave(:quit)
    return true
  }

  match copy @mode {
    :playing => @press_in_play(key)
    :learning(place) => @press_in_lesson(key, place)
    :choosing(kind) => @press_in_menu(key, kind)
    :reading_help => {
      @mode = :playing
      true
    }
  }
}

fn App.press_in_play(edit self, key: Key) -> Bool {
  proved require @mode is :playing
  claim board.is_same_puzzle(old @game.board, @game.board)
  claim never panics except ["deep recursion"]

  match key {
    :char(letter) if letter.to_digit(16) is some(digit) => @game.place(Digit(digit))
    :right => @game.move_cursor(:clockwise)
    :left => @game.move_cursor(:anticlockwise)
    :home => @game.jump_to_end(is_last: false)
    :end => @game.jump_to_end(is_last: true)
    :down | :tab => @game.choose_row(1)
    :up => @game.choose_row(-1)
    :char(' ') => @game.toggle_pointer()
    :char('w') => @game.write_digits()
    :backspace | :delete | :char('x') => @game.lift()
    :char('>' | '.') => @game.turn(:clockwise)
    :char('<' | ',') => @game.turn(:anticlockwise)
    :char('u') => @game.undo()
    :char('r') => @game.clear()
    :char('?' | 'h') => @mode = :reading_help
    :char('n') => @mode = :choosing(@kind)
    :char('t') => @mode = :learning(Walkthrough.by_reasoning(@game.board))
    :char('/') => @mode = :learning(Walkthrough.by_division(@game.board))
    else => return false
  }

  true
}

// A lesson leaves the player's own board alone, unless they keep what it shows.
fn App.press_in_lesson(edit self, key: Key, take place: Walkthrough) -> Bool {
  proved require place.is_about(@game.board)
  claim board.is_same_puzzle(old @game.board, @game.board)
  claim if key is not :enter { @game.board == old @game.board }

  match key {
    :right | :char(' ' | 't') => place.go_to(place.at + 1)
    :left | :backspace => place.go_to(place.at - 1)
    :home => place.go_to(0)
    :end => place.go_to(place.size() - 1)
    :tab => place.skip()
    :enter => @game.adopt(place.position())
    :escape => {}
    else => return false
  }

  @mode = if key is :enter | :escape { :playing } else { :learning(place) }
  true
}

fn App.press_in_menu(edit self, key: Key, take kind: Kind) -> Bool {
  match key {
    :up | :down | :left | :right => {
      menu.move(edit kind, key)
      @mode = :choosing(kind)
    }
    :enter | :char(' ') => if kind.has_rings() { @ask_or_leave(:new_ring(kind)) }
    :escape => @mode = :playing
    else => return false
  }

  true
}

fn App.ask_or_leave(edit self, departure: Departure) {
  claim if game.has_work_to_lose(old @game) { is_asking(self, departure, over: old self) }

  if @game.has_work_to_lose() { @questions.push(departure) } else { @leave(departure) }
}

fn App.leave(edit self, departure: Departure) {
  match departure {
    :quit => @has_quit = true
    :new_ring(kind) => {
      // The finder tries every choice before it gives up, so no seed can make a listed kind fail.
      puzzle = @dealer.find(kind) else panic("a listed kind has a fair puzzle")
      (@game, @kind, @mode) = (Game.new(puzzle), kind, :playing)
    }
  }
}
