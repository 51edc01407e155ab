// carousel [--base N] [--length LENGTH] [--seed N]
//
// Finds a first puzzle, and shows it on the terminal until the player quits.
import cli
import io
import screen_io { ScreenIo }
import system
import terminal
import extra/term_ui as ui
import ./app { App }
import ./finder { Finder, Kind, Length, PlayableBase }
import ./view
import ./words

// A tile puzzle in which a ring of digits is a multiple of itself, read from another seat.
data Options {
  base: PlayableBase = 10,  // the first puzzle's number base
  length: Length?,          // how long its ring is, by default the shortest that the base has
  seed: Int?,               // deal the same puzzles each time
}

Options is cli.Cli { base as "--base N", length as "--length", seed as "--seed N" }

// How long the program has to finish after a signal such as SIGTERM.
const time_to_stop = 5s

// Takes over the terminal, runs the view until it ends, and then puts the terminal back.
fn run_on_screen(edit app: App) -> ui.Ending {
  (ending, received) = terminal.full_screen(time_to_stop, screen => with ScreenIo = screen.io() {
    ui.run(edit app, (edit draft, edit provider) => with ui.View = edit provider {
      view.show(edit draft)
    })
  })

  // If a signal stopped the program, it exits by that signal once main has returned.
  if received is some(signal) { Signals.exit_with_signal(signal) }
  ending
}

fn main() -> u8 {
  options = cli.read<Options>("carousel") catch e { return cli.report(e) }
  var dealer = Finder.new(options.seed else Random.below(Int.max_value()))
  offered = finder.lengths_in(options.base)
  length = options.length else offered[0]
  kind = Kind { base: options.base, length }
  puzzle = dealer.find(kind) else {
    names = system.unquoted_line(words.listed(offered.map(other => Text(other.name)), "or"))
    return io.report(
      2,
      "carousel: found no {length.name} ring in base {options.base}. Try --length {names}",
    )
  }

  var app = App.new(puzzle, dealer, kind)
  ending = run_on_screen(edit app) catch e {
    return io.report(1, "carousel: can't use the terminal: {e}")
  }

  match ending {
    :quit => 0
    :interrupted => 130  // as a shell reports Ctrl-C
  }
}
