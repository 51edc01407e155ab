// These tests run the real main on a fake terminal. Time is simulated, so waiting takes no time.
import sockets { FakeSignals }
import system { FakeEnv, FakeLog, FakeStdin, FakeStdout }
import unix { FakeTerminal }
import ./helpers
import ./keyboard/codes { ctrl_c, enter }
import ./reading

with Env = FakeEnv.new(),
  Log = FakeLog.new(),
  Signals = FakeSignals.new(),
  Stdin = FakeStdin { input: [], stays_open: true },
  Stdout, Console = FakeStdout.new(),
  Terminal = FakeTerminal.new()

test "q and y quit, and the terminal is put back" {
  // If the q were lost, the program would rightly keep running.
  run_as_written()
  Env.arguments = ["--seed", "1"]
  Stdin.after(1s, "0")
  Stdin.after(2s, "q")
  Stdin.after(3s, "y")
  expect main() == 0 and Terminal.mode is :normal
  expect Stdout.out.contains("Carousel") and Stdout.out.contains("Quit and lose this ring?")
}

test "Ctrl-C isn't a success" {
  run_as_written()
  Stdin.after(1s, ctrl_c)
  expect main() == 130
}

test "Ctrl-C quits at once with a half-finished ring, and at either question" {
  run_as_written()
  Env.arguments = ["--seed", "1"]
  Stdin.after(1s, each("0", "0q", "0n{enter}"))
  Stdin.after(2s, ctrl_c)
  expect main() == 130
}

test "the terminal is put back after SIGTERM" {
  run_as_written()  // If the signal were lost, the program would rightly keep running.
  Signals.after(1s, :term)
  _ = main()
  expect Terminal.mode is :normal and Signals.exit_signal == :term
}

test "it says so if there's no terminal" {
  Terminal.attached = false
  expect main() == 1 and Log.lines.any(line => line.contains("can't use the terminal"))
}

test "a kind of ring that doesn't exist is refused" {
  Env.arguments = ["--base", "6", "--length", "epic"]
  expect main() == 2 and Log.lines.any(line => line.contains("no epic ring in base 6"))
}

// Runs the program with these options, and presses the keys a second apart. The last has to quit.
// Returns all that was drawn.
fn drawn_by(options: Str, keys: [Str]) -> Text {
  Env.arguments = options.words().map(word => Text(word))
  Stdout.out.clear()
  for at, key in keys { Stdin.after(1s * (at + 1), key) }
  expect main() == 0
  Stdout.out.utf8_lossy()
}

test "--base 6 alone starts on a medium ring" {
  run_as_written()
  shown = drawn_by("--seed 1 --base 6", ["n", "q"])
  expect shown.contains("An empty ring of 9 seats, in base 6") and shown.contains("N×4 and N×5")
  expect shown.contains("A new medium ring in base 6")
}

test "a length that the base lacks is refused, with those that it has" {
  (base, length, message) = each(
    ("6", "short", "carousel: found no short ring in base 6. Try --length medium"),
    ("7", "epic", "carousel: found no epic ring in base 7. Try --length short, medium or long"),
  )
  Env.arguments = ["--base", base, "--length", length]
  expect main() == 2 and Log.lines == [message]
}

// The lengths that the menu offers in this base, shortest first.
fn offered_in(base: PlayableBase) -> List<Text> {
  Length.all
    .filter(length => Kind { base, length }.has_rings())
    .sorted_by(length => length.min_seats)
    .map(length => Text(length.name))
}

test "every base starts alone, and deals just as if its shortest length were named" {
  run_as_written()
  set_time_limit(120s)
  base = each(6..=16)
  options = "--seed 1 --base {base}"
  keys = ["n", enter, "q"]
  expect drawn_by(options, keys) == drawn_by("{options} --length {offered_in(base)[0]}", keys)
}

test "every length that a base lacks is refused, with just those that the menu offers" {
  Kind { base, length } = helpers.each_kind()
  if offered_in(base).has(length.name) { return }
  Env.arguments = ["--base", "{base}", "--length", length.name]
  expect main() == 2 and Log.lines.size == 1

  opening = "carousel: found no {length.name} ring in base {base}. Try --length "
  expect Log.lines[0].strip_prefix(opening) is some(listed)
    and reading.items(listed) == offered_in(base)
}

test "--help says which length is the default" {
  var help = List<LogLine>()
  _ = cli.parse<Options>("carousel", ["--help"]) catch e { help = e.help }
  expect help.any(line => "{line}".contains("the shortest that the base has"))
}

test "a base that isn't offered is refused" {
  Env.arguments = ["--base", each("5", "17")]
  expect main() == 2 and Log.lines == ["carousel: --base must be 6 to 16 (see --help)"]
}

test "a length that doesn't exist is refused" {
  Env.arguments = ["--length", "huge"]
  expect main() == 2
  expect Log.lines == ["carousel: --length has to be one of short, medium, long, epic (see --help)"]
}
