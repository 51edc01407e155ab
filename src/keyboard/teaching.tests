// t's lesson: its keys, its guesses and the turn that it names.
import ../chain
import ../helpers { puzzle }
import ../teacher
import ../words
import ./codes { end, enter, escape, left, right, tab }
import ./sittings { Sitting, expect_says, on_sevenths }

test "the teacher shows one step at a time, on the board" {
  first = on_sevenths().press("1t")
  expect first.contains("Seat 2 is 4") and first.contains("[4]") and first.contains("step 1 of 8")
  expect on_sevenths().press("1t  {left}").contains("step 2 of 8")
  expect on_sevenths().press("1t{left}").contains("step 1 of 8")
  expect on_sevenths().press("1t{end} ").contains("step 8 of 8")
}

test "a lesson changes the player's board only if it's kept, and that can be undone" {
  expect on_sevenths().press("1t{end}{escape}") == on_sevenths().press("1")
  expect on_sevenths().press("1t{end}{enter}").contains("Solved!")
  expect on_sevenths().press("1t{end}{enter}u") == on_sevenths().press("1")
}

test "Tab skips the proof of a dead end" {
  expect on_sevenths().press("{right}{right}4t{tab}").contains("Lift the 4 on seat 3.")
}

test "a step that rests on a guess says so" {
  expect on_sevenths().press("t ").contains("(This supposes that seat 1 is 1.)")
}

test "a step that rests on several guesses names them all" {
  position = puzzle(6, "0313452421", [2])
  steps = chain.teach(position).steps
  at = steps.find_where(
    step => step.supposed.size > 1 and step.point is not :suppose(_) | :retry(_, _, _)
  ) else panic("no step rests on several guesses")
  guesses = steps[at].supposed.map(guess => teacher.as_clause(position, guess))
  expect Sitting.on(position, (200, 40))
    .press("t{right.repeat(at)}")
    .contains("(This supposes that {words.listed(guesses, "and")}.)")
}

const turn_advice = "A turn would keep every piece: go back and press"

// The first line of the words under the heading.
fn first_line_on(shown: Str) -> Text { shown.lines()[17].trim() }

test "the teacher names the turn that would solve the longest ring" {
  var sitting = Sitting.new(:epic, base: 15)
  shown = sitting.press("t{end}{enter}<t")
  expect first_line_on(shown) == "{turn_advice} > once."
  expect_says(shown, ["step 1 of 137", "N×B would need more than 148 digits"])
  _ = sitting.press(escape)
  expect sitting.press(">").contains("Solved!")
}

test "the teacher names the fewest presses, and > on a tie" {
  (keys, presses) = each(
    ("769230", "> once"),
    ("76", "> once"),
    ("692307", "> 2 times"),
    ("923076{left}{left} ", "< once"),
  )
  var sitting = Sitting.new()
  expect first_line_on(sitting.press("{keys}t")) == "{turn_advice} {presses}."
}

test "no step names a turn if none is needed or none would help, nor does any step of /" {
  var sitting = Sitting.new()
  var shown = sitting.press(each("07t", "079623t", "769230 t", "769230/"))
  loop {
    expect not shown.contains("A turn")
    if shown.contains("Every column works") { return }
    shown = sitting.press(right)
  }
}
