// The menu of new rings.
import ../finder { Kind }
import ../helpers
import ./codes { down, enter, escape, left, right, up }
import ./sittings { Sitting, expect_says, on_sevenths }

test "the menu finds a ring in another base, and remembers the choice" {
  expect on_sevenths().press("n").contains("[6 seats]")
  expect on_sevenths().press("n{down}{down}{right}{enter}").contains("seats, in base 12")
  expect on_sevenths()
    .press("n{down}{down}{right}{enter}n")
    .contains("A new medium ring in base 12")
}

test "every kind that the menu offers is dealt" {
  set_time_limit(120s)
  Kind { base, length } = helpers.each_kind()
  var sitting = on_sevenths()
  chosen = sitting.press("n{up.repeat(4)}{down.repeat(base - 6)}{right.repeat(Int(length))}")
  is_offered = chosen.contains("A new {length.name} ring in base {base}")
  expect sitting.press(enter).contains("seats, in base {base}") == is_offered
}

test "the arrows stop at the menu's edges, and a choice that isn't dealt is forgotten" {
  var sitting = Sitting.new()
  expect sitting.press("n{left}").contains("A new short ring in base 10")
  expect sitting.press(down.repeat(9) + right.repeat(5)).contains("A new epic ring in base 16")
  _ = sitting.press(escape)
  expect sitting.press("n").contains("A new short ring in base 10")
  expect_says(sitting.press("{down}{down}{right}{enter}"), [
    "11 seats, in base 12",
    "tray  2   3   5   5   7   7   8   9   A   A   B",
  ])
}

test "leaving the menu, or choosing a kind that doesn't exist, keeps the puzzle" {
  expect on_sevenths().press("14n{down}{escape}") == on_sevenths().press("14")
  expect on_sevenths().press("14n{up.repeat(9)}{enter}").contains("There's no short ring in base 6")
  expect on_sevenths().press("14n{up.repeat(9)}{enter}{escape}") == on_sevenths().press("14")
}

test "the menu offers only the sizes that are dealt" {
  shown = on_sevenths().press("n{down.repeat(3)}{right}{right}")
  expect shown.contains("[20–21 seats]") and shown.contains("A new long ring in base 13")
  expect shown.contains("base 10    6 seats         15–18 seats     22–28 seats     42–58 seats")
}
