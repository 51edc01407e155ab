import ./helpers { partial }

const triple = Times { base: 10, multiplier: 3 }

// A letter for each column: open, yes, clash or X for wrong.
fn marks(top: Str, answer: Str) -> Text {
  columns(triple, partial(top), partial(answer))
    .map(column => match column.mark(triple) {
      :open => "."
      :works => "y"
      :clash => "c"
      :wrong => "X"
    })
    .join("")
}

fn known_carries(top: Str) -> Text {
  carries(triple, partial(top))
    .map(carry => if carry.is_known() { "{carry.low}" } else { "." })
    .join("")
}

expect marks("142857", "428571") == "yyyyyy"
expect marks("......", "......") == "......"

test "carries fill in as soon as the digits settle them" {
  expect known_carries("142857") == "0102120"
  expect known_carries("....57") == "....120"

  // 3 × 4 carries 1 whatever comes in, but 3 × 3 depends on it.
  expect known_carries(".4.3..") == ".1....0"
}

test "a column is left open while some carry could make it work" {
  expect marks(".4....", ".{each(2, 3, 4)}....") == "......"
}

test "a column is wrong when no carry could make it work" {
  expect marks(".4....", ".{each(0, 1, 5, 6, 7, 8, 9)}....") == ".X...."
}

test "a column that's getting the wrong carry isn't called wrong" {
  expect marks(".42...", ".3....") == ".c...."
}

test "nothing carries into the units, or out of the first column" {
  expect marks(".....7", ".....2") == ".....X"
  expect marks("4.....", "......") == "X....."
  expect marks("34....", "......") == "c....."
}

test "one bad digit in the answer marks only its own column" {
  expect marks("142857", "428071") == "yyyXyy"
}

test "the carry that a column needs" {
  needs =
    columns(triple, partial("444.4"), partial("4451.")).map(column => column.needed_carry(triple))

  // The first column is like the second, except that it mustn't carry.
  expect needs == [none, some(2), none, none, none]
}

fn worked(top: Str, answer: Str = "......") -> List<Digit?> {
  columns(triple, partial(top), partial(answer)).map(column => column.worked_digit(triple))
}

test "a digit is worked out once its carry is settled, until the answer has a tile" {
  expect worked("....57") == partial("....71")
  expect worked("14.3..") == partial("4.....")
  expect worked("....57", each(".....1", ".....2")) == partial("....7.")
}

test "a first column that spills has no worked digit" {
  expect worked(each("41....", "34....")) == partial("......")
  expect worked("31....") == partial("9.....")
}
