// Reads the program's sentences back into numbers, so that tests can check that they're true.
import ./board { Board }
import ./model { Sum }

// Matches a sentence to a form such as "seat _ is _", and returns what stands for each blank.
pub fn blanks(text: Str, form: Str) -> List<Text>? {
  parts = form.split('_').list()
  var rest: Str = try text.strip_prefix(parts[0]), filled = List<Text>()
  if parts.size == 1 {
    return if rest.is_empty() { filled } else { none }
  }

  for part in parts[1..parts.size - 1] {
    (before, after) = rest.cut_text(part)
    filled.push(before)
    rest = try after
  }

  filled.push(try rest.strip_suffix(parts[parts.size - 1]))
  filled
}

pub fn misread(text: Str) -> never { panic("no test knows how to check: {text}") }

pub fn decimal(text: Str) -> Int { text.to_int() else misread(text) }

// Seats are numbered from 1 for the player, and from 0 here.
pub fn seat(text: Str) -> Int { decimal(text) - 1 }

pub fn digit(text: Str) -> Int {
  model.range(0, 16).find_where(value => model.symbol(value) == text) else misread(text)
}

// The row whose multiplier this is.
pub fn row(position: Board, multiplier: Str) -> Int {
  position.rows.find_where(each => each.times.multiplier == digit(multiplier))
    else misread(multiplier)
}

// Splits "1, 2 or 3" or "1, 2 and 3".
pub fn items(text: Str) -> List<Text> {
  text.replace(" or ", ", ").replace(" and ", ", ").split_text(", ").map(item => Text(item))
}

// Reads "1", "1 or 2" or "0 to 3".
pub fn choices(text: Str) -> List<Int> {
  if blanks(text, "_ to _") is some([low, high]) { return model.range(digit(low), digit(high) + 1) }
  items(text).map(item => digit(item))
}

// N as the player should see it, with a dot for each empty seat.
pub fn spelled(position: Board) -> Text {
  position.seats.map(place => if place is some(tile) { model.symbol(tile) } else { "·" }).join("")
}

// Checks that "3 × 7 + 2 = 1B (decimal 23)" or "3 × 7 + a carry of 0 to 2" is this column, with
// these carries, and adds up.
pub fn expect_sum(text: Str, sum: Sum, carries: [Int]) {
  some([multiplier, rest]) = blanks(text, "_ × _") else misread(text)
  top = digit(rest[..1])
  expect digit(multiplier) == sum.multiplier and top == sum.top
  if blanks(rest[1..], " + a carry of _") is some([range]) {
    expect choices(range) == carries and carries.size > 1
    return
  }

  some([plus, amount]) = blanks(rest[1..], "_ = _") else misread(text)
  carry = if plus.is_empty() { 0 } else { digit(plus.trim_prefix(" + ")) }
  total = sum.multiplier * top + carry
  expect carries == [carry]
  if blanks(amount, "_ (decimal _)") is some([written, in_decimal]) {
    expect written.parse_digits(sum.base) == total and decimal(in_decimal) == total
  } else {
    expect amount.parse_digits(sum.base) == total and decimal(amount) == total
  }
}

expect blanks("seat 12 is B", "seat _ is _") == some(["12", "B"].map(part => Text(part)))
expect blanks("seat 12 was B", "seat _ is _") is none
expect choices("9 to B") == [9, 10, 11] and choices("1, 2 or F") == [1, 2, 15]
