// What several modules' tests share.
import ./arithmetic { Times }
import ./board { Board, Row }
import ./digits { Base, Digit }

// Reads digits such as "076923".
pub fn number(text: Str) -> List<Digit> {
  text.bytes.map(byte => Digit(byte.to_digit(16) else panic("not a digit")))
}

// Reads digits with gaps, such as "0.69..".
pub fn partial(text: Str) -> List<Digit?> {
  text.bytes.map(byte => byte.to_digit(16).map(digit => Digit(digit)))
}

pub fn puzzle(base: Base, tiles: Str, multipliers: [Digit]) -> Board {
  Board.new(
    base,
    number(tiles),
    multipliers.map(multiplier => Row { times: Times { base, multiplier } }),
  )
}

// Lays out tiles with gaps, and the first few pointers.
pub fn laid(take position: Board, seats: Str, starts: [Size] = []) -> Board {
  for seat, place in partial(seats) {
    if place is some(digit) and not position.place(seat, digit) { panic("no such tile") }
  }

  for row, start in starts { _ = position.point(row, start) }
  position
}
