// A slow and plain account of a board, for checking what's said and drawn. It reads only a board's
// fields, and shares none of the program's arithmetic.
import ./board { Board }
import ./reasoning { Move }

pub fn symbol(digit: Int) -> Text { "0123456789ABCDEF"[digit..digit + 1] }

pub fn range(from: Int, end: Int) -> List<Int> { List.filled_by(end - from, at => from + at) }

// The tiles that aren't on the ring, in order.
pub fn tray(position: Board) -> List<Int> {
  var left = position.tiles.map(tile => Int(tile)).sorted()
  for seat in position.seats {
    if seat is some(tile) {
      left.remove(left.find(tile) else panic("the set has no such tile"))
    }
  }

  left
}

// The tiles and pointers that `more` has, and `fewer` doesn't.
pub fn missing_from(fewer: Board, more: Board) -> List<Move> {
  var moves = List<Move>()
  for seat, place in more.seats {
    if place is some(tile) and fewer.seats[seat] != tile { moves.push(:tile(seat, tile)) }
  }

  for at, row in more.rows {
    if row.start is some(start) and fewer.rows[at].start != start {
      moves.push(:pointer(at, start))
    }
  }

  moves
}

// How many of a position's tiles and pointers another doesn't have.
pub fn distance(position: Board, other: Board) -> Int { missing_from(other, position).size }

// One column of a product. `carries` has each carry that could come in, if the empty seats to its
// right held any digits at all.
pub data Sum {
  base: Int,
  multiplier: Int,
  top: Int?,
  answer: Int?,
  answer_seat: Int?,
  carries: List<Int>,
  is_first: Bool,
  is_last: Bool,
}

pub fn sums(position: Board, row: Int) -> List<Sum> {
  size = position.seats.size
  var found = List<Sum>(), carries: List<Int> = [0]
  for at in reverse 0..size {
    answer_seat: Int? = position.rows[row].start.map(start => (start + at) % size)
    sum = Sum {
      base: position.base,
      multiplier: position.rows[row].times.multiplier,
      top: position.seats[at],
      answer: if answer_seat is some(seat) { position.seats[seat] } else { none },
      answer_seat,
      carries,
      is_first: at == 0,
      is_last: at == size - 1,
    }

    carries = distinct(sum.totals(sum.tops(), carries).map(total => total / sum.base))
    found.push(sum)
  }

  found.reversed()
}

pub fn distinct(take numbers: List<Int>) -> List<Int> {
  numbers.sort()
  numbers.dedup()
  numbers
}

pub fn Sum.tops(self) -> List<Int> {
  if @top is some(digit) { [digit] } else { range(0, @base) }
}

pub fn Sum.totals(self, tops: [Int], carries: [Int]) -> List<Int> {
  tops.flat_map(top => carries.map(carry => @multiplier * top + carry))
}

pub fn Sum.works_with(self, carries: [Int]) -> Bool {
  @totals(@tops(), carries).any(
    total => (@answer is none or @answer == total % @base) and not (@is_first and total >= @base)
  )
}

// Whether the product is too long, whatever goes on the empty seats.
pub fn Sum.spills(self) -> Bool {
  @is_first and @totals(@tops(), @carries).all(total => total >= @base)
}

pub fn Sum.any_carry(self) -> List<Int> {
  range(0, if @is_last { 1 } else { @multiplier })
}

// The mark that README.md promises, or a space.
pub fn Sum.mark(self) -> Text {
  if not @works_with(@any_carry()) { return "✗" }
  if not @works_with(@carries) { return "≠" }
  if @top is not none and @answer is not none and @carries.size == 1 { "✓" } else { " " }
}

pub fn Sum.is_bad(self) -> Bool { @mark() is "✗" | "≠" }

// A column that's open shows the digit that it writes, once that's settled.
pub fn Sum.digit_shown(self) -> Int? {
  if @mark() == " " and @top is some(top) and @carries is [carry] {
    return (@multiplier * top + carry) % @base
  }

  none
}
