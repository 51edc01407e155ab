// Reasons why a position can't become a valid ring, each of which a person can check at a glance.
//
// These go further than the marks on the columns, since they also ask what the tray can supply.
import ./arithmetic { Times }
import ./board { Board }
import ./columns { Carry }
import ./digits { DigitSet }

pub type Objection =
  | shared_seat(row: Size)            // Its pointer is on N's seat, or another pointer's.
  | spills(row: Size)                 // The product has more digits than the ring.
  | no_tile(row: Size, column: Size)  // The column writes a digit that isn't in the set.
  | misfit(row: Size, column: Size)   // The column writes a digit that its seat can't hold.
  | unreadable(row: Size)             // The product can't be read from any seat.

// The digits that each seat could hold: its own tile, or else any in the tray.
pub fn seat_digits(position: Board) -> List<DigitSet> {
  var left = [0; 16], tray = DigitSet.empty()
  for tile in position.tiles { left[tile] += 1 }
  for seat in position.seats {
    if seat is some(tile) { left[tile] -= 1 }
  }

  for digit in 0..position.base {
    if left[digit] > 0 { tray.add(digit) }
  }

  position.seats.map(seat => if seat is some(digit) { DigitSet.of([digit]) } else { tray })
}

// The digits that each column of a row could write, going only by N. The first column has none if
// the product is sure to spill.
pub fn written_digits(position: Board, row: Size) -> List<DigitSet> {
  written_from(position, row, seat_digits(position))
}

fn written_from(position: Board, row: Size, tops: [DigitSet]) -> List<DigitSet> {
  times = position.rows[row].times
  passed = columns.carries(times, position.seats)
  var written = List<DigitSet>()
  for at in 0..position.size() {
    // A long ring is mostly runs of empty seats, whose columns are all alike.
    if at > 1 and tops[at] == tops[at - 1] and passed[at + 1] == passed[at] {
      written.push(written[at - 1])
    } else {
      written.push(column_digits(times, tops[at], passed[at + 1], is_first: at == 0))
    }
  }

  written
}

fn column_digits(times: Times, tops: DigitSet, given: Carry, is_first: Bool) -> DigitSet {
  var written = DigitSet.empty()
  for top in 0..times.base {
    if not tops.has(top) { continue }
    for carry in given.low..=given.high {
      if not is_first or times.carried(top, carry) == 0 { written.add(times.written(top, carry)) }
    }
  }

  written
}

// Returns the simplest objection to a position, if there's any.
pub fn objection_to(position: Board) -> Objection? {
  seats = seat_digits(position)
  var written = List<List<DigitSet>>()
  for row in 0..position.rows.size {
    if shares_a_seat(position, row) { return :shared_seat(row) }
    written.push(written_from(position, row, seats))
  }

  // The last row has the largest multiplier, so blaming it gives one reason for many tiles.
  if written.find_last_where(product => product[0].is_empty()) is some(row) { return :spills(row) }

  tiles = DigitSet.of(position.tiles)
  for row, product in written {
    if product.find_last_where(set => not set.meets(tiles)) is some(column) {
      return :no_tile(row, column)
    }
  }

  for row, product in written {
    start = position.rows[row].start else continue
    if last_misfit(product, seats, start) is some(column) { return :misfit(row, column) }
  }

  for row, product in written {
    if position.rows[row].start is none and not is_readable(product, seats) {
      return :unreadable(row)
    }
  }

  none
}

// Different multiples of a number differ, so they can't be read from the same seat.
fn shares_a_seat(position: Board, row: Size) -> Bool {
  mine = position.rows[row]
  start = mine.start else return false
  start == 0 or position.rows.any(other => other.start == start and other.times != mine.times)
}

// The rightmost column that can't be read off the ring, with the pointer on `start`.
pub fn last_misfit(product: [DigitSet], seats: [DigitSet], start: Size) -> Size? {
  for column, written in reverse product {
    if not written.meets(seats[(start + column) % seats.size]) { return column }
  }

  none
}

fn is_readable(product: [DigitSet], seats: [DigitSet]) -> Bool {
  for start in 1..seats.size {
    if last_misfit(product, seats, start) is none { return true }
  }

  false
}
