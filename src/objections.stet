// Reasons why a position can't become a valid ring, each of which a person can check at a glance.
//
// These go further than the marks on the columns, since they also ask what the tray can supply.
import ./board { Board }
import ./columns
import ./digits { DigitSet }

pub type Objection =
  | shared_seat(row: Size)            // Its pointer is on N's seat, or another pointer's.
  | spills(row: Size)                 // The product has more digits than the ring.
  | no_tile(row: Size, column: Size)  // The column writes a digit that isn't in the set.
  | misfit(row: Size, column: Size)   // The column writes a digit that its seat can't hold.
  | unreadable(row: Size)             // The product can't be read from any seat.

// The digits that each seat could hold: its own tile, or else any in the tray.
pub fn seat_digits(position: Board) -> List<DigitSet> {
  var tray = DigitSet.empty()
  for digit in 0..position.base {
    if position.left(digit) > 0 { tray.add(digit) }
  }

  position.seats.map(seat => if seat is some(digit) { DigitSet.of([digit]) } else { tray })
}

// The digits that each column of a row could write, going only by N. The first column has none if
// the product is sure to spill.
pub fn written_digits(position: Board, row: Size) -> List<DigitSet> {
  times = position.rows[row].times
  tops = seat_digits(position)
  passed = columns.carries(times, position.seats)
  List.filled_by(position.size(), at => {
    var written = DigitSet.empty()
    for top in 0..times.base {
      if not tops[at].has(top) { continue }
      for carry in passed[at + 1].low..=passed[at + 1].high {
        if at > 0 or times.carried(top, carry) == 0 { written.add(times.written(top, carry)) }
      }
    }

    written
  })
}

// Returns the simplest objection to a position, if there's any.
pub fn objection_to(position: Board) -> Objection? {
  var written = List<List<DigitSet>>()
  for row in 0..position.rows.size {
    if shares_a_seat(position, row) { return :shared_seat(row) }
    written.push(written_digits(position, row))
    if written[row][0].is_empty() { return :spills(row) }
  }

  tiles = DigitSet.of(position.tiles)
  for row, product in written {
    if product.find_last_where(set => not set.meets(tiles)) is some(column) {
      return :no_tile(row, column)
    }
  }

  seats = seat_digits(position)
  for row, product in written {
    start = position.rows[row].start else continue
    if last_misfit(product, seats, start) is some(column) { return :misfit(row, column) }
  }

  for row, product in written {
    if position.rows[row].start is none and not is_readable(product, seats) {
      return :unreadable(row)
    }
  }

  none
}

// Different multiples of a number differ, so they can't be read from the same seat.
fn shares_a_seat(position: Board, row: Size) -> Bool {
  mine = position.rows[row]
  start = mine.start else return false
  start == 0 or position.rows.any(other => other.start == start and other.times != mine.times)
}

// The rightmost column that can't be read off the ring, with the pointer on `start`.
fn last_misfit(product: [DigitSet], seats: [DigitSet], start: Size) -> Size? {
  for column, written in reverse product {
    if not written.meets(seats[(start + column) % seats.size]) { return column }
  }

  none
}

fn is_readable(product: [DigitSet], seats: [DigitSet]) -> Bool {
  for start in 1..seats.size {
    if last_misfit(product, seats, start) is none { return true }
  }

  false
}
