// Reasons why a position can't become a valid ring, each of which a person can check at a glance.
//
// These go further than the marks on the columns, since they also ask what the tray can supply.
part proofs/objections

import ./arithmetic { Times }
import ./board { Board }
import ./columns { Carry }
import ./digits { Digit, DigitSet }

pub type Objection =
  | shared_seat(row: Size)            // Its pointer is on N's seat, or another pointer's.
  | spills(row: Size)                 // The product has more digits than the ring.
  | no_tile(row: Size, column: Size)  // The column writes a digit that isn't in the set.
  | misfit(row: Size, column: Size)   // The column writes a digit that its seat can't hold.
  | unreadable(row: Size)             // The product can't be read from any seat.

// The digits that each seat could hold: its own tile, or else any in the tray.
pub fn seat_digits(position: Board) -> List<DigitSet> {
  claim are_seat_digits(result, position)

  var left = [0; 16], tray = DigitSet.empty()
  for at, tile in position.tiles {
    invariant every digit in 0..16 { left[digit] == position.tiles[..at].count(it => it == digit) }

    left[tile] += 1
  }

  for at, place in position.seats {
    invariant every digit in 0..16 {
      left[digit]
        == position.tiles.count(it => it == digit)
          - position.seats[..at].count(seat => seat == digit)
    }

    if place is some(tile) { left[tile] -= 1 }
  }

  for digit in 0..position.base {
    invariant every other in 0..16 { tray.has(other) == (other < digit and left[other] > 0) }

    if left[digit] > 0 { tray.add(digit) }
  }

  position.seats.map(seat => if seat is some(digit) { DigitSet.of([digit]) } else { tray })
}

// The digits that each column of a row could write, going only by N. The first column has none if
// the product is sure to spill.
pub fn written_digits(position: Board, row: Size) -> List<DigitSet> {
  require row < position.rows.size

  written_from(position, row, seat_digits(position))
}

fn written_from(position: Board, row: Size, tops: [DigitSet]) -> List<DigitSet> {
  proved require row < position.rows.size and tops.size == position.size()
  claim are_written_digits(result, position, row, tops)

  times = position.rows[row].times
  passed = columns.carries(times, position.seats)
  var written = List<DigitSet>()
  for at in 0..position.size() {
    // A long ring is mostly runs of empty seats, whose columns are all alike.
    if at > 1 and tops[at] == tops[at - 1] and passed[at + 1] == passed[at] {
      written.push(written[at - 1])
    } else {
      written.push(column_digits(times, tops[at], passed[at + 1], is_first: at == 0))
    }
  }

  written
}

fn column_digits(times: Times, tops: DigitSet, given: Carry, is_first: Bool) -> DigitSet {
  claim every digit in 0..16 {
    result.has(digit) == could_write(times, tops, given, is_first, digit)
  }

  var written = DigitSet.empty()
  for top in 0..times.base {
    // The set has just what the smaller tops can write. The inner loop adds what this one can.
    invariant every digit in 0..16 {
      written.has(digit) == any done in 0..top {
        tops.has(done) and top_writes(times, done, given.low, given.high + 1, is_first, digit)
      }
    }

    if not tops.has(top) { continue }
    spec earlier = written
    for carry in given.low..given.high + 1 {
      invariant every digit in 0..16 {
        written.has(digit)
          == (earlier.has(digit) or top_writes(times, top, given.low, carry, is_first, digit))
      }

      if not is_first or times.carried(top, carry) == 0 { written.add(times.written(top, carry)) }
    }
  }

  written
}

// Returns the simplest objection to a position, if there's any.
pub fn objection_to(position: Board) -> Objection? {
  claim if result is none { settled_columns_fit(position) }
  claim if result is not none { board.is_dead_end(position) }

  seats = seat_digits(position)
  var written = List<List<DigitSet>>()
  for row in 0..position.rows.size {
    invariant written.size == row
    invariant every done, product in written { are_written_digits(product, position, done, seats) }

    if shares_a_seat(position, row) { return :shared_seat(row) }
    written.push(written_from(position, row, seats))
  }

  prove every goal: Board {
    if board.leads_to(position, goal) {
      every row, product in written { passes(position, goal, row, product, seats) }
    }
  } by {
    prove every row, product in written { passes(position, goal, row, product, seats) } by {
      a_goal_passes(position, goal, row, product, seats)
    }
  }

  // The last row has the largest multiplier, so blaming it gives one reason for many tiles.
  if written.find_last_where(product => product[0].is_empty()) is some(row) { return :spills(row) }

  tiles = DigitSet.of(position.tiles)
  for row, product in written {
    if product.find_last_where(set => not set.meets(tiles)) is some(column) {
      return :no_tile(row, column)
    }
  }

  for row, product in written {
    start = position.rows[row].start else continue
    if last_misfit(product, seats, start) is some(column) { return :misfit(row, column) }
    proof a_row_without_a_misfit(position, row, product, seats)
  }

  for row, product in written {
    if position.rows[row].start is none and not is_readable(product, seats) {
      return :unreadable(row)
    }
  }

  none
}

// Different multiples of a number differ, so they can't be read from the same seat.
fn shares_a_seat(position: Board, row: Size) -> Bool {
  claim if result { board.is_dead_end(position) }

  mine = position.rows[row]
  prove every goal: Board {
    if board.is_valid(goal) { has_starts_apart(goal) }
  } by {
    starts_are_apart(goal)
  }

  start = mine.start else return false
  start == 0 or position.rows.any(other => other.start == start and other.times != mine.times)
}

// The rightmost column that can't be read off the ring, with the pointer on `start`.
pub fn last_misfit(product: [DigitSet], seats: [DigitSet], start: Size) -> Size? {
  claim (result is none) == fits_from(product, seats, start)

  for column, written in reverse product {
    if not written.meets(seats[(start + column) % seats.size]) { return column }
  }

  none
}

fn is_readable(product: [DigitSet], seats: [DigitSet]) -> Bool {
  claim result == any start in 1..seats.size { fits_from(product, seats, start) }

  for start in 1..seats.size {
    if last_misfit(product, seats, start) is none { return true }
  }

  false
}

pub spec fn could_seat(position: Board, seat: Int, digit: Digit) -> Bool {
  require 0 <= seat < position.seats.size

  if position.seats[seat] is some(placed) {
    placed == digit
  } else {
    position.seats.count(place => place == digit) < position.tiles.count(it => it == digit)
  }
}

pub spec fn are_seat_digits(sets: [DigitSet], position: Board) -> Bool {
  sets.size == position.seats.size and every seat, set in sets {
    every digit in 0..16 { set.has(digit) == could_seat(position, seat, digit) }
  }
}

spec fn could_write(
  times: Times,
  tops: DigitSet,
  given: Carry,
  is_first: Bool,
  digit: Int,
) -> Bool {
  any top in 0..times.base {
    tops.has(top) and top_writes(times, top, given.low, given.high + 1, is_first, digit)
  }
}

spec fn top_writes(times: Times, top: Int, low: Int, end: Int, is_first: Bool, digit: Int) -> Bool {
  any carry in low..end { writes(times, top, carry, is_first, digit) }
}

spec fn writes(times: Times, top: Int, carry: Int, is_first: Bool, digit: Int) -> Bool {
  total = times.multiplier * top + carry
  digit == total % times.base and (if is_first { total < times.base })
}

spec fn are_written_digits(sets: [DigitSet], position: Board, row: Int, tops: [DigitSet]) -> Bool {
  0 <= row < position.rows.size and sets.size == tops.size and every at, set in sets {
    times = position.rows[row].times
    given = columns.carry_out_of(times, position.seats, at + 1)
    every digit in 0..16 {
      set.has(digit) == could_write(times, tops[at], given, at == 0, digit)
    }
  }
}

spec fn fits_from(product: [DigitSet], seats: [DigitSet], start: Int) -> Bool {
  every column, written in product {
    0 <= start and 0 < seats.size and written.meets(seats[(start + column) % seats.size])
  }
}

// Wherever a column's digit, carry and pointer are all known, its seat can hold what it writes.
pub spec fn settled_columns_fit(position: Board) -> Bool {
  every row in 0..position.rows.size { row_fits(position, row) }
}

spec fn row_fits(position: Board, row: Int) -> Bool {
  every at in 0..position.seats.size { column_fits(position, row, at) }
}

pub spec fn column_fits(position: Board, row: Int, at: Int) -> Bool {
  if not (0 <= row < position.rows.size and 0 <= at < position.seats.size) { return false }
  start = position.rows[row].start else return true
  top = position.seats[at] else return true
  times = position.rows[row].times
  given = columns.carry_out_of(times, position.seats, at + 1)
  total = times.multiplier * top + given.low
  if given.low == given.high {
    could_seat(position, (start + at) % position.seats.size, total % times.base)
      and (at > 0 or total < times.base)
  }
}
