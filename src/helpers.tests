// What several modules' tests share.
import big
import random
import ./arithmetic { Times }
import ./board { Board, Row }
import ./digits { Base, Digit }
import ./finder { Finder, Kind, Length, PlayableBase }
import ./reasoning

// Reads digits such as "076923".
pub fn number(text: Str) -> List<Digit> {
  text.bytes.map(byte => Digit(byte.to_digit(16) else panic("not a digit")))
}

// Reads digits with gaps, such as "0.69..".
pub fn partial(text: Str) -> List<Digit?> {
  text.bytes.map(byte => byte.to_digit(16).map(digit => Digit(digit)))
}

pub fn puzzle(base: Base, tiles: Str, multipliers: [Digit]) -> Board {
  Board.new(
    base,
    number(tiles),
    multipliers.map(multiplier => Row { times: Times { base, multiplier } }),
  )
}

// Its valid rings are 142857 and 285714.
pub fn sevenths() -> Board { puzzle(10, "142857", [2, 3]) }

// Lays out tiles with gaps, and the first few pointers.
pub fn laid(take position: Board, seats: Str, starts: [Size] = []) -> Board {
  for seat, place in partial(seats) {
    if place is some(digit) and not position.place(seat, digit) { panic("no such tile") }
  }

  for row, start in starts { _ = position.point(row, start) }
  position
}

// Whether a board is solved, going by big integers and none of the program's own arithmetic.
pub fn multiplies_out(position: Board) -> Bool {
  ring = digits.spell(position.seats.filter_map(seat => seat))
  ring.size == position.tiles.size
    and number(ring).sorted() == position.tiles
    and position.rows.all(
      row => row.start is some(start)
        and exact(ring, position.base).mul_int(row.times.multiplier)
          == exact("{ring[start..]}{ring[..start]}", position.base)
    )
}

pub fn exact(ring: Str, base: Base) -> big.Integer {
  big.Integer.parse_radix(ring, base, ring.size) else panic("not a number in this base")
}

// The puzzle that a run with this seed starts with.
pub fn first_puzzle(seed: Int, base: PlayableBase = 10, length: Length = :short) -> Board {
  var dealer = Finder.new(seed)
  dealer.find(Kind { base, length }) else panic("there's no such kind of ring")
}

// The test that calls this runs once for each kind, even those with no rings.
pub fn each_kind() -> Kind { Kind { base: each(6..=16), length: each(Length.all) } }

// A puzzle that the finder deals, with all of its valid rings. `rng` draws its positions.
pub data Deal { empty: Board, goals: List<Board>, rng: random.Rng }

pub fn deal(kind: Kind, seed: Int) -> Deal? {
  var dealer = Finder.new(seed)
  empty = try dealer.find(kind)
  goals = reasoning.solutions(empty) else panic("there's no limit")
  Deal { empty, goals, rng: random.new(seed) }
}

// Each base gets seeds of its own.
pub fn deal_each_kind(seed: Int) -> Deal? {
  kind = each_kind()
  dealt = try deal(kind, seed + kind.base)
  Deal { ..dealt, rng: random.new(kind.base) }
}

// How many random moves a generated position has.
pub type Slips = Size where it <= 6

// A position that a player might reach: anything from none to all of a valid ring, and then some
// tiles and pointers put down at random.
pub fn Deal.position(edit self, slips: Size) -> Board {
  goal = @goals[@rng.below(@goals.size)]
  var position = @empty
  size = position.size()
  kept_in_four = @rng.below(5)
  for seat, place in goal.seats {
    if place is some(digit) and @rng.below(4) < kept_in_four { _ = position.place(seat, digit) }
  }

  for at, row in goal.rows {
    if @rng.below(2) == 0 { _ = position.point(at, row.start) }
  }

  for _ in 0..slips {
    if @rng.below(4) == 0 {
      _ = position.point(@rng.below(position.rows.size), @rng.below(size))
      continue
    }

    digit = position.tiles[@rng.below(size)]
    if position.left(digit) == 0 {
      position.lift(position.seats.find(digit) else panic("it's placed"))
    }

    _ = position.place(@rng.below(size), digit)
  }

  position
}
