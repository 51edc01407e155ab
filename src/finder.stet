// Finds new puzzles: rings with several multipliers, which a person can reason out.
import random
import ./arithmetic { Times }
import ./board { Board, Row }
import ./digits { Base, Digit }
import ./fractions { Cycle, Fraction }
import ./lesson
import ./reasoning

// The smaller bases have too few multipliers of one digit to make many puzzles.
pub const lowest_base = 6
pub const highest_base = 16

pub type PlayableBase = Int where lowest_base <= it <= highest_base

// A chained ring has a pointer bolted to its last seat, so that each column gives the next digit.
// Without one, a ring of that length takes hundreds of guesses.
pub table Length | min_seats: Int | max_seats: Int  | is_chained: Bool {
  short          | 4              | 7               | false
  medium         | 8              | 18              | false
  long           | 19             | 40              | true
  epic           | 41             | Int.max_value() | true
}

// As many as fit on a screen of 24 rows.
const max_multipliers = 4

// How many steps of a lesson may go to guesses that fail.
const max_wasted_steps = 12

// `dealt` counts how often each set of tiles has been given out.
pub type Finder { rng: random.Rng, dealt: Map<(Base, List<Digit>), Int> = Map() }

pub fn Finder.new(seed: Int) -> Finder { Finder { rng: random.new(seed) } }

// Returns an empty board, preferring tiles that haven't been dealt yet.
pub fn Finder.find(edit self, base: PlayableBase, length: Length) -> Board? {
  claim if result is some(puzzle) { board.is_solvable(puzzle) and puzzle.base == base }

  var candidates = rings(base, length)
  @rng.shuffle(edit candidates)
  candidates.sort_by_int(ring => @dealt.get((base, ring.digits.sorted())) else 0)
  for ring in candidates {
    puzzle = puzzle_from(ring, base, length, edit @rng) else continue
    @dealt.increment((base, puzzle.tiles))
    return puzzle
  }

  none
}

// The fewest and the most seats among the rings of this kind.
pub fn seat_range(base: PlayableBase, length: Length) -> (Int, Int)? {
  sizes = rings(base, length).map(ring => ring.digits.size)
  (try sizes.min(), try sizes.max())
}

// A chained ring's denominator divides multiplier × base - 1, so it's below the base squared. Rings
// from larger ones seldom have two multipliers.
fn rings(base: Base, length: Length) -> List<Cycle> {
  var found = List<Cycle>()
  for denominator in 2..base * base {
    if denominator.gcd(base) > 1 { continue }
    for numerator in 1..denominator {
      if numerator.gcd(denominator) > 1 { continue }
      ring = Fraction { numerator, denominator }.cycle(base)
      if not length.min_seats <= ring.digits.size <= length.max_seats { break }

      // A larger numerator has only some of this one's multipliers.
      usable = multipliers(ring, base)
      is_chained = usable.any(multiplier => ring.start_of(multiplier) == ring.digits.size - 1)
      if usable.size < 2 or (length.is_chained and not is_chained) { break }
      found.push(ring)
    }
  }

  found
}

fn multipliers(ring: Cycle, base: Base) -> List<Digit> {
  List.filled_by(base - 2, at => Digit(at + 2)).filter(digit => ring.start_of(digit) is not none)
}

fn puzzle_from(ring: Cycle, base: Base, length: Length, edit rng: random.Rng) -> Board? {
  // The multiplier whose pointer is nearest the end is always in, since it makes the best clue.
  var chosen = multipliers(ring, base)
  clue = try chosen.max_by(multiplier => ring.start_of(multiplier) else 0)
  rng.shuffle(edit chosen)
  chosen.sort_by(multiplier => multiplier != clue)
  chosen.truncate(max_multipliers - rng.below(2))
  chosen.sort()

  rows = chosen.map(multiplier => Row { times: Times { base, multiplier } })
  free = Board.new(base, ring.digits, rows)
  if not length.is_chained and is_teachable(free) { return free }

  bolted = Board.new(base, ring.digits, rows.map(row => {
    if row.times.multiplier != clue { return row }
    Row { ..row, start: ring.start_of(clue), is_bolted: true }
  }))

  if is_teachable(bolted) { bolted } else { none }
}

// The lesson isn't tedious, and every valid ring can be found quickly, as the teacher needs to when
// the player is at a dead end. Each digit of the base may begin one.
fn is_teachable(puzzle: Board) -> Bool {
  straight_chain = puzzle.size() + puzzle.rows.count(row => row.start is none) + 1
  lesson.is_solved_within(puzzle, straight_chain + max_wasted_steps)
    and reasoning.solutions(puzzle, max_deductions: 3 * puzzle.base * straight_chain) is not none
}
