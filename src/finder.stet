// Finds new puzzles: rings with several multipliers, which a person can reason out.
import random
import ./arithmetic { Times }
import ./board { Board, Row }
import ./chain
import ./cycles { Cycle }
import ./digits { Base, Digit }
import ./reasoning

// The smaller bases have too few multipliers of one digit to make many puzzles.
pub const lowest_base = 6
pub const highest_base = 16

pub type PlayableBase = Int where lowest_base <= it <= highest_base

// A chained ring has a pointer bolted to its last seat, so that each column gives the next digit.
// Without one, a ring of that length takes hundreds of guesses.
pub table Length | min_seats: Int | max_seats: Int  | is_chained: Bool {
  short          | 4              | 7               | false
  medium         | 8              | 18              | false
  long           | 19             | 40              | true
  epic           | 41             | Int.max_value() | true
}

// What a player can ask for. Some kinds have no rings.
pub data Kind { base: PlayableBase, length: Length }

// As many as fit on a screen of 24 rows.
const max_multipliers = 4

// How many steps of a lesson may go to guesses that fail.
const max_wasted_steps = 12

// A puzzle that may not be fair. Its best clue is bolted, in case it's too hard without.
data Draft { tiles: List<Digit>, rows: List<Row> }

// `dealt` counts how often each set of tiles has been given out. `unfair` saves trying a draft
// twice, since some rings have hundreds and none is fair.
pub type Finder {
  rng: random.Rng,
  dealt: Map<(Base, List<Digit>), Int> = Map(),
  unfair: Set<Draft> = Set(),
}

pub fn Finder.new(seed: Int) -> Finder { Finder { rng: random.new(seed) } }

// Returns an empty board, with tiles that have been dealt as seldom as any fair puzzle's.
pub fn Finder.find(edit self, kind: Kind) -> Board? {
  claim if result is some(puzzle) { board.is_solvable(puzzle) and puzzle.base == kind.base }

  base = kind.base
  var candidates = rings(kind)
  @rng.shuffle(edit candidates)
  candidates.sort_by_int(ring => @times_dealt(ring, base))
  for equals in candidates.chunks_by(ring => @times_dealt(ring, base)) {
    for ring in equals {
      draft = draft_of(ring, base, random_choice(ring, base, edit @rng))
      if @deal(draft, kind) is some(puzzle) { return puzzle }
    }

    // That seldom fails, but before giving up on these tiles, try all their other multipliers.
    for ring in equals {
      for chosen in every_choice(ring, base) {
        if @deal(draft_of(ring, base, chosen), kind) is some(puzzle) { return puzzle }
      }
    }
  }

  none
}

fn Finder.times_dealt(self, ring: Cycle, base: Base) -> Int {
  @dealt.get((base, ring.digits.sorted())) else 0
}

fn Finder.deal(edit self, draft: Draft, kind: Kind) -> Board? {
  claim if result is some(puzzle) { board.is_solvable(puzzle) and puzzle.base == kind.base }

  if @unfair.has(draft) { return none }
  puzzle = fair_puzzle(draft, kind) else {
    @unfair.add(draft)
    return none
  }

  @dealt.increment((kind.base, puzzle.tiles))
  puzzle
}

// The fewest and the most seats among the puzzles of this kind that are dealt.
pub fn Kind.seat_range(self) -> (Int, Int)? { seat_ranges(@base)[Int(@length)] }

pub fn Kind.has_rings(self) -> Bool { @seat_range() is not none }

// The lengths that this base has rings of, shortest first.
pub fn lengths_in(base: PlayableBase) -> List<Length> {
  Length.all.filter(length => Kind { base, length }.has_rings())
}

// Some sizes of ring make no fair puzzle. Finding out which is too slow for the start of a run, and
// takes more steps than a constant may, so the answers are written out and a test checks them.
table seat_ranges(base: PlayableBase) -> [(Int, Int)?; 4] {
  6  => [none, (9, 16), none, none]
  7  => [(4, 4), (10, 16), (40, 40), none]
  8  => [(4, 5), (8, 14), (20, 23), none]
  9  => [(5, 5), (8, 15), (26, 35), none]
  10 => [(6, 6), (15, 18), (22, 28), (42, 58)]
  11 => [(4, 6), (8, 18), (21, 28), (108, 108)]
  12 => [(4, 6), (9, 16), (23, 35), (41, 65)]
  13 => [(4, 4), (8, 18), (20, 21), (60, 70)]
  14 => [(5, 6), (8, 18), (22, 22), (45, 96)]
  15 => [(5, 5), (8, 18), (28, 40), (88, 148)]
  16 => [(5, 7), (9, 15), (23, 39), (95, 119)]
}

// A chained ring's denominator divides multiplier × base - 1, so it's below the base squared. Rings
// from larger ones seldom have two multipliers.
fn rings(kind: Kind) -> List<Cycle> {
  Kind { base, length } = kind
  var found = List<Cycle>()
  for denominator in 2..base * base {
    if denominator.gcd(base) > 1 { continue }
    for numerator in 1..denominator {
      if numerator.gcd(denominator) > 1 { continue }
      ring = Cycle.new(numerator, denominator, base)
      if not length.min_seats <= ring.digits.size <= length.max_seats { break }

      // A larger numerator has only some of this one's multipliers.
      usable = multipliers(ring, base)
      is_chained = usable.any(multiplier => ring.start_of(multiplier) == ring.digits.size - 1)
      if usable.size < 2 or (length.is_chained and not is_chained) { break }
      found.push(ring)
    }
  }

  found
}

fn multipliers(ring: Cycle, base: Base) -> List<Digit> {
  List.filled_by(base - 2, at => Digit(at + 2)).filter(digit => ring.start_of(digit) is not none)
}

// The multiplier whose pointer is nearest the end is in every puzzle, since it makes the best clue.
fn best_clue(ring: Cycle, usable: [Digit]) -> Digit {
  usable.max_by(multiplier => ring.start_of(multiplier) else 0) else panic("a ring has multipliers")
}

fn random_choice(ring: Cycle, base: Base, edit rng: random.Rng) -> List<Digit> {
  var chosen = multipliers(ring, base)
  clue = best_clue(ring, chosen)
  rng.shuffle(edit chosen)
  chosen.sort_by(multiplier => multiplier != clue)
  chosen.truncate(max_multipliers - rng.below(2))
  chosen
}

// All that `random_choice` could return.
fn every_choice(ring: Cycle, base: Base) -> List<List<Digit>> {
  usable = multipliers(ring, base)
  clue = best_clue(ring, usable)
  var choices: List<List<Digit>> = [[clue]]
  for multiplier in usable.filter(other => other != clue) {
    with_room = choices.filter(chosen => chosen.size < max_multipliers)
    choices.append(with_room.map(chosen => chosen + [multiplier]))
  }

  choices.filter(chosen => chosen.size >= min(usable.size, max_multipliers - 1))
}

fn draft_of(ring: Cycle, base: Base, chosen: [Digit]) -> Draft {
  clue = best_clue(ring, chosen)
  rows = chosen.sorted().map(multiplier => {
    times = Times { base, multiplier }
    if multiplier != clue { return Row { times } }
    Row { times, start: ring.start_of(clue), is_bolted: true }
  })

  Draft { tiles: ring.digits.sorted(), rows }
}

fn fair_puzzle(draft: Draft, kind: Kind) -> Board? {
  claim if result is some(puzzle) { board.is_solvable(puzzle) and puzzle.base == kind.base }

  free = Board.new(kind.base, draft.tiles, draft.rows.map(row => Row { times: row.times }))
  if not kind.length.is_chained and is_teachable(free) { return free }

  bolted = Board.new(kind.base, draft.tiles, draft.rows)
  if is_teachable(bolted) { bolted } else { none }
}

// The lesson isn't tedious, and every valid ring can be found quickly, as the teacher needs to when
// the player is at a dead end. Each digit of the base may begin one.
fn is_teachable(puzzle: Board) -> Bool {
  straight_chain = puzzle.size() + puzzle.rows.count(row => row.start is none) + 1
  chain.is_solved_within(puzzle, straight_chain + max_wasted_steps)
    and reasoning.solutions(puzzle, max_deductions: 3 * puzzle.base * straight_chain) is not none
}
