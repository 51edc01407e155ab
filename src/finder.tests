import ./clues
import ./helpers

test "every kind of ring that's listed is found, and its lesson ends in a valid ring" {
  set_time_limit(120s)
  kind = helpers.each_kind()
  var finder = Finder.new(kind.base)
  found = finder.find(kind)
  expect (found is none) == (kind.seat_range() is none)

  puzzle = found else return
  expect puzzle.base == kind.base
    and kind.length.min_seats <= puzzle.size() <= kind.length.max_seats
  expect puzzle.seats.all(seat => seat is none) and 2 <= puzzle.rows.size <= 4
  expect puzzle.rows.count(row => row.start is not none) <= 1
  expect chain.teach(puzzle).steps.last() is some(step) and step.after.is_solved()
}

test "tiles aren't dealt again while there are new ones" {
  var finder = Finder.new(each(0..5)), seen = Set<Text>()
  for _ in 0..3 {
    puzzle = finder.find(Kind { base: 10, length: :short }) else panic("none was found")
    seen.add(digits.spell(puzzle.tiles))
  }

  expect seen == Set.of(["124578", "023679", "134568"].map(tiles => Text(tiles)))
}

// The sets of tiles that a run deals before it first repeats one.
fn sets_before_a_repeat(kind: Kind, seed: Int) -> Set<List<Digit>> {
  var finder = Finder.new(seed), seen = Set<List<Digit>>()
  while finder.find(kind) is some(puzzle) {
    if not seen.add(puzzle.tiles) { break }
  }

  seen
}

// If one run deals a set of tiles, a fair puzzle has it, so no other run may repeat without it.
test "in every kind, each run deals all the same sets of tiles before it repeats one" {
  set_time_limit(120s)
  kind = helpers.each_kind()
  first = sets_before_a_repeat(kind, seed: 0)
  for seed in 1..3 { expect sets_before_a_repeat(kind, seed) == first }
}

// A run has dealt every size that it ever will by the time that it repeats a set of tiles.
test "in every kind, the range of seats is from the fewest that are dealt to the most" {
  set_time_limit(120s)
  kind = helpers.each_kind()
  sizes = sets_before_a_repeat(kind, seed: 3).map(tiles => tiles.size).sorted()
  dealt: (Int, Int)? = if sizes.is_empty() { none } else { (sizes[0], sizes[sizes.size - 1]) }
  expect kind.seat_range() == dealt
}

test "a seed always gives the same puzzle" {
  var one = Finder.new(7), other = Finder.new(7)
  expect one.find(Kind { base: 12, length: :medium })
    == other.find(Kind { base: 12, length: :medium })
}

expect Kind { base: 10, length: :short }.seat_range() == (6, 6)
expect Kind { base: 6, length: :epic }.seat_range() is none

test "every ring that the finder can start from is true of each of its multipliers" {
  set_time_limit(120s)
  kind = helpers.each_kind()
  for ring in rings(kind) {
    rows = multipliers(ring, kind.base).map(multiplier => Row {
      times: Times { base: kind.base, multiplier },
      start: ring.start_of(multiplier),
    })

    expect rows.size >= 2
    expect helpers.multiplies_out(
      helpers.laid(Board.new(kind.base, ring.digits, rows), digits.spell(ring.digits))
    )
  }
}

test "whatever the seed, deal after deal is a fair puzzle of the kind that was asked for" (
  seed: Int,
  kind: Kind,
) {
  set_time_limit(120s)
  var finder = Finder.new(seed)
  for _ in 0..3 { expect_fair(finder.find(kind), kind) }
}

test "every kind stays fair as its rings are dealt again" {
  set_time_limit(120s)
  kind = helpers.each_kind()
  var finder = Finder.new(-kind.base)
  for _ in 0..5 { expect_fair(finder.find(kind), kind) }
}

test "a bolted pointer, which takes no step to place, doesn't buy a thirteenth wasted step" {
  var finder = Finder.new(0)
  kind = Kind { base: 9, length: :medium }
  for _ in 0..3 { expect_fair(finder.find(kind), kind) }
}

// The limits are those in NOTES.md and README.md, and are written out so that they don't follow the
// finder's own.
fn expect_fair(found: Board?, kind: Kind) {
  expect (found is none) == (kind.seat_range() is none)
  puzzle = found else return
  (fewest, most) = [(4, 7), (8, 18), (19, 40), (41, 148)][Int(kind.length)]
  expect puzzle.base == kind.base and fewest <= puzzle.size() <= most
  expect puzzle.seats.all(seat => seat is none) and 2 <= puzzle.rows.size <= 4
  expect Set.of(puzzle.rows.map(row => row.times.multiplier)).size == puzzle.rows.size

  clues = puzzle.rows.filter(row => row.start is not none)
  expect clues.size <= 1 and clues.all(row => row.is_bolted)
  if kind.length is :long | :epic {
    expect clues.map(row => row.start) == [some(puzzle.size() - 1)]
  }

  // A step is wasted unless what it places is still there at the end, or it's the last.
  steps = chain.teach(puzzle).steps
  expect steps.size - (puzzle.size() + puzzle.rows.size - clues.size + 1) <= 12
  expect helpers.multiplies_out(steps[steps.size - 1].after)
}

test "a set of tiles isn't passed over because one choice of its multipliers was unfair" {
  var finder = Finder.new(0), seen = Set<List<Digit>>()
  for _ in 0..4 {
    seen.add(finder.find(Kind { base: 9, length: :long })?.tiles else panic("none was found"))
  }

  expect seen.size == 4
}

test "every choice of multipliers that can be drawn is among those that are tried in turn" (
  seed: Int,
  kind: Kind,
) {
  var rng = random.new(seed)
  for ring in rings(kind) {
    drawn = random_choice(ring, kind.base, edit rng).sorted()
    expect every_choice(ring, kind.base).count(chosen => chosen.sorted() == drawn) == 1
  }
}

// The lesson in long division tries each numerator in turn. test/run.py times it on the largest.
test "no puzzle that could be dealt has a denominator over 32767, with its bolt or without" {
  set_time_limit(120s)
  kind = helpers.each_kind()
  for ring in rings(kind) {
    for chosen in every_choice(ring, kind.base) {
      draft = draft_of(ring, kind.base, chosen)
      var choices: List<List<Row>> = [draft.rows]
      if not kind.length.is_chained {
        choices.push(draft.rows.map(row => Row { times: row.times }))
      }

      for rows in choices {
        found = clues.narrowing(Board.new(kind.base, draft.tiles, rows))
        expect found.last()?.divisor.to_int() is some(denominator) and denominator <= 32767
      }
    }
  }
}
