test "every kind of ring that's listed is found, and its lesson ends in a valid ring" {
  set_time_limit(120s)
  base = each(6..=16)
  length = each(Length.all)
  var finder = Finder.new(base)
  found = finder.find(base, length)
  expect (found is none) == (seat_range(base, length) is none)

  puzzle = found else return
  expect puzzle.base == base and length.min_seats <= puzzle.size() <= length.max_seats
  expect puzzle.seats.all(seat => seat is none) and 2 <= puzzle.rows.size <= 4
  expect puzzle.rows.count(row => row.start is not none) <= 1
  expect lesson.teach(puzzle).last() is some(step) and step.after.is_solved()
}

test "tiles aren't dealt again while there are new ones" {
  var finder = Finder.new(each(0..5)), seen = Set<Text>()
  for _ in 0..3 {
    seen.add(digits.spell(finder.find(10, :short)?.tiles else panic("none was found")))
  }

  expect seen == Set.of(["124578", "023679", "134568"].map(tiles => Text(tiles)))
}

test "a seed always gives the same puzzle" {
  var one = Finder.new(7), other = Finder.new(7)
  expect one.find(12, :medium) == other.find(12, :medium)
}

expect seat_range(10, :short) == (6, 6) and seat_range(6, :epic) is none
