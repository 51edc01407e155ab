import ./arithmetic { Times }
import ./board { Row }
import ./digits { Base }
import ./helpers { laid, puzzle, sevenths }
import ./model

fn rings_of(position: Board) -> List<Text> {
  found = solutions(position) else panic("there's no limit")
  found.map(solution => digits.spell(solution.ring() else panic("it's solved"))).sorted()
}

expect rings_of(sevenths()) == ["142857", "285714"]
expect rings_of(puzzle(10, "142857", [7])).is_empty()
expect rings_of(puzzle(10, "076923", [3, 9])) == ["076923"]
expect rings_of(laid(sevenths(), "2.....")) == ["285714"]
expect solutions(sevenths(), max_deductions: 3) is none

test "a large multiplier settles the first seat" {
  :choice(choice) = deduce(puzzle(10, "142857", [6])) else panic("not a choice")
  expect choice.open == [Move.tile(0, 1)]
  expect choice.rejected.map(rejection => rejection.objection)
    == List.filled(5, Objection.spills(0))
}

test "a column that's ready gives a tile" {
  expect deduce(laid(sevenths(), ".....7", [2]))
    == :ready(ReadyColumn { row: 0, column: 5, seat: 1, digit: 4 })
}

// The model: tries every number of this size with machine integers, and returns the valid rings
// for each set of tiles. A ring such as 1313 is listed once for each way to place the pointers.
fn valid_rings(base: Base, size: Size, multipliers: [Digit]) -> Map<Text, List<Text>> {
  var by_tiles = Map<Text, List<Text>>()
  for number in 1..base.pow(size) {
    ring = digits.in_base(number, base).pad_start(size, '0')
    var ways = 1
    for multiplier in multipliers {
      product = digits.in_base(number * multiplier, base).pad_start(size, '0')
      ways *= model.range(0, size).count(start => "{ring[start..]}{ring[..start]}" == product)
    }

    tiles = ring.bytes.sorted().into_text() else panic("they're ASCII")
    by_tiles.get_or_insert(tiles, []).append(List.filled(ways, ring))
  }

  by_tiles
}

test "for every small tray, reasoning finds just the rings that trying every number does" {
  set_time_limit(120s)
  (base, size) = each((3, 8), (4, 6), (5, 6), (7, 4), (8, 4), (9, 4), (10, 4), (12, 4), (16, 3))
  var count = 0
  for multiplier in 2..base {
    for other in multiplier..min(multiplier + 2, base) {
      var multipliers: List<Digit> = [multiplier]
      multipliers.push_unique(other)
      for tiles, rings in valid_rings(base, size, multipliers) {
        expect rings_of(puzzle(base, tiles, multipliers)) == rings
        count += rings.size
      }
    }
  }

  // Base 10 has no ring this short, and that's worth finding too.
  expect (count > 0) == (base != 10)
}

// Where each multiple of a number can be read from, going by machine integers.
fn starts_by_multiplier(number: Int, base: Base, size: Size) -> List<(Digit, Size)> {
  var found = List<(Digit, Size)>()
  for start in 0..size {
    tail = base.pow(size - start)
    turned = number % tail * base.pow(start) + number / tail
    if turned % number == 0 and 2 <= turned / number < base { found.push((turned / number, start)) }
  }

  found
}

test "with any multipliers and any bolted pointer, reasoning finds just what trying every number does" {
  set_time_limit(120s)
  (base, size) = each((6, 6), (7, 6), (8, 6), (10, 6), (11, 5), (12, 4), (13, 4), (16, 5))
  var by_tiles = Map<List<Digit>, List<(Text, List<(Digit, Size)>)>>()
  for number in 1..base.pow(size) / 2 + 1 {
    starts = starts_by_multiplier(number, base, size)
    if starts.is_empty() { continue }
    ring = digits.in_base(number, base).pad_start(size, '0')
    by_tiles.get_or_insert(helpers.number(ring).sorted(), []).push((ring, starts))
  }

  expect by_tiles.size > 0
  for tiles, rings in by_tiles {
    usable = Set.of(rings.flat_map(ring => ring.1.map(start => start.0))).keys().sorted()
    for picks in 1..1 << usable.size {
      multipliers = usable.filter(digit => (picks >> (usable.find(digit) else 0)) % 2 == 1)
      if multipliers.size > 4 { continue }

      // The last round bolts nothing.
      for bolt in 0..=size {
        rows = multipliers.map(multiplier => {
          is_bolted = multiplier == multipliers[picks % multipliers.size] and bolt < size
          Row {
            times: Times { base, multiplier },
            start: if is_bolted { bolt } else { none },
            is_bolted,
          }
        })

        var expected = List<Text>()
        for (ring, starts) in rings {
          var ways = 1
          for row in rows {
            ways *= starts.count(
              ((multiplier, start)) => multiplier == row.times.multiplier
                and (row.start else start) == start
            )
          }

          expected.grow_by(ways, ring)
        }

        expect rings_of(Board.new(base, tiles, rows)) == expected
      }
    }
  }
}
