import ./comparing
import ./digits
import ./finder { Kind, Length }
import ./helpers { laid, puzzle, sevenths }
import ./model { distance }

fn last_ring(steps: [ChainStep]) -> Text {
  last = steps.last() else panic("a lesson has steps")
  expect last.point is :solved and last.after.is_solved()
  digits.spell(last.after.ring() else panic("it's solved"))
}

test "the classic ring takes no guesses" {
  steps = teach(puzzle(10, "142857", [3, 4, 5, 6])).steps
  expect last_ring(steps) == "142857" and steps.all(step => step.supposed.is_empty())
  expect steps.size == 6 + 4 + 1
}

test "a lesson carries on from what the player has placed" {
  expect last_ring(teach(laid(sevenths(), "1.....")).steps) == "142857"
  expect last_ring(teach(laid(sevenths(), "2.....")).steps) == "285714"
}

test "a guess that fails is taken back" {
  steps = teach(puzzle(10, "076923", [3])).steps
  retry = steps.first_where(step => step.point is :retry(_, _, _)) else panic("no guess failed")
  expect steps.any(step => step.point is :suppose(_) and step.before == retry.before)
}

test "from a dead end, only what differs from the nearest ring is taken back" {
  steps = teach(laid(sevenths(), "2857.1", [2, 3])).steps
  expect steps[0].point is :broken(_)
  expect steps[1].point == :take_back([Move.tile(5, 1), Move.pointer(1, 3)])
  expect last_ring(steps) == "285714"
}

test "a dead end that isn't obvious is announced before it's reasoned about" {
  expect teach(laid(sevenths(), "..4...")).steps.first()?.point == :warn([Move.tile(2, 4)])
}

type Seat = Int where 0 <= it < 6

test "from any position, what's taught as certain is true of every valid ring that's left" (
  tiles: List<(Seat, Seat)>,
  starts: (Seat?, Seat?),
) {
  var position = sevenths()
  for (seat, tile) in tiles.first_items(6) { _ = position.place(seat, position.tiles[tile]) }
  _ = position.point(0, starts.0)
  _ = position.point(1, starts.1)

  steps = teach(position).steps
  expect last_ring(steps) is "142857" | "285714"

  rings = ["142857", "285714"].map(ring => laid(sevenths(), ring, [2, 1]))
  is_alive = rings.any(ring => comparing.differences(position, ring).is_empty())
  expect steps.any(step => step.point is :take_back(_)) == not is_alive
  for step in steps {
    for ring in rings.filter(ring => comparing.differences(step.before, ring).is_empty()) {
      expect step.point is not :broken(_) | :stuck(_)
      if step.point is :ready(_) | :forced(_) | :retry(_, _, true) {
        expect comparing.differences(step.after, ring).is_empty()
      }
    }
  }
}

fn pieces_on(position: Board) -> Int {
  position.seats.count(seat => seat is not none) + position.rows.count(row => row.start is not none)
}

test "on every kind of dealt puzzle, a lesson is one unbroken chain that takes back the least" {
  set_time_limit(120s)
  var dealt = helpers.deal_each_kind(seed: 100) else return
  for slips in [0, 0, 1, 1, 2, 5] {
    position = dealt.position(slips)
    steps = teach(position).steps
    nearest = dealt.goals.map(goal => distance(position, goal)).min() else panic("it has a goal")
    expect steps.count(step => step.point is :take_back(_)) == min(nearest, 1)

    var current = position, forks = List<Board>()
    for step in steps {
      match step.point {
        :retry(_, _, _) => expect forks.has(step.before)
        :take_back(mistakes) => {
          expect step.before == position and mistakes.size == nearest
          expect distance(step.after, position) == 0
            and pieces_on(step.after) == pieces_on(position) - nearest
        }
        else => expect step.before == current
      }

      if step.point is :suppose(_) { forks.push(step.before) }
      if step.point is not :take_back(_) {
        expect distance(step.before, step.after) == 0
        expect pieces_on(step.after) - pieces_on(step.before) == Int(step.point.move() is not none)
      }

      current = step.after
    }

    expect helpers.multiplies_out(current) and distance(position, current) == nearest
  }
}

test "a step lists every guess that it rests on" {
  empty = puzzle(6, "0313452421", [each(2, 3, 5)])
  goals = reasoning.solutions(empty) else panic("there's no limit")
  steps = teach(empty).steps
  expect steps.any(step => step.supposed.size > 1)
  for step in steps {
    var guessed = empty
    for guess in step.supposed { guessed = reasoning.after(guessed, guess) }
    expect distance(guessed, step.after) == 0
    expect goals.all(goal => distance(guessed, goal) > 0 or distance(step.after, goal) == 0)
  }
}

test "a limit on a lesson's steps lets through just the lessons that fit" {
  kind = Kind { base: each(6..=16), length: each(Length.short, Length.medium, Length.long) }
  dealt = helpers.deal(kind, seed: kind.base) else return
  size = teach(dealt.empty).steps.size
  expect is_solved_within(dealt.empty, size) and not is_solved_within(dealt.empty, size - 1)
}
