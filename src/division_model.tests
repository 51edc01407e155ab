// A slow and plain account of what the lesson in long division should say, from NOTES.md. It reads
// only a board's fields, and its denominators have to fit in an Int.
import big { Integer }
import ./board { Board }
import ./model { range, symbol }

// Some phrases that one step has to have, in this order. The first is its whole heading.
pub type Phrases = List<Text>

pub fn lesson(position: Board) -> List<Phrases> {
  var steps: List<Phrases> = [["N is what repeats in a fraction", "{position.seats.size} digits"]]
  denominator = add_clues(position, edit steps)
  working = add_numerators(position, denominator, edit steps)

  misfits = working.map(numerator => misfits_of(position, numerator, denominator))
  best = misfits.find_min_by(pieces => pieces.size) else panic("nothing works")
  common = working[best].gcd(denominator)
  (top, bottom) = (working[best] / common, denominator / common)
  reduced = if common == 1 { "" } else { " = {top}/{bottom}" }
  steps.push(["Take {working[best]}/{denominator}{reduced}", "the fraction is {top}/{bottom}"])
  if misfits[best].size > 0 {
    var phrases: Phrases = [
      "Lift what doesn't fit",
      "{top}/{bottom}",
      "in {misfits[best].size} piece",
    ]
    steps.push(phrases + misfits[best])
  }

  add_division(position, top, bottom, edit steps)
  ring = ring_of(position, top, bottom)
  steps.push(["Every column works", "N = {ring.map(digit => symbol(digit)).join("")},"])
  steps
}

fn multipliers(position: Board) -> List<Int> {
  position.rows.map(row => Int(row.times.multiplier)).sorted()
}

fn named(digit: Int) -> Text {
  if digit < 10 { "{digit}" } else { "{digit}, the tile {symbol(digit)}" }
}

// Returns the denominator.
fn add_clues(position: Board, edit steps: List<Phrases>) -> Int {
  (b, n) = (position.base, position.seats.size)
  var formulas = List<(Text, Int, Int, Int)>()
  for row in position.rows.filter(row => row.is_bolted) {
    t = range(row.start else panic("it's bolted"), n).size
    formulas.push(("{row.times.multiplier} × {b}^{t} − 1", row.times.multiplier, b, t))
  }

  formulas.push(("{b}^{n} − 1", 1, b, n))
  for k in multipliers(position) { formulas.push(("{k}^{n} − 1", 1, k, n)) }

  var divisor = big.Nat.zero()
  for (formula, factor, root, exponent) in formulas {
    clue = Integer.from_int(root).pow(exponent).mul_int(factor).sub_int(1)
    before = replace(edit divisor, divisor.gcd(clue.magnitude))
    if divisor == before { continue }

    is_long = clue.compare(Integer.from_int(10).pow(20)) >= 0
    steps.push(["A clue: {formula}{if is_long { "" } else { " = {clue}" }}"])
    if not before.is_zero() { steps[steps.size - 1].push("so far, {divisor}.") }
  }

  steps[steps.size - 1].push("the denominator is {divisor}.")
  divisor.to_integer().to_int() else panic("the denominator is too large for this model")
}

fn remainders_of(position: Board, numerator: Int, denominator: Int) -> List<Int> {
  var found: List<Int> = [numerator]
  for at in 1..position.seats.size { found.push(found[at - 1] * position.base % denominator) }
  found
}

fn ring_of(position: Board, numerator: Int, denominator: Int) -> List<Int> {
  remainders_of(position, numerator, denominator).map(left => left * position.base / denominator)
}

// Returns those that work.
fn add_numerators(position: Board, denominator: Int, edit steps: List<Phrases>) -> List<Int> {
  all = range(1, denominator)
    .filter(a => position.rows.all(row => a * row.times.multiplier < denominator))
  failures = all.filter_map(numerator => failure_of(position, numerator, denominator))
  working = all.filter(numerator => failure_of(position, numerator, denominator) is none)

  var phrases: Phrases = [
    "{all.size.with_noun("numerator", "numerators").replace(",", "")} to try over {denominator}",
    "from 1 to {all.size},",
  ]
  names = working.map(numerator => "{numerator}")
  phrases.push(
    if names is [only] {
      "\n{only} works.\n"
    } else {
      "\n{names[..names.size - 1].join(", ")} and {names[names.size - 1]} work.\n"
    }
  )

  phrases.append(failures.first_items(20).flat_map(failure => failure))
  if failures.size > 20 { phrases.push("\n{failures.size - 20} other") }
  steps.push(phrases)
  working
}

fn failure_of(position: Board, numerator: Int, denominator: Int) -> Phrases? {
  ring = ring_of(position, numerator, denominator)
  for at, digit in ring {
    needed = ring[..at + 1].count(it => it == digit)
    if needed > position.tiles.count(it => it == digit) {
      nth = "second third fourth fifth sixth seventh eighth ninth tenth eleventh".split(' ').list()
      tile = if needed == 1 { named(digit) } else { "{nth[needed - 2]} {named(digit)}" }
      article = if ["8", "11", "e"].any(sound => tile.starts_with(sound)) { "an" } else { "a" }
      return some(["{numerator} fails at seat {at + 1}, which would need {article} {tile}."])
    }
  }

  remainders = remainders_of(position, numerator, denominator)
  k = try multipliers(position).first_where(k => not remainders.has(k * numerator))
  some([
    "{numerator} writes {ring.map(digit => symbol(digit)).join("")},",
    "N×{symbol(k)} fails, as the remainder {k * numerator} never comes.",
  ])
}

fn misfits_of(position: Board, numerator: Int, denominator: Int) -> List<Text> {
  ring = ring_of(position, numerator, denominator)
  remainders = remainders_of(position, numerator, denominator)
  var found = List<Text>()
  for at, place in position.seats {
    if place is some(tile) and tile != ring[at] {
      found.push("the {symbol(tile)} on seat {at + 1}")
    }
  }

  for row in position.rows {
    if row.start is some(start) and remainders[start] != row.times.multiplier * numerator {
      found.push("the pointer of N×{symbol(row.times.multiplier)} on seat {start + 1}")
    }
  }

  found
}

fn add_division(position: Board, top: Int, bottom: Int, edit steps: List<Phrases>) {
  remainders = remainders_of(position, top, bottom)
  for at, remainder in remainders {
    (digit, next) = (remainder * position.base / bottom, remainder * position.base % bottom)
    steps.push([
      "Seat {at + 1} is {named(digit)}",
      "\n{remainder} × {position.base} = {digit} × {bottom} + {next}\n",
      "the digit is {named(digit)}, and the next remainder is {next}",
    ])
  }

  for row in position.rows {
    k = row.times.multiplier
    starts = range(0, remainders.size).filter(at => remainders[at] == k * top)
    start = starts.first_where(at => row.start == at) else starts[0]
    steps.push([
      "N×{symbol(k)} starts at seat {start + 1}",
      "{k} × {top} = {k * top}",
      "at seat {start + 1} is {k * top},",
    ])
  }
}
