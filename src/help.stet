// The rules, the marks and every key, on one screen.
import extra/tui { Frame, Style }
import ./scene

const rules = [
  "142857 × 3 = 428571. Write 142857 around a ring, and the answer is already",
  "there: you just start reading one seat further on.",
  "",
  "N is read clockwise from seat 1, and may begin with 0. Put every tile on the",
  "ring, and each product's pointer where that product begins. Any ring that",
  "makes all the products true is a solution. A to F are the digits 10 to 15.",
]

const marks = [
  ("✓", scene.good, "the column works"),
  ("≠", scene.doubtful, "it could work, but not with the carry that it's getting"),
  ("✗", scene.bad, "no carry could make it work"),
  ("7", scene.faint, "under a column, the digit it writes; above, the carry it needs"),
  ("…", Style {}, "more columns; below it, ! if one of them has ✗, or else ≠ if one has ≠"),
]

const keys = [
  ("← →", "move around the ring"),
  ("↑ ↓", "choose a product"),
  ("Home End", "first or last seat"),
  ("Space", "place or lift its pointer"),
  ("0-9 a-f", "place a tile"),
  ("t", "teach me, from where I am"),
  ("Backspace", "lift a tile"),
  ("/", "teach me by long division"),
  ("Delete x", "also lift a tile"),
  ("u", "undo"),
  ("< >", "turn all the tiles"),
  ("r", "clear the ring"),
  ("PgUp PgDn", "scroll the words"),
  ("n", "find a new ring"),
  ("w", "write the digits under the chosen product onto the ring"),
]

pub fn draw(edit frame: Frame) {
  frame.put(1, 0, "How to play", Style { bold: true })
  for at, line in rules { frame.put(1, 1 + at, line, Style {}) }

  for at, (symbol, style, meaning) in marks {
    frame.put(3, 8 + at, symbol, style)
    frame.put(6, 8 + at, meaning, Style {})
  }

  for at, (key, action) in keys {
    (column, line) = (3 + 38 * (at % 2), 14 + at / 2)
    frame.put(column, line, key, Style { bold: true })
    frame.put(column + 11, line, action, Style {})
  }

  frame.put(1, 22, "After a tile, the cursor carries on the way you last moved it.", scene.faint)
}
