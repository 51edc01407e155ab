# The Carousel of Digits

A tile puzzle for the terminal. 142857 × 3 = 428571, which is the same ring of digits read from one
seat further on. You get an empty ring, a tray of digit tiles and two to four multipliers. Place the
tiles, and a pointer for each product, so that every product can be read around the ring.

```text
                 1                  N         0  7  6  9  2  3
            ⢀⡠⠤⠤ 0 ⠤⠤⢄⡀
         ⡠⠔⠉⠁   ↑N    ⠈⠉⠢⢄          carry     2  2  2  0  0  0
   6   ⡠⠊                 ⠑⢄   2   ▸N×3 ✓     2  3  0  7  6  9
       3                   7        from 5    ✓  ✓  ✓  ✓  ✓  ✓
     ⢰⠁       base 10       ⠈⡆
     ⢸                       ⡇      carry     3  2  3  0  1  0
     ⠸⡀          ×4         ⢀⠇      N×4       ·  ·  ·  ·  ·  ·
      [2]↙×3               6        from ?    3  0  7  6  9  2
   5   ⠑⢄                 ⡠⠊   3
         ⠑⠢⣀⡀         ⢀⣀⠔⠊
            ⠈⠑⠒⠒ 9 ⠒⠒⠊⠁
                 4
```

The program finds its rings by long division, in bases 6 to 16, with 4 to 148 seats. It needs a
terminal of at least 80×24.

    stet build
    tmp/main
    tmp/main --base 12 --length medium --seed 5

| Key | What it does |
|-|-|
| ← → Home End | Move around the ring |
| 0-9, a-f | Place a tile. Backspace lifts it |
| ↑ ↓, Space | Choose a product, and place or lift its pointer |
| < > | Turn all the tiles by one seat |
| t | Teach the chain of reasoning from where you are, a step at a time. Enter keeps the board that's shown, and Esc goes back to yours |
| u, r | Undo, and clear the ring |
| n | Find a new ring: short, medium, long or epic, in any base |
| ?, q | Help, and quit |

A column is marked ✓ if it works, ✗ if no carry could make it work, and ≠ if it would work with
some other carry than the one it's getting.

## What's proved
- A board counts as solved exactly when the ring is full, every pointer is placed, and each
  multiplier times the number equals the number read from its pointer. That's as whole numbers of
  any size, in the chosen base. So every valid ring is accepted, and no other is.
- A column's mark is "wrong" exactly when no carry below the multiplier, and no digit for an empty
  seat, could make it work. Nothing carries into the units or out of the first column.
- While your tiles and a product's pointer are part of a valid ring, none of that product's columns
  gets ✗ or ≠.
- The ring never has more tiles of a digit than the set does, and the tray's count is the rest.

## What's checked as it runs
A puzzle is dealt only after the teacher has solved it, by that same proved test.

## What's only tested
- The teacher's reasoning. It finds just the rings that trying every number finds, for every tray
  of 3 to 8 tiles in nine pairs of a base and a size, with one multiplier or two adjacent ones. Its
  wording is tested by examples.
- That the finder has a puzzle for each kind in the menu, and the fraction shown for a solved ring.
- Undo, the keys, and all drawing, including leading zeros and that each mark is drawn in its place.
  test/run.py plays the built program on a ring of 148 seats.

## Where things are
| In src/ | |
|-|-|
| digits, arithmetic, columns, board | The rules, with their proofs |
| objections, reasoning, lesson | What can be deduced, and the chain that's taught |
| fractions, finder | New rings |
| game, walkthrough, menu, app | What the keys change |
| words, commentary, teacher, help | What's said |
| scene, ring_view, sums_view, view, main | The screen |
