# The Carousel of Digits

A tile puzzle for the terminal. 142857 × 3 = 428571, which is the same ring of digits read from one
seat further on. You get an empty ring, a tray of digit tiles and two to four multipliers. Place the
tiles, and a pointer for each product, so that every product can be read around the ring.

```text
                 1                  N         0  7  6  9  2  3
            ⢀⡠⠤⠤ 0 ⠤⠤⢄⡀
         ⡠⠔⠉⠁   ↑N    ⠈⠉⠢⢄          carry     2  2  2  0  0  0
   6   ⡠⠊                 ⠑⢄   2   ▸N×3 ✓     2  3  0  7  6  9
       3                   7        from 5    ✓  ✓  ✓  ✓  ✓  ✓
     ⢰⠁       base 10       ⠈⡆
     ⢸                       ⡇      carry     3  2  3  0  1  0
     ⠸⡀          ×4         ⢀⠇      N×4       ·  ·  ·  ·  ·  ·
      [2]↙×3               6        from ?    3  0  7  6  9  2
   5   ⠑⢄                 ⡠⠊   3
         ⠑⠢⣀⡀         ⢀⣀⠔⠊
            ⠈⠑⠒⠒ 9 ⠒⠒⠊⠁
                 4
```

The program finds its rings by long division, in bases 6 to 16, with 4 to 148 seats. It needs a
terminal of at least 80×24.

    stet build
    tmp/main
    tmp/main --base 12 --length medium --seed 5

Without `--length`, it starts on the shortest length that the base has. If you name one that the base
lacks, it lists those that it has, and exits with 2.

| Key | What it does |
|-|-|
| ← → Home End | Move around the ring |
| 0-9, a-f | Place a tile |
| Backspace, Delete, x | Lift a tile |
| ↑ ↓, Space | Choose a product, and place or lift its pointer |
| w | Write the digits that are under the chosen product's columns onto the ring |
| < > | Turn all the tiles by one seat |
| t | Teach the chain of reasoning from where you are, a step at a time. Enter keeps the board that's shown, and Esc goes back to yours |
| / | Teach how to find the ring by long division, with no guessing. The keys are those of t's lesson, and Tab passes over the rest of the division |
| u, r | Undo, and clear the ring |
| n | Find a new ring: short, medium, long or epic, in any base |
| ?, q | Help, and quit |

On every screen, Ctrl-H is Backspace and Ctrl-J is Enter.

Once a product's pointer is placed, `w` puts each digit under its columns, in sight or not, on the
empty seat that the column's answer is read from. Digits that appear because of the new tiles wait
for your next press. It's no hint, and follows your tiles and pointer even if they're wrong. If the
tray has no tile for a digit, it leaves that seat empty and says so.

If you're at a dead end that turning the tiles would mend, `t` says so first: "A turn would keep every
piece: go back and press < 3 times." It names the fewest presses, and `>` on a tie.

Every ring is what repeats in a fraction, as 076923 does in 1/13. The lesson on `/` works out the
denominator from the puzzle, tries each numerator, takes the one whose ring keeps the most of what
you've placed, and divides it out. Its sums are decimal in every base.

Your ring is half-finished if it has a tile or a pointer of yours, and isn't solved. An empty ring
counts too, if one `u` would bring back a half-finished one. Then quitting or starting a new one asks
first. y goes ahead, and any other key goes back. Ctrl-C always quits at once.

A column is marked ✓ if it works, ✗ if no carry could make it work, and ≠ if it would work with
some other carry than the one it's getting. When a long ring's columns don't all fit, ! at the edge
means that one out of sight has ✗, and ≠ that the worst has ≠.

## What's proved
The proofs cover the boards, the marks, the moves, the lessons' steps and the questions. It's only
tested that each key, `w` included, makes its own move and no other, and that the screen and its
words show all this truly. Nothing is proved about how long anything takes.

**Rings and marks**
- A ring counts as solved exactly when it's full, every pointer is placed, and each multiplier times
  N equals the number read from its pointer. That's exact in the chosen base, at any length. So
  every valid ring is accepted, and no other is.
- A column gets ✗ exactly when no carry below the multiplier could make it work. Nothing carries into
  the units or out of the first column. It gets ≠ exactly when some carry could, but none from the
  least to the most that N's digits to its right could give. For both marks, an empty seat may hold
  any digit of the base, even one that the tray lacks.
- A column gets ✓ exactly when it has both its digits, its carry is settled, and it works. It then
  works however N's empty seats are filled.
- Once a column has both its digits, and N has all those to its right, it always has a mark: ✓ if it
  works with the true carry, and otherwise ≠ or ✗.
- The carry that a column is said to need is the one carry that would make it work.
- While your tiles and a product's pointer are part of a valid ring, none of that product's columns
  gets ✗ or ≠.

**Moves**
- No tile is lost or duplicated: each is on the ring or in the tray.
- Placing or lifting a tile changes just that seat, and moving a pointer just that pointer. Turning
  moves every tile by one seat, and no pointer. Clearing leaves only a bolted pointer.
- Nothing that you do to a puzzle, not even undo or keeping a lesson's board, changes its set of
  tiles or its products, or moves a bolted pointer.
- Once the chosen product has its pointer, `w` writes the digits that its columns had worked out
  before the press, and no others. It passes over one only if no tile is left for it. If several
  columns want the last tile, which one gets it is only tested.
- `w` changes no tile or pointer that's on the ring, nor the cursor, its heading or the chosen
  product. If what you've placed is part of a valid ring, it's still part of that ring afterwards.
- One undo takes back all that a `w` wrote, and a `w` that writes nothing adds nothing to undo.

**Lessons**
- From any position of a puzzle that can be solved, both lessons end, and in a valid ring. If what
  you've placed is part of a valid ring, they end in one that has all of it. Working out their steps
  can't crash, unless it runs out of stack.
- t's teacher never rules out something that would work. Whatever it calls certain is in every valid
  ring that the board could still become, and whatever it rejects or gives up is in none. When it
  says that a board is a dead end, it is. The reasons that it gives are only tested.
- At a dead end, its first step has a turn exactly when one would make all that you've placed part of
  a valid ring. That turn does so, no shorter one would, and a tie goes clockwise. No other step of
  t's lesson has one. Putting the turn into words, as so many presses of `>` or `<`, is only tested.
- In the lesson in long division, each clue and each common divisor, times the fraction of any valid
  ring, is a whole number. Each numerator that it finds to work writes a valid ring, and every valid
  ring's tiles are written by one of them.
- That lesson ends in a valid ring that keeps as many of your tiles and pointers as any could, and
  lifts only those that don't fit it.

**Questions, messages and pastes**
- While your ring is half-finished, or is empty and one undo from that, q asks first. None of the
  game's keys then quits or deals another puzzle, except a y to the question about doing that. Ctrl-C
  is outside this rule, and quits at once.
- Any other key takes the question away and changes nothing else: not your board, cursor, undo,
  lesson step or menu choice, nor what's dealt next.
- After a key in play, whatever is held with it, the only message that can be left is one that this
  key can cause. That it isn't left over from an earlier press of such a key is only tested.
- A paste never changes your board, and never answers or dismisses a question. That needs a terminal
  that marks what's pasted, as most do. In any other, a paste acts as typed keys.

## What's checked as it runs
A puzzle is dealt only after the teacher has solved it. It's proved that no puzzle reaches the screen
without that check, so the one that you're playing can always be solved. That any puzzle passes the
check is only tested.

## What's only tested
- **The finder.** Every ring that it can start from is checked with big integers. On many seeds, it
  deals a puzzle of each kind in the menu, with the right size and bolt, and with a lesson that
  wastes at most 12 steps. In each kind, three runs deal all the same sets of tiles before any
  repeats. The menu's ranges of seats run from the fewest that a run deals to the most.
- **The shape of t's lesson:** that each step follows from the last and lists the guesses that it rests
  on, and that the fewest tiles and pointers are taken back.
- **The steps of the lesson in long division:** which clues get one, the reasons that numerators
  fail, how ties are broken, lowest terms, and each line's sum. Tests compare what it says with a
  plain model, on sampled positions of every kind of puzzle. No puzzle that could be dealt has a
  denominator over 32767, and test/run.py times the lesson on one that has that.
- **The words.** Tests read t's teacher's and the commentary's sentences back, and check their sums,
  carries, seats, reasons and fractions against a plain model. They use sampled positions of every
  kind of puzzle, and for the commentary, every way to lay out one ring of four seats.
- **The drawing.** Tests read the screen back, and compare its tiles, pointers, digits, leading
  zeros, carries, marks and tray with that model. They use every kind of puzzle, every ring size from
  4 to 22, each width at which the columns spread out, and each scroll position of a ring of 148.
  Of the colours, only those of marks, pointers and answers are checked.
- **The keys** and their messages, that only q and its answer act in a window that's too small, that
  a question leaves the words scrolled as they were, and that undo leads back through every position.
  test/run.py plays the built program on a ring of 148 seats.

## Where things are
| In src/ | |
|-|-|
| digits, arithmetic, columns, board | The rules, with their proofs |
| objections, reasoning, lesson, turning | What can be deduced, and the chain that's taught. proofs/ has the lemmas for objections |
| clues, long_division, numerators, division | The lesson in long division. repeating and proofs/ have its lemmas |
| fractions, finder | New rings |
| game, walkthrough, menu, app | What the keys change |
| words, commentary, teacher, division_words, help | What's said |
| scene, ring_view, sums_view, view, main | The screen |
| model, division_model, reading, screen, helpers (.tests only) | The plain models, the readers of sentences and screens, and sample positions |
