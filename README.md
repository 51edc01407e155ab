# The Carousel of Digits

This is an arithmetic puzzle for the terminal. Some numbers keep their digits when they're
multiplied: 142857 × 3 = 428571, which is the same ring of digits read from one seat further on. The
program finds such rings in bases 6 to 16, with 4 to 148 seats, and sets them as puzzles. If you get
stuck, it teaches you how to go on.

You get an empty ring, a tray of digit tiles and two to four multipliers. The number N is read
clockwise from seat 1, and may begin with 0. Place the tiles so that every product can be read around
the ring, and put each product's pointer on the seat where it begins. Any ring that works is
accepted. In a harder puzzle, one pointer is bolted in place as a clue.

## A first game
Build the program, and start it in a terminal of at least 80×24.

    stet build
    tmp/main --seed 1

That deals the tiles 0 2 3 6 7 9, with ×3 and ×4. Type 076923, and the columns and carries fill in.
N×3 comes to 230769, which begins on seat 5, so press ←, ← and Space to put its pointer there.

```text
 The Carousel of Digits             seat      1  2  3  4  5  6
                 1                  N         0  7  6  9  2  3
            ⢀⡠⠤⠤ 0 ⠤⠤⢄⡀
         ⡠⠔⠉⠁   ↑N    ⠈⠉⠢⢄          carry     2  2  2  0  0  0
   6   ⡠⠊                 ⠑⢄   2   ▸N×3 ✓     2  3  0  7  6  9
       3                   7        from 5    ✓  ✓  ✓  ✓  ✓  ✓
     ⢰⠁       base 10       ⠈⡆
     ⢸                       ⡇      carry     3  2  3  0  1  0
     ⠸⡀          ×4         ⢀⠇      N×4       ·  ·  ·  ·  ·  ·
      [2]↙×3               6        from ?    3  0  7  6  9  2
   5   ⠑⢄                 ⡠⠊   3
         ⠑⠢⣀⡀         ⢀⣀⠔⠊
            ⠈⠑⠒⠒ 9 ⠒⠒⠊⠁
                 4
 tray  ·   ·   ·   ·   ·   ·
```

N×4 comes to 307692, which begins on seat 6. Press Tab to choose it, and then → and Space. The ring
is solved, and the program tells you that it's what repeats in 1/13. Press `n` for another, or `q` to
quit.

To start on another kind of ring, run something like `tmp/main --base 12 --length medium`. The lengths
are short, medium, long and epic, and the default is the shortest that the base has. If you name one
that the base lacks, the program lists those that it has, and exits with 2. A `--seed` deals the same
puzzles each time.

## How to play
| Key in play | What it does |
|-|-|
| ←, →, Home, End | Move around the ring |
| `0` to `9`, `a` to `f` | Place a tile |
| Backspace, Delete or `x` | Lift a tile |
| ↑, and ↓ or Tab | Choose the product above, and the one below |
| Space | Place or lift the chosen product's pointer |
| `w` | Write the digits that are under the chosen product onto the ring |
| `>` or `.`, and `<` or `,` | Turn all the tiles by one seat clockwise, and anticlockwise |
| `u`, `r` | Undo, and clear the ring |
| `t`, `/` | Open the lesson in reasoning, and the one in long division |
| PgUp, PgDn | Scroll the words |
| `n` | Open the menu of new rings |
| `?` or `h` | Open the help, which Esc closes |

In the menu, ← and → choose the length, and ↑ and ↓ the base. Enter or Space deals a ring, and Esc
goes back. On every screen, `q` quits, Ctrl-H is Backspace and Ctrl-J is Enter.

If your ring is half-finished, or is empty and one `u` away from that, quitting or dealing a new one
asks first. `y` goes ahead, and any other key goes back. Ctrl-C quits without asking.

A column is marked ✓ if it works, ✗ if no carry could make it work, and ≠ if it would work with
some other carry than the one it's getting. When a long ring's columns don't all fit, ! at the edge
means that one out of sight has ✗, and ≠ that the worst has ≠.

Once a product's pointer is placed, `w` puts each digit under its columns, in sight or not, on the
empty seat that the column's answer is read from. Digits that appear because of the new tiles wait
for your next press. It's no hint, and follows your tiles and pointer even if they're wrong. If the
tray has no tile for a digit, it leaves that seat empty and says so.

### The lessons
`t` teaches the chain of reasoning from where you are, a step at a time. If you're at a dead end that
turning the tiles would mend, it says so first: "A turn would keep every piece: go back and press < 3
times." It names the fewest presses, and `>` on a tie.

`/` teaches how to find the ring by long division, with no guessing. Every ring is what repeats in a
fraction. This lesson works out the denominator from the puzzle alone, tries each numerator, takes
the one whose ring keeps the most of what you've placed, and divides it out. Its sums are decimal in
every base.

| Key in a lesson | What it does |
|-|-|
| →, Space or `t` | Go on a step |
| ← or Backspace | Go back a step |
| Home, End | Go to the first step, and the last |
| Tab | Go on, past any run of column work or of division, or past the proof of a dead end |
| ↑, ↓, PgUp, PgDn | Scroll the words |
| Enter | Keep the board that's shown, which one `u` takes back |
| Esc | Go back to your own board |

## Limits
- Nothing is saved, so your ring is lost when the program ends.
- Pasting isn't supported. A terminal that doesn't mark what's pasted sends it as typed keys.
- If a paste's end mark is lost, it swallows every later key, even Ctrl-C.
- An arrow whose bytes arrive 80 ms apart, as on a slow link, is read as a letter. In bases over 10,
  that can place a tile.
- A key that the terminal library doesn't recognize, such as the keypad's 5 without Num Lock, never
  reaches the game. So a message that would go at your next key stays.
- Enter counts twice if your terminal sends it as CR LF, so in the menu it dismisses its own
  question. Space works there.

## What's proved
- **Rings.** A ring counts as solved exactly when it's full, every pointer is placed, and each
  multiplier times N equals the number that's read from its pointer, in any base and at any length.
- **Marks.** A column gets ✗ exactly when no carry below the multiplier could make it work, where
  nothing carries into the units or out of the first column. It gets ≠ exactly when some carry could,
  but none from the least to the most that N's digits to its right could give. For both, an empty seat
  may hold any digit of the base. It gets ✓ exactly when it has both its digits, its carry is settled,
  and it works. While what you've placed is part of a valid ring, no column gets ✗ or ≠.
- **Moves.** No tile is lost or duplicated. Placing, lifting, pointing, turning and clearing change
  just the pieces that they're meant to. No move changes a puzzle's tiles, its products or a bolted
  pointer, and nor does undo or keeping a lesson's board.
- **Writing.** `w` writes just the digits that were worked out before the press, and passes over one
  only if no tile is left for it. It disturbs nothing on the ring, nor the cursor, its heading or the
  chosen product, and it rules out no valid ring. One undo takes back all that it wrote.
- **Both lessons.** From any position of a puzzle that can be solved, they end in a valid ring, which
  has all that you've placed if any does. Working out their steps can't crash, unless it runs out of
  stack.
- **The lesson in reasoning.** It never rules out something that would work, and whatever it calls a
  dead end is one. At a dead end, it finds a turn exactly when one would make all your pieces part of
  a valid ring. That turn is the shortest, and clockwise on a tie.
- **The lesson in long division.** Each clue, times the fraction of any valid ring, is a whole number.
  The numerators that it finds to work write the tiles of every valid ring, and of no other. It keeps
  as many of your pieces as any valid ring could.
- **Questions.** While your ring is half-finished, or is empty and one undo from that, `q` asks first.
  None of the game's keys then quits or deals another puzzle, except a `y` to the question about doing
  that. Any other answer changes nothing in the game. Ctrl-C is outside this rule.
- **Messages and pastes.** After a key reaches the game in a window that's large enough, and not at a
  question, any message is one that this key can cause. A marked paste never changes your board, and
  never answers or dismisses a question.

That a puzzle can be solved is checked at every deal, by having the teacher solve it. It's proved that
no puzzle is played without passing that check.

## What's only tested
- **The keys.** Tests check that each key makes its own move, that no message is left over from an
  earlier key, that only `q` and its answer act in a window that's too small, that undo leads back
  through every position, and which column `w` gives the last tile of a digit to.
- **The drawing and the words.** Tests read the screen and its sentences back, and compare them with
  a plain model, on sampled positions of every kind of puzzle. Of the colours, they check only those
  of marks, pointers and answers.
- **The finder.** On many seeds, it deals every kind that the menu offers, with the right size and
  bolt and a lesson that wastes at most 12 steps. Tests also check that it doesn't repeat a set of
  tiles while it has a new one, and that the menu's ranges of seats are true.
- **The rest of the lessons.** In `t`'s, tests check the reasons, that each step follows from the last
  and lists its guesses, that the fewest pieces are taken back, and that step 1 alone names the turn.
  In long division, they check which clues get a step, why numerators fail, ties, lowest terms and
  each line's sum.
- **Speed.** test/run.py plays the built program on rings of up to 148 seats, and times the lesson in
  long division on a puzzle with the largest denominator, 32767.

## Working on it
`stet prove --thorough` checks the proofs, and `stet test --thorough --scripts` runs the tests.
NOTES.md has the rules that the program has to keep.

| In src/ | What's there |
|-|-|
| digits, arithmetic, columns, board | The rules, with their proofs |
| objections, reasoning, chain, turning | What can be deduced, and `t`'s lesson |
| divisors, clues, long_division, numerators, division | Fractions, and the lesson in long division |
| comparing | The pieces that a valid ring lacks, for both lessons |
| repeating, proofs/ | Lemmas |
| cycles, finder | The kinds of ring, and new puzzles |
| game, walkthrough, menu, app | What the keys change |
| words, commentary, teacher, division_words, help | What's said |
| scene, ring_view, sums_view, view, main | The screen |
| keyboard/ | Tests that press keys, with a file for each subject. They run the program with sittings, and name its keys with codes |
| model, division_model, reading, screen, helpers | For tests: the plain models, the readers of sentences and screens, and sample positions |
