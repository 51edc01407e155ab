# Notes

## Rules that must always hold
1. Every valid ring is accepted, whether or not it's the one the program had in mind, and no other
   ring is. The arithmetic is exact in the chosen base, however long the ring, and leading zeros are
   shown like any other digit.
2. A column is marked wrong only when no possible carry could make it work. If what I've placed is
   part of a valid ring, nothing is marked against me.
3. No tile is ever lost or duplicated: each is in the tray or on one seat.
4. Every puzzle that I'm given can be solved, and from any position both lessons end in a valid ring.
5. t's teacher never rules out something that would work. At a dead end, it names a turn exactly when
   one would make all that I've placed part of a valid ring, and the turn that it names does so. My
   pointers count, and stay where they are.
6. In the lesson in long division, the numerators that are said to work give every valid ring of my
   puzzle, and no other. That lesson lifts as few of my pieces as possible.
7. `w` never lifts, moves or replaces a tile or a pointer. If what I've placed is part of a valid
   ring, it's still part of that ring afterwards. One `u` takes back all that a press wrote, and a
   press that writes nothing adds nothing to undo.
8. While I have work to lose, no key but Ctrl-C makes me quit or leave my ring, unless it's a y to a
   question that's on the screen. Going back from a question changes nothing, not even which puzzles
   a seed deals afterwards. I have work to lose if my ring is half-finished, or if it's empty, however
   it was emptied, and one `u` would bring back a half-finished one. A ring is half-finished when it
   isn't solved, and has a tile, or a pointer that isn't bolted. A lesson's board doesn't count.
9. In play, in a window that's large enough, no message such as "This puzzle has no 5 tile" outlasts
   my next key, whatever is held with it, and even if it's a q that I go back from.

## Other rules that a player would notice
### Puzzles
- A puzzle has three or four multipliers, or two if its ring has no more. Each is one digit of the
  base, from 2 up.
- The tray has exactly one tile for each seat, and is never all zeros.
- A ring that's too hard to reason out unaided has one pointer bolted in place. Long and epic rings
  always do. No tile is ever given.
- A puzzle is fair, and can be dealt, only if t's lesson wastes at most 12 steps on guesses that fail.
- Within a run, a set of tiles isn't dealt again while a fair puzzle of that kind has a new one.
- Both ends of each range of seats in the menu are sizes that really get dealt. Choosing a kind that
  has no rings does nothing.

### Play
- Turning the tiles leaves the pointers where they are.
- After a tile is placed, the cursor carries on the way it was last moved.
- Typing the tile that a seat already has only moves the cursor on, and adds nothing to undo.
- A "possible carry" is any that the multiplier can ever produce, whatever tiles are on the ring.
- Arithmetic is written in the puzzle's base. Seat numbers, counts and fractions are decimal.

### Questions, small windows and pastes
- Nothing asks unless I have work to lose. Only y or Y goes ahead. Any other key, even with Ctrl or
  Alt, just dismisses the question, but Ctrl-C also quits, Ctrl-Z suspends and Ctrl-L redraws.
- While the window is too small to show the puzzle, only q and the answer to its question act. So q
  takes a message away, and any other key leaves it. As much of q's question is shown as fits, and a
  question about a new ring waits until there's room again.
- In play, a paste gets the message that pasting isn't supported. On any other screen, at a question
  or in a window that's too small, it's ignored.

### Writing a product's worked digits
- `w` works from the units leftward, which decides who gets the last tile of a digit. It names the
  first digit that the tray lacked, in the words that typing it would get.
- A first column that spills shows ✗ or ≠ and no digit, so nothing is written for it.
- Without the pointer it says "Place the pointer of N×3 first". With it, but with no digit under any
  column, it says "N×3 has no digits to write", even on a solved ring.

### t's lesson
- From a dead end, the teacher says so, shows why, and takes back the fewest tiles and pointers that
  it can. Any turn that it names is on a line of its own, under step 1's heading.

### The lesson in long division
`/` opens it in play, even on a solved ring, with no noticeable pause. It never says "suppose". In
other bases it says that its sums are decimal, and names a digit over 9 as its tile too: "10, the
tile A". With base b and n seats, its steps are:
1. **The idea:** N, repeated for ever after the point, is a fraction.
2. **The denominator,** D, is the greatest common divisor of the clues. In order, they're
   k × b^t − 1 if N×k's pointer is bolted t seats from the end, counting its own; b^n − 1; and
   k^n − 1 for each multiplier, smallest first. The first gets a step, and so does each that lowers
   the divisor so far. A clue of over 20 digits is written only as its formula.
3. **The numerators** run from 1 to the last whose product with the largest multiplier is below D.
   One step counts them, lists all that work, explains the first 20 that fail and counts the rest.
   The reason is the first seat whose digit the tiles can't supply, or else the smallest product
   whose remainder never comes.
4. **The choice** is the working numerator whose ring keeps the most of my tiles and pointers, and
   the smallest on a tie, in lowest terms. If any of my pieces don't fit, one more step lifts them.
5. **The division** of that reduced fraction has a step for each seat, even one that I've filled.
6. **The pointers** have a step each, even a bolted one. N×k starts where the remainder being
   divided is k times the numerator. Of several such seats, mine is kept, or else the first is taken.
7. **Every column works.**

Tab goes on a step, and past any of the division that's next.
