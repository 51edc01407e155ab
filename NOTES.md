# Notes

## Open questions about the spec
- **Should a key that's typed into a window that's too small take a message away?** Rule 15 says "in
  play", and such a window isn't taken to be that, since only q acts there. So the message is still
  there once the window is large again.

## Rules that must always hold
1. Every valid ring is accepted, whether or not it's the one the program had in mind, and no other
   ring is. The arithmetic is exact in the chosen base, however long the ring.
2. A column is marked wrong only when no possible carry could make it work. If what I've placed is
   part of a valid ring, nothing is marked against me.
3. No tile is ever lost or duplicated: each is in the tray or on one seat.
4. Every puzzle that I'm given can be solved.
5. The teacher never rules out something that would work, and its chain ends in a valid ring.
6. Leading zeros are shown like any other digit.
7. Apart from Ctrl-C, no keys make me quit or leave a half-finished ring unless I answer y to a
   question that's on the screen. My ring is half-finished when it isn't solved, and has a tile, or
   a pointer that isn't bolted. An empty ring counts too if one `u` would bring back a half-finished
   one, however it was emptied. A board that a lesson is showing doesn't count.
8. Going back from a question changes nothing, not even which puzzles a seed deals afterwards.
9. In the lesson in long division, the numerators that are said to work give every valid ring of my
   puzzle, and no other.
10. From any position, that lesson ends in a valid ring, and lifts as few of my pieces as possible.
11. `w` never lifts, moves or replaces a tile or a pointer that's on the ring.
12. If what I've placed is part of a valid ring, it's still part of that ring after `w`.
13. One `u` takes back all that a press of `w` wrote, and a press that writes nothing adds nothing to
    undo.
14. At a dead end, t's teacher names a turn exactly when one would make all that I've placed part of
    a valid ring, and the turn that it names does so. My pointers count, and stay where they are.
15. In play, no message such as "This puzzle has no 5 tile" outlasts my next key, whatever is held
    with it, and even if it's a q that I go back from.

## Other rules that a player would notice
- A "possible carry" is any that the multiplier can ever produce, whatever tiles are on the ring. A
  column that only has the wrong carry is marked ≠, and not wrong.
- The bases are 6 to 16, and a multiplier is one digit of the base, from 2 up.
- The tray has exactly one tile for each seat, and is never all zeros.
- A puzzle has three or four multipliers, or two if its ring has no more.
- N is always read from seat 1. Turning the ring moves the tiles and leaves the pointers.
- A ring that's too hard to reason out unaided has one pointer bolted in place. Long and epic rings
  always do. No tile is ever given.
- A puzzle is dealt only if t's lesson wastes at most 12 steps on guesses that fail.
- Within a run, a set of tiles isn't dealt again while a fair puzzle of that kind has a new one.
- From a dead end, t's teacher says so, shows why, and takes back the fewest tiles and pointers
  that it can. It does so even if it names a turn, which it does on a line of its own, under step 1's
  heading.
- Both ends of each range of seats in the menu are sizes that really get dealt.
- Arithmetic is written in the puzzle's base. Seat numbers, counts and fractions are decimal, and so
  are the sums of the lesson in long division. In other bases it says so, and names a digit over 9
  as its tile too: "10, the tile A".
- After a tile is placed, the cursor carries on the way it was last moved.
- Nothing asks if the ring isn't half-finished, or if the kind that's chosen has no rings.
- Only y or Y goes ahead at a question. Any other key, even with Ctrl or Alt, just dismisses it, but
  Ctrl-C still quits, Ctrl-Z still suspends and Ctrl-L still redraws.
- While the window is too small to show the puzzle, only q and the answer to its question act. A
  question about a new ring waits until there's room again.
- In a window too tiny for the words of q's question, as much is shown as fits, and y still quits.
- A paste places nothing. In play, it says that pasting isn't supported, until my next key. On any
  other screen, at a question or in a window that's too small, it's ignored.
- Nothing is saved.

### Writing a product's worked digits
- In play, `w` puts each digit that's shown under a column of the chosen product, in sight or not, on
  the empty seat that the column's answer is read from. In a lesson or the menu it does nothing.
- It works from the units leftward, which decides who gets the last tile of a digit. If the tray has no
  tile for a digit, it leaves that seat empty and writes the rest. It then names the first digit that
  it lacked, in the words that typing it would get, such as "This puzzle has no 1 tile".
- A first column that spills shows ✗ or ≠ and no digit, so nothing is written for it.
- Digits that appear because of the new tiles wait for the next press.
- It follows my tiles and the pointer, bolted or not, even where they lead to no valid ring.
- The cursor, the way that it's heading and the chosen product stay as they were.
- Without the pointer it says "Place the pointer of N×3 first". With it, but with no digit under any
  column, it says "N×3 has no digits to write", even on a solved ring.

### The lesson in long division
`/` opens it in play, even on a solved ring, with no noticeable pause. It finds the fraction from the
puzzle alone, is exact, and never says "suppose". With base b and n seats, its steps are:
1. **The idea:** N, repeated for ever after the point, is a fraction.
2. **The denominator,** D, is the greatest common divisor of the clues. In order, they're
   k × b^t − 1 if N×k's pointer is bolted t seats from the end, counting its own; b^n − 1; and
   k^n − 1 for each multiplier, smallest first. The first gets a step, and so does each that lowers
   the divisor so far. A clue of over 20 digits is written only as its formula.
3. **The numerators** run from 1 to the last whose product with the largest multiplier is below D.
   One step counts them, lists all that work, explains the first 20 that fail and counts the rest.
   The reason is the first seat whose digit the tiles can't supply, or else the smallest product
   whose remainder never comes.
4. **The choice** is the working numerator whose ring keeps the most of my tiles and pointers, and
   the smallest on a tie, in lowest terms. If any of my pieces don't fit, one more step lifts them.
5. **The division** of that reduced fraction has a step for each seat, even one that I've filled.
6. **The pointers** have a step each, even a bolted one. N×k starts where the remainder being
   divided is k times the numerator. Of several such seats, mine is kept, or else the first is taken.
7. **Every column works.**

Its keys are those of t's lesson, so t steps on and `/` does nothing. Tab goes on a step, and past
any of the division that's next. So from the step before the division, it passes over all of it.
