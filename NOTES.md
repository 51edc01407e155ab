# Notes

## Open questions about the spec
- **Is a question "on the screen" in a window too tiny to hold its words?** q's question has to be
  answerable in a small window, so the program shows as much of it as fits, and y still quits.

## Rules that must always hold
1. Every valid ring is accepted, whether or not it's the one the program had in mind, and no other
   ring is. The arithmetic is exact in the chosen base, however long the ring.
2. A column is marked wrong only when no possible carry could make it work. If what I've placed is
   part of a valid ring, nothing is marked against me.
3. No tile is ever lost or duplicated: each is in the tray or on one seat.
4. Every puzzle that I'm given can be solved.
5. The teacher never rules out something that would work, and its chain ends in a valid ring.
6. Leading zeros are shown like any other digit.
7. Apart from Ctrl-C, no keys make me quit or leave a half-finished ring unless I answer y to a
   question that's on the screen. My ring is half-finished when it isn't solved, and has a tile, or
   a pointer that isn't bolted. A board that a lesson is showing doesn't count.
8. Going back from a question changes nothing, not even which puzzles a seed deals afterwards.

## Other rules that a player would notice
- A "possible carry" is any that the multiplier can ever produce, whatever tiles are on the ring. A
  column that only has the wrong carry is marked ≠, and not wrong.
- The bases are 6 to 16, and a multiplier is one digit of the base, from 2 up.
- The tray has exactly one tile for each seat, and is never all zeros.
- A puzzle has three or four multipliers, or two if its ring has no more.
- N is always read from seat 1. Turning the ring moves the tiles and leaves the pointers.
- A ring that's too hard to reason out unaided has one pointer bolted in place. Long and epic rings
  always do. No tile is ever given.
- A puzzle is dealt only if its lesson wastes at most 12 steps on guesses that fail.
- Within a run, a set of tiles isn't dealt again while a fair puzzle of that kind has a new one.
- From a dead end, the teacher says so, shows why, and takes back the fewest tiles and pointers
  that it can.
- Both ends of each range of seats in the menu are sizes that really get dealt.
- Arithmetic is written in the puzzle's base. Seat numbers, counts and fractions are decimal.
- After a tile is placed, the cursor carries on the way it was last moved.
- Nothing asks if the ring is empty or solved, or if the kind that's chosen has no rings.
- Only y or Y goes ahead at a question. Any other key, even with Ctrl or Alt, just dismisses it, but
  Ctrl-C still quits, Ctrl-Z still suspends and Ctrl-L still redraws.
- A message such as "This puzzle has no 5 tile" goes at the next key, even a q that I go back from.
- While the window is too small to show the puzzle, only q and the answer to its question act. A
  question about a new ring waits until there's room again.
- A paste places nothing. In play, it says that pasting isn't supported, until my next key. On any
  other screen, at a question or in a window that's too small, it's ignored.
- Nothing is saved.
