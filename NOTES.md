# Notes

## Open questions about the spec
- **Should one slip cost a half-finished ring?** q quits at once, even from a lesson or the help,
  and undo doesn't reach back past a new ring. On 148 seats that can lose a long sitting. The
  program could ask first, or save the puzzle.
- **Should a ring be pasted in?** The spec says single keys, so a paste is ignored, with no message.

## Rules that must always hold
1. Every valid ring is accepted, whether or not it's the one the program had in mind, and no other
   ring is. The arithmetic is exact in the chosen base, however long the ring.
2. A column is marked wrong only when no possible carry could make it work. If what I've placed is
   part of a valid ring, nothing is marked against me.
3. No tile is ever lost or duplicated: each is in the tray or on one seat.
4. Every puzzle that I'm given can be solved.
5. The teacher never rules out something that would work, and its chain ends in a valid ring.
6. Leading zeros are shown like any other digit.

## Other rules that a player would notice
- A "possible carry" is any that the multiplier can ever produce, whatever tiles are on the ring. A
  column that only has the wrong carry is marked ≠, and not wrong.
- The bases are 6 to 16, and a multiplier is one digit of the base, from 2 up.
- The tray has exactly one tile for each seat, and is never all zeros.
- A puzzle has three or four multipliers, or two if its ring has no more.
- N is always read from seat 1. Turning the ring moves the tiles and leaves the pointers.
- A ring that's too hard to reason out unaided has one pointer bolted in place. Long and epic rings
  always do. No tile is ever given.
- A puzzle is dealt only if its lesson wastes at most 12 steps on guesses that fail.
- Within a run, a set of tiles isn't dealt again while a fair puzzle of that kind has a new one.
- From a dead end, the teacher says so, shows why, and takes back the fewest tiles and pointers
  that it can.
- The menu's seat counts are bounds, so a kind may never deal its largest size.
- Arithmetic is written in the puzzle's base. Seat numbers, counts and fractions are decimal.
- After a tile is placed, the cursor carries on the way it was last moved.
- While the window is too small to show the puzzle, keys do nothing but quit.
- Nothing is saved. Quitting, or finding a new ring, drops the puzzle without asking.
