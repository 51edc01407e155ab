# Notes

## Open questions about the spec
- **What is a "possible carry"?** It could mean any carry that the multiplier can ever produce, or
  only one that the tiles now on the ring produce. The program takes the first, more cautious,
  reading for its "wrong" mark. A column that would work with some other carry than the one it's
  getting has a different mark, which blames the carry.
- **Which bases and multipliers?** The spec names none. A multiplier is one digit of the base, from
  2 up, so each product is a short multiplication with one row of carries.

## Rules that must always hold
1. Every valid ring is accepted, whether or not it's the one the program had in mind, and no other
   ring is. The arithmetic is exact in the chosen base, however long the ring.
2. A column is marked wrong only when no possible carry could make it work. If what I've placed is
   part of a valid ring, nothing is marked against me.
3. No tile is ever lost or duplicated: each is in the tray or on one seat.
4. Every puzzle that I'm given can be solved.
5. The teacher never rules out something that would work, and its chain ends in a valid ring.
6. Leading zeros are shown like any other digit.
