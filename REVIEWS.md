# Reviews

## 2027-01-07, at 9057395
One small bug, in when a message goes. No wrong sum or mark, no panic and no long wait was found.

### Bug
**A message about a tile stays through keys with Ctrl, Alt or Shift.**
- Input: `--seed 1`. Press 5, which says "This puzzle has no 5 tile". Then press Shift-Tab, Ctrl-←,
  Alt-A or Ctrl-A. Or get the message from `w`: press End, 7, Space, `w`, which says "This puzzle has
  no 1 tile", and then Shift-Tab.
- Right answer: the message goes. NOTES.md says that 'a message such as "This puzzle has no 5 tile"
  goes at the next key'. "Place the pointer of N×3 first" does go at Shift-Tab.
- What it did: the message stayed, in place of the commentary, until a plain key. Nothing is lost.

### For the owner to decide
- **`r` and then `q` loses a ring with no question.** With `--seed 1`, press End, 3, 2, 9, `r`, `q`:
  it quits at once. `r`, `n`, Enter deals a new ring, and `u` then has nothing to undo. NOTES.md says
  that an empty ring never asks, but `u` could still have brought this one back.
- **Nothing is saved,** so Ctrl-C or a closed terminal loses even a ring of 148 seats.
- **A terminal that doesn't mark pastes types them.** Sent as plain keys, 076923 fills the ring, and
  "on y va" replaces a half-finished one, as its n, space and y open the menu and answer the
  question. The program can't tell that from typing. Marked pastes were all refused.
- **`--base 6` alone doesn't start.** It says "found no short ring in base 6" and exits with 2. It
  doesn't say that `--length medium` would work.

### What was tried
- 228 games of random keys on the built program, six for each kind of puzzle, against a separate
  model in Python. Every tile, pointer, mark and worked digit agreed, through undo and 4,437 tiles
  written by `w`. So did `w`'s two messages, and digits that the tray had no tile for. Each game's
  ring from `/` was checked with big integers.
- Both lessons, and the words of their first 400 steps, from 76,000 random positions, and a search
  for the longest lesson. None panicked. The longest had 2,515 steps, and the slowest took 0.3 s.
- 25 deals in a row of seven medium and epic kinds. The slowest took 2 s, for base 16, epic.
- About 430 keys, stray bytes and mouse events, in play and at q's question. Apart from Ctrl-C, only
  y and Y at the question quit.
- Pastes of up to 20 MB, and with a pause of 6 s in the middle. Windows from 1×1 to 500 columns,
  resized at each question. Ctrl-Z at a question, a closed terminal, and odd options and seeds.
