# Reviews

## 2027-01-07, at 9057395
One small bug, in when a message goes. No wrong sum or mark, no panic and no long wait was found.

### Bug
**A message about a tile stays through keys with Ctrl, Alt or Shift.**
- Input: `--seed 1`. Press 5, which says "This puzzle has no 5 tile". Then press Shift-Tab, Ctrl-←,
  Alt-A or Ctrl-A. Or get the message from `w`: press End, 7, Space, `w`, which says "This puzzle has
  no 1 tile", and then Shift-Tab.
- Right answer: the message goes. NOTES.md says that 'a message such as "This puzzle has no 5 tile"
  goes at the next key'. "Place the pointer of N×3 first" does go at Shift-Tab.
- What it did: the message stayed, in place of the commentary, until a plain key. Nothing is lost.

### For the owner to decide
- **`r` and then `q` loses a ring with no question.** With `--seed 1`, press End, 3, 2, 9, `r`, `q`:
  it quits at once. `r`, `n`, Enter deals a new ring, and `u` then has nothing to undo. NOTES.md says
  that an empty ring never asks, but `u` could still have brought this one back.
- **Nothing is saved,** so Ctrl-C or a closed terminal loses even a ring of 148 seats.
- **A terminal that doesn't mark pastes types them.** Sent as plain keys, 076923 fills the ring, and
  "on y va" replaces a half-finished one, as its n, space and y open the menu and answer the
  question. The program can't tell that from typing. Marked pastes were all refused.
- **`--base 6` alone doesn't start.** It says "found no short ring in base 6" and exits with 2. It
  doesn't say that `--length medium` would work.

### What was tried
- 228 games of random keys on the built program, six for each kind of puzzle, against a separate
  model in Python. Every tile, pointer, mark and worked digit agreed, through undo and 4,437 tiles
  written by `w`. So did `w`'s two messages, and digits that the tray had no tile for. Each game's
  ring from `/` was checked with big integers.
- Both lessons, and the words of their first 400 steps, from 76,000 random positions, and a search
  for the longest lesson. None panicked. The longest had 2,515 steps, and the slowest took 0.3 s.
- 25 deals in a row of seven medium and epic kinds. The slowest took 2 s, for base 16, epic.
- About 430 keys, stray bytes and mouse events, in play and at q's question. Apart from Ctrl-C, only
  y and Y at the question quit.
- Pastes of up to 20 MB, and with a pause of 6 s in the middle. Windows from 1×1 to 500 columns,
  resized at each question. Ctrl-Z at a question, a closed terminal, and odd options and seeds.

## 2027-01-07, at bc7cb56
A second review of the same code, looking where the first didn't. No new bug was found. The one above
hasn't been fixed.

### For the owner to decide
- **A paste that never ends takes every key, even Ctrl-C.** With `--seed 1`, press 0, and send
  `ESC[200~abc` with no end mark. Two minutes later, 7, q, y, Esc and Ctrl-C all did nothing, and
  nothing on the screen said why. Sending `ESC[201~` brought the game back, with its ring. README.md
  says that Ctrl-C always quits at once. But this needs a terminal that loses the mark, and the
  program can't tell those keys from more of the paste.
- **On a slow link, an arrow can place a tile.** With `--seed 1 --base 12`, press 1, 3, ←. Then send ↑
  as `ESC[` and, 0.1 s later, `A`. N goes from 13···· to 1A····, as if A had been typed. In base 16,
  a split ← places a D. A gap of 40 ms was safe, and one of 80 ms wasn't. `u` takes it back.
- **In tmux, the keypad's Enter does nothing** in a lesson. tmux sends it as Ctrl-J, which the menu
  ignores too. The keypad's 3 and `/` worked.
- **t's teacher never suggests a turn.** With `--seed 1 --base 15 --length epic`, press `t`, End,
  Enter, `<`, `t`, Tab. It lifts most of the 148 tiles, where one `>` would solve the ring. NOTES.md
  allows that, as it counts only what's taken back.

### What was tried
- On the built program, new rings of all 38 kinds, each until a set of tiles came again: 379 puzzles.
  A separate model with big integers found their 1,152 valid rings. Each was typed in, was accepted,
  and was given the right fraction.
- Both lessons from 1,516 positions near those rings, with tiles swapped, turned or missing, and stray
  pointers. `/` agreed with the model on the denominator, the numerators that work, the one that's
  taken and its ring. At each of the 1,255 dead ends, Tab led t's lesson to what's taken back, and
  that was the fewest pieces. Keeping that board, teaching again and undoing twice gave mine back.
- Every number of 4 to 7 digits in base 6. None has two multipliers, so there's truly no short ring.
- Scrolling the words after the help, the menu, a question, a click, Shift-Tab and a small window.
  They always still scrolled. A window that's too small loses the place in them.
- 20,000 turns of a ring of 148 seats, and undoing them all: under 1 ms a key, and 69 MB. Thirty
  lessons added nothing to that. A solved ring left for 40 s used under 1% of a core, and didn't grow.
- In base 16, where a stray letter would be a tile: the Linux console's and rxvt's odd keys, old mouse
  reports and a terminal's replies. None placed one. Nor, in base 10, did a paste whose start or end
  mark was split at any byte.
- SIGTERM, SIGINT, SIGHUP and SIGQUIT during a lesson, each of which put the terminal back. NO_COLOR,
  four other values of TERM, and pipes in and out.
