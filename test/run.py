#!/usr/bin/env python3
"""Plays the built program, $PROGRAM, on a pseudo-terminal, up to its longest ring.

It gets a ring from each lesson and checks it with Python's integers. It grows an epic ring from one
tile with w. Then it clears the board and types a ring in by hand, going back from both questions on
the way. Last, it turns the longest ring, and follows the teacher's advice to turn it back.
"""
import fcntl
import os
import pty
import re
import select
import struct
import subprocess
import termios
import time

ROWS, COLUMNS = 24, 320  # Wide enough for the longest ring to fit on one line.
HOME, END, RIGHT, DOWN = "\x1b[H", "\x1b[F", "\x1b[C", "\x1b[B"
PIECE = re.compile(r"\x1b\[([0-9;?<>=]*)[ -/]*([@-~])|\x1b\].*?(?:\x07|\x1b\\)|([ -\U0010ffff])")


def screen_of(output):
    """Plays back the little that the program uses of a terminal: moving, erasing and text."""
    cells, row, column = {}, 0, 0
    for numbers, command, letter in PIECE.findall(output.decode(errors="replace")):
        if letter:
            cells[row, column] = letter
            column += 1
        elif command == "H":
            row, column = (int(n or 1) - 1 for n in (numbers.split(";") + [""])[:2])
        elif command == "K":
            cells = {at: c for at, c in cells.items() if at[0] != row or at[1] < column}
    return "\n".join("".join(cells.get((r, c), " ") for c in range(COLUMNS)) for r in range(ROWS))


def play(base, length, seed, seats):
    keyboard, terminal = pty.openpty()
    fcntl.ioctl(terminal, termios.TIOCSWINSZ, struct.pack("4H", ROWS, COLUMNS, 0, 0))
    options = ["--base", str(base), "--length", length, "--seed", str(seed)]
    program = subprocess.Popen([os.environ["PROGRAM"], *options], stdin=terminal, stdout=terminal)
    os.close(terminal)
    output = bytearray()

    def press(keys, until):
        unsent = keys.encode()
        while unsent or until not in screen_of(output):
            readable, writable, _ = select.select([keyboard], [keyboard] if unsent else [], [], 60)
            assert readable or writable, f"it didn't show {until}, but\n{screen_of(output)}"
            while select.select([keyboard], [], [], 0)[0]:
                output.extend(os.read(keyboard, 1 << 16))
            if writable:
                unsent = unsent[os.write(keyboard, unsent[:1024]):]
        return screen_of(output)

    def keep_the_lessons_ring():
        solved = press(f"{END}\r", until="own seat.")
        ring = re.search(r"N = (\w+)", solved)[1]
        multipliers = [int(digit, base) for digit in re.findall(r"N×(\w) ✓", solved)]
        starts = [int(seat) - 1 for seat in re.findall(r"from (\d+)", solved)]
        assert len(ring) == seats and len(multipliers) == len(starts) >= 2, solved
        for multiplier, start in zip(multipliers, starts):
            assert multiplier * int(ring, base) == int(ring[start:] + ring[:start], base), solved
        press("r", until="An empty ring")
        return ring, starts

    def grow_from_the_units(ring, starts):
        bolted = starts.index(seats - 1)
        press(f"{END}{ring[-1]}{DOWN * bolted}{'w' * (seats - 1)}", until=f"N = {ring}")
        press("w", until="has no digits to write")
        press(f"r{HOME}{DOWN * (len(starts) - bolted)}", until="An empty ring")

    def first_step_after(keys):
        """Returns step 1 of t's lesson, and how long it took to open."""
        press(keys + "?", until="How to play")
        press("\n", until="Space pointer")  # Ctrl-J is Enter.
        began = time.monotonic()
        shown = press("t", until="back to mine")
        wait = time.monotonic() - began
        press("\x1b", until="Space pointer")
        return shown, wait

    def turn_and_ask_the_way_back():
        advice, one_try = first_step_after("<")
        assert "go back and press > once." in advice, advice

        # No turn mends a pointer on seat 1, so the teacher has to try them all.
        advice, every_try = first_step_after(f"{HOME} ")
        assert "A turn" not in advice, advice
        assert every_try - one_try < 1, "looking for a turn added a pause"
        press("u>", until="Solved!")

    try:
        press("", until=f"An empty ring of {seats} seats")
        began = time.monotonic()
        press("/", until="step 1 of")
        assert time.monotonic() - began < 1, "the lesson in long division was slow to open"
        keep_the_lessons_ring()

        press("t", until="step 1 of")
        ring, starts = keep_the_lessons_ring()
        if length == "epic":
            grow_from_the_units(ring, starts)

        # A bolted pointer refuses to move, and is where it should be already.
        pointers = "".join(f"{HOME}{RIGHT * start} {DOWN}" for start in starts)
        press(ring + "q", until="Quit and lose this ring?")
        press("qn\r", until="Start a new ring and lose this one?")
        press("n\x1b", until="q quit")
        press(pointers, until="Solved!")
        if seats == 148:
            turn_and_ask_the_way_back()

        os.write(keyboard, b"q")
        try:
            while os.read(keyboard, 1 << 16):
                pass
        except OSError:
            pass  # On Linux, this is how a read says that the program has closed the terminal.
        assert program.wait() == 0
    finally:
        program.kill()


play(base=10, length="short", seed=3, seats=6)
play(base=16, length="medium", seed=15, seats=15)  # This has the most numerators to try.
play(base=10, length="epic", seed=1, seats=44)
play(base=15, length="epic", seed=1, seats=148)
