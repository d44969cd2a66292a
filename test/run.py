#!/usr/bin/env python3
"""Writes a trace file, and types into the built program, PROGRAM, on a terminal of its own."""
import fcntl
import math
import os
import pty
import re
import select
import struct
import subprocess
import termios
import time


def write_trace(name, samples, step_microns):
    """A 2 µm wave every 0.1 mm, whose Ra is 1.273 µm, on a slope, with a scratch at 2.075 mm."""
    with open(name, "w") as file:
        file.write("x (mm),z (um)\n")
        for i in range(samples):
            x = i * step_microns
            scratch = 9 * max(1 - abs(x - 2075) / 5, 0)
            file.write(f"{x / 1000:.5f},{2 * math.sin(math.tau * x / 100) + x / 500 - scratch:.3f}\n")


def drawn(output):
    """On a blank row, the program moves the cursor in place of writing a space."""
    return re.sub(r"\x1b\[\d+;\d+H", " ", output.decode(errors="replace"))


def play(arguments, steps):
    """Types each step's keys, waits for each of its texts to be drawn, and then quits."""
    terminal, inner = pty.openpty()
    fcntl.ioctl(inner, termios.TIOCSWINSZ, struct.pack("HHHH", 24, 80, 0, 0))
    child = subprocess.Popen([os.environ["PROGRAM"], *arguments], stdin=inner, stdout=inner,
                             env={**os.environ, "TERM": "xterm-256color"})
    try:
        for keys, texts in steps:
            os.write(terminal, keys.encode())
            output, deadline = b"", time.monotonic() + 50
            while not all(text in drawn(output) for text in texts):
                assert child.poll() is None and time.monotonic() < deadline, (texts, drawn(output))
                if select.select([terminal], [], [], 0.1)[0]:
                    output += os.read(terminal, 65536)

        os.write(terminal, b"q")
        deadline = time.monotonic() + 10
        while child.poll() is None and time.monotonic() < deadline:
            if select.select([terminal], [], [], 0.1)[0]:
                os.read(terminal, 65536)
        assert child.poll() == 0, "it didn't end cleanly"
    finally:
        child.kill()


write_trace("shaft.csv", 4800, 1)
play(["shaft.csv", "--feed", "0.1", "--limit", "0.8"], [
    ("", ["TOO ROUGH", "Ra 1.28", "5 × 800 used of 4800", "FROM THE FEED", "at 2.0750 mm"]),
    ("mm", ["3.00 turns"]),
    ("+\x1b[A", ["H ×40 ", "V ×1600 "]),
    ("c", ["cutoff 2.5 mm", "NOT MEASURED"]),
])

# A million samples, which is 100 mm at a tenth of a micron.
write_trace("long.csv", 1_000_000, 0.1)
play(["long.csv", "--feed", "0.1", "--limit", "1.6"], [
    ("", ["WITHIN LIMIT", "Ra 1.27", "124 × 8000 used of 1000000", "every 0.1000 mm"]),
    ("s", ["1 of 1", "B at 2.0750 mm"]),
    ("+++++", ["H ×10 "]),
    ("c", ["39 × 25000 used of 1000000"]),
    ("\x1b[H \x1b[Fr", ["0.0000 to 99.9999 mm", "Ra 1.27", "from 975000 of 999999 samples"]),
    (" s", ["2.0750 to 99.9999 mm", "from 950000 of 979249 samples"]),
    ("w", ["no change needed"]),
])

# Marks under a stronger wave, from a feed that has hundreds of lower ones to try.
with open("chatter.txt", "w") as file:
    for i in range(1_000_000):
        x = i / 1000
        file.write(f"{3 * math.sin(math.tau * x / 3.9) + 4 * math.sin(math.tau * x / 0.53):.3f}\n")
play(["chatter.txt", "--um", "--step", "1", "--feed", "3.9", "--limit", "2.85", "--nose", "0.2"], [
    ("", ["TOO ROUGH", "NOT THE FEED"]),
    ("w", ["every 3.9000 mm", "every 0.5300 mm", "feed 1.8", "or nose 1.2 mm"]),
])

# As many scratches as a million samples can hold.
with open("teeth.txt", "w") as file:
    file.write("1\n-1\n" * 500_000)
play(["teeth.txt", "--um", "--step", "0.1", "--feed", "0.1", "--limit", "1.6", "--scratch", "0.5"], [
    ("", ["496000 found"]),
    ("s", ["1 of 496000"]),
    ("w", ["100%", "no change needed"]),
])
