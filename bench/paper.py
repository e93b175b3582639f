#!/usr/bin/env python3
"""Times builds of the calculator on the examination paper in paper.txt.

    bench/paper.py OLD NEW

Each line's expression is printed alone to 5,000 places, twenty times over. Then those that are
marked "scrolled" are scrolled a page at a time to place 100,000. The builds have to print the same
answers.
"""
import fcntl
import os
import pty
import re
import struct
import subprocess
import sys
import termios
import time
from pathlib import Path

PAPER = Path(__file__).with_name("paper.txt").read_text()
QUESTIONS = re.findall(r"^\w+ = (.*?)( +# scrolled)?$", PAPER, re.MULTILINE)
PRINTED = [expression for expression, _ in QUESTIONS]
SCROLLED = [expression for expression, mark in QUESTIONS if mark]
PLACES_PER_PAGE = 18 * 50
END_OF_FRAME = b"\x1b[?2026l"


def print_paper(program):
    runs = (subprocess.run([program, "-d", "5000", line], capture_output=True) for line in PRINTED)
    return [(run.returncode, run.stdout, run.stderr) for run in runs]


def read_frame(keyboard):
    frame = b""
    while not frame.endswith(END_OF_FRAME):
        frame += os.read(keyboard, 1 << 16)
    return frame


def wait_for_digits(keyboard):
    while True:
        frame = read_frame(keyboard)
        if frame.rfind(b"Working") < max(frame.rfind(b"settled"), frame.rfind(b"Exact")):
            return


def scroll(program, expression):
    """Returns the most memory that the program used, in KB."""
    keyboard, terminal = pty.openpty()
    fcntl.ioctl(terminal, termios.TIOCSWINSZ, struct.pack("4H", 24, 80, 0, 0))
    process = subprocess.Popen([program, "--scroll", expression], stdin=terminal, stdout=terminal)
    os.close(terminal)
    wait_for_digits(keyboard)
    for _ in range(100_000 // PLACES_PER_PAGE):
        os.write(keyboard, b"\x1b[6~")
        frame = read_frame(keyboard)
        if frame.rfind(b"Working") > frame.rfind(b"settled"):
            wait_for_digits(keyboard)

    status = Path(f"/proc/{process.pid}/status").read_text()
    os.write(keyboard, b"\x03")
    process.wait()
    os.close(keyboard)
    return int(status.partition("VmHWM:")[2].split()[0])


def timed(work):
    start = time.monotonic()
    return work(), time.monotonic() - start


answers = []
for program in sys.argv[1:]:
    papers, printing = timed(lambda: [print_paper(program) for _ in range(20)])
    peaks, scrolling = timed(lambda: [scroll(program, line) for line in SCROLLED])
    print(f"{program}: printing {printing:.2f} s, scrolling {scrolling:.2f} s, {max(peaks)} KB")
    answers += papers
assert all(paper == answers[0] for paper in answers), "the answers differ"
