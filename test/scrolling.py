#!/usr/bin/env python3
"""Types into the built program, $PROGRAM, on a pseudo-terminal."""
import fcntl
import os
import pty
import signal
import struct
import subprocess
import termios

from program import PROGRAM

# This is too small to show before place 20,000, and takes most of an hour to reach the limit.
SLOW = " + " + "sin(" * 100 + "1" + ")" * 100 + " / 1e20000"

keyboard, terminal = pty.openpty()
fcntl.ioctl(terminal, termios.TIOCSWINSZ, struct.pack("4H", 24, 80, 0, 0))
command = [PROGRAM, "--scroll", "pi" + SLOW]
program = subprocess.Popen(command, stdin=terminal, stdout=terminal)
os.close(terminal)


def give_up(*_):
    raise TimeoutError("the screen didn't show what was expected")


def press(keys, expected):
    os.write(keyboard, keys)
    screen = b""
    while expected not in screen:
        screen += os.read(keyboard, 4096)


signal.signal(signal.SIGALRM, give_up)
signal.alarm(40)
try:
    press(b"", b"1415926535")

    # The screen has to stay alive during long work, and drop that work when it's not wanted.
    press(b"@10000000\r", b"Working")
    press(b"@10000\r", b"525637567")  # Escape codes come between groups, and before the mark.
    press(b"@10000000\r", b"Working")
    press(b"1/7\r", b"1428571428")
    press(b"@10000000000\r", b"10000000.")
    press(b"@10000000\r", b"limit:")
    press(f"sqrt(2){SLOW}\r".encode(), b"4142135623")
    press(b"@10000000\r", b"Working")
    press(b"\x1b", b"\x1b[?1049l")  # Esc quits, and the program leaves the alternate screen.
    assert program.wait() == 0
finally:
    program.kill()
