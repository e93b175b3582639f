#!/usr/bin/env python3
"""Types into the built program, $PROGRAM, on a pseudo-terminal."""
import fcntl
import os
import pty
import signal
import struct
import subprocess
import termios

keyboard, terminal = pty.openpty()
fcntl.ioctl(terminal, termios.TIOCSWINSZ, struct.pack("4H", 24, 80, 0, 0))
program = subprocess.Popen([os.environ["PROGRAM"], "--scroll", "pi"], stdin=terminal, stdout=terminal)
os.close(terminal)


def give_up(*_):
    raise TimeoutError("the screen didn't show what was expected")


def press(keys, expected):
    os.write(keyboard, keys)
    screen = b""
    while expected not in screen:
        screen += os.read(keyboard, 4096)


signal.signal(signal.SIGALRM, give_up)
signal.alarm(40)
try:
    press(b"", b"1415926535")

    # This would take hours. The screen has to stay alive, and drop that work when it's not wanted.
    press(b"@500000000\r", b"Working")
    press(b"@10000\r", b"525637567")  # Escape codes come between groups, and before the mark.
    press(b"@500000000\r", b"Working")
    press(b"sqrt(2)\r", b"4142135623")
    press(b"@500000000\r", b"Working")
    press(b"\x1b", b"\x1b[?1049l")  # Esc quits, and the program leaves the alternate screen.
    assert program.wait() == 0
finally:
    program.kill()
