#!/usr/bin/env python3
"""Works out long answers with mpmath, and checks that test/long_answers.txt has their hashes.

This needs mpmath and takes minutes, so the gate only compares the program with that file. After a
change to the list below, write the file again with --write.
"""
import hashlib
import sys
from concurrent.futures import ProcessPoolExecutor
from pathlib import Path

from mpmath import acos, asin, atan, cbrt, cos, exp, floor, log, mp, mpf, pi, root, sin, sqrt, tan

RECORD = Path(__file__).parent.parent / "test" / "long_answers.txt"
PLACES = 100_000

# Each function's general method, then each shortcut, and then long fractions.
TRUTHS = {
    "pi": lambda: +pi,
    "1 / pi": lambda: 1 / pi,
    "sqrt(pi)": lambda: sqrt(pi),
    "exp(sqrt(2))": lambda: exp(sqrt(2)),
    "exp(-pi * sqrt(163))": lambda: exp(-pi * sqrt(163)),
    "ln(pi)": lambda: log(pi),
    "ln(11 / 13)": lambda: log(mpf(11) / 13),
    "sin(sqrt(2))": lambda: sin(sqrt(2)),
    "cos(10^40)": lambda: cos(10**40),
    "sin(pi / 10^30)": lambda: sin(pi / 10**30),
    "atan(-sqrt(5))": lambda: atan(-sqrt(5)),
    "asin(1 / pi)": lambda: asin(1 / pi),
    "acos(2/3)": lambda: acos(mpf(2) / 3),
    "pi^sqrt(2)": lambda: pi ** sqrt(2),
    "e": lambda: exp(1),
    "exp(16777215 / 16777213)": lambda: exp(mpf(16777215) / 16777213),
    "tan(0.7)": lambda: tan(mpf(7) / 10),
    "sin(-100)": lambda: sin(-100),
    "sin(37 * deg)": lambda: sin(37 * pi / 180),
    "cos(pi / 16777215)": lambda: cos(pi / 16777215),
    "log(5, 3)": lambda: log(5) / log(3),
    "ln(14 / 15)": lambda: log(mpf(14) / 15),
    "2^0.3": lambda: root(8, 10),
    "cbrt(pi)^-7": lambda: cbrt(pi) ** -7,
    "1 / 97": lambda: mpf(1) / 97,
    "-(22/7)^50 / 3^100": lambda: -((mpf(22) / 7) ** 50) / 3**100,
}


def record(expression):
    spare = 100
    mp.dps = PLACES + 2 * spare
    truth = TRUTHS[expression]()
    scaled, rest = divmod(int(floor(abs(truth) * 10 ** (PLACES + spare))), 10**spare)
    assert 10**10 < rest < 10**spare - 10**10, "the truth is too near a boundary to cut it off"
    digits = str(scaled).zfill(PLACES + 1)
    text = f"{'-' if truth < 0 else ''}{digits[:-PLACES]}.{digits[-PLACES:]}"
    return f"{hashlib.sha256(text.encode()).hexdigest()} {expression}\n"


sys.set_int_max_str_digits(0)
if __name__ == "__main__":
    with ProcessPoolExecutor() as pool:
        lines = "".join(pool.map(record, TRUTHS))
    if sys.argv[1:] == ["--write"]:
        RECORD.write_text(lines)
    assert RECORD.read_text() == lines, "the recorded hashes aren't mpmath's"
