#!/usr/bin/env python3
"""Checks every digit of the built program's answers at 100,000 places, and at many lengths below.

The hashes in long_answers.txt come from mpmath, by slow/against_mpmath.py. Once an answer has the
right hash, it's the truth for the shorter ones, whose lengths take them through each change of
method.
"""
import hashlib
from pathlib import Path

from program import printed

PLACES = 100_000

# Digits are written by halves from 700 places, and angles are turned from about 18,050.
EDGES = [*range(699, 702), *range(1399, 1402), *range(17_990, 18_070, 8)]


def digits(expression, places):
    line = printed(expression, places, max_seconds=None).splitlines()[0]
    assert line.endswith("..."), (expression, places)
    return line[:-3]


def lengths(offset):
    """Each is about a tenth longer than the last, and each offset gives different ones."""
    places = 1 + offset % 3
    while places < PLACES:
        yield places
        places += 1 + places * (80 + offset) // 1000


records = Path(__file__).with_name("long_answers.txt").read_text().splitlines()
assert records
for offset, record in enumerate(records):
    expected, expression = record.split(" ", 1)
    truth = digits(expression, PLACES)
    assert hashlib.sha256(truth.encode()).hexdigest() == expected, expression
    for places in [*lengths(offset), *EDGES]:
        assert digits(expression, places) == truth[: places - PLACES], (expression, places)
