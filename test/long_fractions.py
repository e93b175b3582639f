#!/usr/bin/env python3
"""Times the built program on short expressions whose exact fractions are very long."""
import os
from decimal import Decimal

from plain import set_places
from program import run


def timed(*arguments):
    start = os.times().children_user
    printed = run(*arguments)
    return printed, os.times().children_user - start


# Pi is the yardstick, so that the limit suits any machine and any build.
limit = 15 * timed("--digits", "1000000", "pi")[1]

# Each way to a fraction's lowest terms, with parts of about half a million digits.
set_places(50)
x, y = Decimal(3) ** 1_000_000, Decimal(7) ** 564_575
for template, truth in [
    ("(1 + 1e-5)^1e5 * (1 - 1e-5)^1e5", (1 - Decimal("1e-10")) ** 10**5),
    ("{x} / {y}", x / y),
    ("1 / {x} + 1 / {y} + 1/3", Decimal(1) / 3),
    ("{x} * pi / ({y} * pi)", x / y),
]:
    expression = template.format(x="3^1000000", y="7^564575")
    printed, seconds = timed(expression)
    assert printed.startswith(f"{truth:f}"[:52] + "..."), expression
    assert seconds < limit, f"{expression} took {seconds:.1f} s, and may take {limit:.1f}"
