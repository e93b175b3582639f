"""What the scripts share: plain series in Python's decimal module, and running $PROGRAM."""
import os
import subprocess
import time
from decimal import Decimal, getcontext
from functools import cache


def sin(x):
    x %= 2 * pi()
    total, term, k = 0, x, 1
    while total + term != total:
        total += term
        term *= -x * x / ((k + 1) * (k + 2))
        k += 2
    return total


def atan(x):
    for _ in range(20):
        x /= 1 + (1 + x * x).sqrt()
    total, power, k = 0, x, 1
    while total + power / k != total:
        total += power / k
        power *= -x * x
        k += 2
    return total * 2**20


@cache
def pi():
    return 4 * atan(Decimal(1))


def set_places(places):
    getcontext().prec = places + 150
    pi.cache_clear()


def printed(expression, places):
    start = time.monotonic()
    command = [os.environ["PROGRAM"], "--digits", str(places), "--", expression]
    run = subprocess.run(command, capture_output=True, text=True)
    assert run.returncode == 0, (expression, places, run.stderr)
    assert time.monotonic() - start < 5, f"{expression} was slow"
    return run.stdout


def check(expression, truth, places):
    whole, _, rest = f"{truth:f}".partition(".")
    expected = f"{whole}.{rest[:places]}" if places else whole
    assert printed(expression, places) == f"{expected}...\n", (expression, places, truth)
