#!/usr/bin/env python3
"""Compares the built program's exact answers with Python's fractions, in their lowest terms."""
import operator
import random
import sys
from fractions import Fraction

from program import printed

OPERATORS = {"+": operator.add, "-": operator.sub, "*": operator.mul, "/": operator.truediv}


def random_number(rng, shared):
    """Some are long enough for the transform, and most have a factor in common with others."""
    bits = rng.choice([4, 63, 64, 65, 128, 512, 4096, 9000])
    n = rng.choice([2**bits - 1, 2**bits, rng.getrandbits(bits) + 1]) * shared ** rng.randrange(3)
    return str(n), Fraction(n)


def random_expression(rng, depth, shared):
    if depth == 0:
        return random_number(rng, shared)
    (left, x), (right, y) = (random_expression(rng, depth - 1, shared) for _ in range(2))
    symbol = "/" if depth == 1 else rng.choice("+-*/" if y else "+-*")
    return f"({left} {symbol} {right})", OPERATORS[symbol](x, y)


def length(x):
    return len(str(max(abs(x.numerator), x.denominator)))


def expected(x, places):
    sign = "-" if x < 0 else ""
    if x.denominator == 1:
        return f"{x}\n"
    scaled, rest = divmod(abs(x.numerator) * 10**places, x.denominator)
    digits = str(scaled).zfill(places + 1)
    text = f"{sign}{digits[:-places]}.{digits[-places:]}"
    exactly = f"exactly {x}\n" if length(x) <= max(100, places) else ""
    return f"{text + '...' if rest else text.rstrip('0')}\n{exactly}"


sys.set_int_max_str_digits(0)
rng = random.Random(1)
for _ in range(400):
    text, truth = random_expression(rng, rng.randrange(1, 4), rng.getrandbits(100) + 1)
    power, places = rng.choice([1, 1, 2, -3] if truth else [1]), rng.choice([1, 17, 18, 19, 900])
    # A long fraction is only given exactly if as many places are asked for.
    for count in (places, length(truth**power)):
        assert printed(f"{text}^{power}", count) == expected(truth**power, count), (text, power, count)
