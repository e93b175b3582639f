#!/usr/bin/env python3
"""Compares the built program, $PROGRAM, with Python's decimal module, and times it."""
import random
from decimal import Decimal

from plain import atan, cos, pi, set_places, sin, tan
from program import check

# Each of these takes positive numbers to a positive number, so they can be nested freely.
UNARY = [
    ("sqrt({})", lambda x: x.sqrt()),
    ("cbrt({})", lambda x: (x.ln() / 3).exp()),
    ("exp(sin({}) * 40)", lambda x: (sin(x) * 40).exp()),
    ("ln({})^2", lambda x: x.ln() ** 2),
    ("log({} + 1)", lambda x: (x + 1).log10()),
    ("(1 + cos({}))", lambda x: 1 + cos(x)),
    ("tan({})^2", lambda x: tan(x) ** 2),
    ("atan({})", atan),
    ("acos(1 / (1 + {}))", lambda x: atan((x * x + 2 * x).sqrt())),
]
BINARY = [
    ("({} + {})", lambda x, y: x + y),
    ("({} - {} / 7)^2", lambda x, y: (x - y / 7) ** 2),
    ("({} * {})", lambda x, y: x * y),
    ("({} / {})", lambda x, y: x / y),
    ("(({})^sin({}))", lambda x, y: x ** sin(y)),
]


def random_expression(rng, depth):
    if depth == 0:
        number = f"{rng.randrange(1, 10**6)}e{rng.randrange(-12, 4)}"
        return f"({number} * pi + 1e-9)", Decimal(number) * pi() + Decimal("1e-9")
    template, function = rng.choice(UNARY + BINARY)
    texts, truths = zip(*(random_expression(rng, depth - 1) for _ in range(template.count("{}"))))
    return template.format(*texts), function(*truths)


set_places(300)
rng = random.Random(1)
for _ in range(300):
    text, truth = random_expression(rng, 3)
    sign = rng.choice([1, -1])
    check(f"{sign} * {text}", sign * truth, rng.randrange(1, 200))

set_places(5000)
two = Decimal(2)
check("pi", pi(), 5000)
check("exp(pi * sqrt(163))", (pi() * Decimal(163).sqrt()).exp(), 5000)
check("ln(2) - atan(sqrt(2))", two.ln() - atan(two.sqrt()), 5000)
check("sin(10^40) / cos(2)", sin(Decimal(10) ** 40) / cos(two), 5000)
