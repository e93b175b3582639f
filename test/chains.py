#!/usr/bin/env python3
"""Checks and times papers whose lines build on each other, against Python's decimal module."""
import math
import random
from decimal import Decimal

from plain import acos, asin, atan, cos, cut_off, pi, rounded, set_places, sin, tan
from program import paper_answers


def chain(start, template, count):
    """In the template, # is the last line's name and @ is the number of the step."""
    steps = (template.replace("#", f"x{n - 1}").replace("@", str(n)) for n in range(1, count + 1))
    return [f"x{n} = {formula}" for n, formula in enumerate([start, *steps])]


def chain_truths(start, step, count):
    """`step` takes the last line's value and the number of the step."""
    truths = [Decimal(start)]
    for n in range(1, count + 1):
        truths.append(step(truths[-1], Decimal(n)))
    return truths


def check_chain(start, template, step, count):
    """Checks every line in each style, and returns the last one's answer to 2 places."""
    lines, truths = chain(start, template, count), chain_truths(start, step, count)
    assert paper_answers(lines, "--dp", "2") == [rounded(x, 2, "dp") for x in truths], template

    # The first two lines may be exact.
    assert paper_answers(lines, "--sf", "9")[2:] == [rounded(x, 9, "sf") for x in truths[2:]], template
    assert paper_answers(lines)[2:] == [cut_off(x, 50) for x in truths[2:]], template
    return rounded(truths[-1], 2, "dp")


# Written out, these would double in length at each step. The last two start as fractions that do.
set_places(400)
for template, step in [
    ("(# + cos(#))/2", lambda x, n: (x + cos(x)) / 2),
    ("# - (exp(#) - 2)/exp(#)", lambda x, n: x - (x.exp() - 2) / x.exp()),
    ("(# + 2/#)/2", lambda x, n: (x + 2 / x) / 2),
    ("3.7 * # * (1 - #)", lambda x, n: Decimal("3.7") * x * (1 - x)),
]:
    expected = [rounded(x, 300, "sf") for x in chain_truths("0.3", step, 100)]
    assert paper_answers(chain("0.3", template, 100), "--sf", "300") == expected, template

# This is only quick if the chain is worked out once, and not again for each of its steps.
found = paper_answers(chain("1", "(# + cos(#))/2", 100), "--digits", "30000")
assert found[-1].startswith("0.73908513321516064165")

# Long papers of one ordinary step, each with its last answer to 2 places.
set_places(0)
for start, template, step, count, last in [
    ("100", "# + 0.01*#*ln(1000/#)", lambda x, n: x + x * (1000 / x).ln() / 100, 365, "942.31"),
    ("0", "# + ln(@)", lambda x, n: x + n.ln(), 2000, "13206.52"),
    ("2", "ln(# + 2)", lambda x, n: (x + 2).ln(), 1000, "1.15"),
    ("1", "exp(-#)", lambda x, n: (-x).exp(), 1000, "0.57"),
    ("0.5", "acos(#/2)", lambda x, n: acos(x / 2), 365, "1.03"),
]:
    assert check_chain(start, template, step, count) == f"{last} (2 dp)"

# Each of these takes any positive number to another, so they can be put together in any way.
PARTS = [
    ("ln(# + 2)", lambda x: (x + 2).ln()),
    ("log(# + 5, 3)", lambda x: (x + 5).ln() / Decimal(3).ln()),
    ("exp(-#/(# + 3))", lambda x: (-x / (x + 3)).exp()),
    ("2^(1/(# + 1))", lambda x: 2 ** (1 / (x + 1))),
    ("sqrt(# + 3)", lambda x: (x + 3).sqrt()),
    ("cbrt(# + 2)", lambda x: (x + 2) ** (Decimal(1) / 3)),
    ("(2 + sin(#))", lambda x: 2 + sin(x)),
    ("(2 + cos(#))", lambda x: 2 + cos(x)),
    ("tan(1/(# + 1))", lambda x: tan(1 / (x + 1))),
    ("asin(1/(# + 2))", lambda x: asin(1 / (x + 2))),
    ("acos(1/(# + 2))", lambda x: acos(1 / (x + 2))),
    ("atan(#)", atan),
    ("(ceil(#)/(# + pi))", lambda x: math.ceil(x) / (x + pi())),
    ("(pi/(#^2 + 1))", lambda x: pi() / (x * x + 1)),
]

# These make a step of two parts, f and g. Some settle down, some grow and some die away.
SHAPES = [
    ("{f_of_g}", lambda f, g, x, n: f(g(x))),
    ("({f} + {g})/2", lambda f, g, x, n: (f(x) + g(x)) / 2),
    ("# + {f_of_n} * {g_of_n}", lambda f, g, x, n: x + f(n) * g(n)),
    ("# + {f}/@ + {g_of_n}", lambda f, g, x, n: x + f(x) / n + g(n)),
    ("1.05*# + {f_of_n}/{g_of_n}", lambda f, g, x, n: Decimal("1.05") * x + f(n) / g(n)),
    ("#/(1 + {f}/(@ + {g}))", lambda f, g, x, n: x / (1 + f(x) / (n + g(x)))),
    ("#/(1.1 + {f}*{g_of_n}/@)", lambda f, g, x, n: x / (Decimal("1.1") + f(x) * g(n) / n)),
]

# Whatever its steps are, a paper of a thousand takes seconds at most, and has the right answers.
rng = random.Random(1)
parts = rng.sample(PARTS, len(PARTS)) + rng.sample(PARTS, len(PARTS))
for shape, step in 2 * SHAPES:
    (f_text, f), (g_text, g) = parts.pop(), parts.pop()
    template = shape.format(
        f=f_text,
        g=g_text,
        f_of_g=f_text.replace("#", g_text),
        f_of_n=f_text.replace("#", "@"),
        g_of_n=g_text.replace("#", "@"),
    )
    check_chain("0.7", template, lambda x, n: step(f, g, x, n), 1000)
