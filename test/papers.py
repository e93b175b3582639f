#!/usr/bin/env python3
"""Compares the built program's rounding, floors and papers with Python's decimal module, and times them."""
import math
import random
from decimal import Context, Decimal

from plain import acos, asin, atan, cos, cut_off, pi, rounded, set_places, sin, tan
from program import paper_answers


def random_value(rng):
    """Its digits often end in a half or carry, and it may be nudged either way from there."""
    digits = "".join(rng.choices("0145999", k=rng.randrange(6))) + rng.choice("15")
    number = f"{rng.choice('+-')}{digits}e{rng.randrange(-12, 12) * rng.choice([1, 1, 15])}"
    factor, truth = rng.choice([
        ("1", 1),
        ("1/7", Decimal(1) / 7),
        ("pi", pi()),
        ("(1 + pi * 1e-50)", 1 + pi() / 10**50),
        ("(1 - pi * 1e-50)", 1 - pi() / 10**50),
    ])
    return f"{number} * {factor}", Decimal(number) * truth


def random_question(rng):
    text, truth = random_value(rng)
    unit = rng.choice(["dp", "sf"])
    count = rng.randrange(rng.choice([7, 7, 100])) + (unit == "sf")
    return f"{text} to {count} {unit}", rounded(truth, count, unit)


set_places(400)
rng = random.Random(1)
questions = [random_question(rng) for _ in range(20_000)]
found = paper_answers([f"q{n} = {text}" for n, (text, _) in enumerate(questions)])
for (text, expected), answer in zip(questions, found, strict=True):
    assert answer == expected, (text, answer, expected)

# The model's seventh is only close, so it's rounded again to make a multiple of 7 come out whole.
values = [random_value(rng) for _ in range(10_000)]
for function in (math.floor, math.ceil):
    found = paper_answers([f"q{n} = {function.__name__}({text})" for n, (text, _) in enumerate(values)])
    for (text, truth), answer in zip(values, found, strict=True):
        assert answer == str(function(Context(prec=400).plus(truth))), (function, text, answer)

# Written out, these would double in length at each step. The last two start as fractions that do.
STEPS = [
    ("(# + cos(#))/2", lambda x: (x + cos(x)) / 2),
    ("# - (exp(#) - 2)/exp(#)", lambda x: x - (x.exp() - 2) / x.exp()),
    ("(# + 2/#)/2", lambda x: (x + 2 / x) / 2),
    ("3.7 * # * (1 - #)", lambda x: Decimal("3.7") * x * (1 - x)),
]
for template, step in STEPS:
    lines, truths = ["x0 = 0.3"], [Decimal("0.3")]
    for n in range(100):
        lines.append(f"x{n + 1} = {template.replace('#', f'x{n}')}")
        truths.append(step(truths[-1]))
    assert paper_answers(lines, "--sf", "300") == [rounded(x, 300, "sf") for x in truths], template

# This is only quick if the chain is worked out once, and not again for each of its steps.
lines = ["x0 = 1"] + [f"x{n + 1} = (x{n} + cos(x{n}))/2" for n in range(100)]
assert paper_answers(lines, "--digits", "30000")[-1].startswith("0.73908513321516064165")


def check_chain(start, template, step, count):
    """In the template, # is the last line's name and @ is the number of the step."""
    lines, truths = [f"x0 = {start}"], [Decimal(start)]
    for n in range(1, count + 1):
        lines.append(f"x{n} = {template.replace('#', f'x{n - 1}').replace('@', str(n))}")
        truths.append(step(truths[-1], Decimal(n)))
    assert paper_answers(lines, "--dp", "2") == [rounded(x, 2, "dp") for x in truths], template
    assert paper_answers(lines, "--sf", "9")[2:] == [rounded(x, 9, "sf") for x in truths[2:]], template

    # The first two lines may be exact.
    assert paper_answers(lines)[2:] == [cut_off(x, 50) for x in truths[2:]], template
    return rounded(truths[-1], 2, "dp")


set_places(0)
for start, template, step, count, last in [
    ("100", "# + 0.01*#*ln(1000/#)", lambda x, n: x + x * (1000 / x).ln() / 100, 365, "942.31"),
    ("0", "# + ln(@)", lambda x, n: x + n.ln(), 2000, "13206.52"),
    ("2", "ln(# + 2)", lambda x, n: (x + 2).ln(), 1000, "1.15"),
    ("1", "exp(-#)", lambda x, n: (-x).exp(), 1000, "0.57"),
    ("0.5", "acos(#/2)", lambda x, n: acos(x / 2), 365, "1.03"),
]:
    assert check_chain(start, template, step, count) == f"{last} (2 dp)"

# Each of these takes any positive number to another, so they can be put together in any way.
PARTS = [
    ("ln(# + 2)", lambda x: (x + 2).ln()),
    ("log(# + 5, 3)", lambda x: (x + 5).ln() / Decimal(3).ln()),
    ("exp(-#/(# + 3))", lambda x: (-x / (x + 3)).exp()),
    ("2^(1/(# + 1))", lambda x: 2 ** (1 / (x + 1))),
    ("sqrt(# + 3)", lambda x: (x + 3).sqrt()),
    ("cbrt(# + 2)", lambda x: (x + 2) ** (Decimal(1) / 3)),
    ("(2 + sin(#))", lambda x: 2 + sin(x)),
    ("(2 + cos(#))", lambda x: 2 + cos(x)),
    ("tan(1/(# + 1))", lambda x: tan(1 / (x + 1))),
    ("asin(1/(# + 2))", lambda x: asin(1 / (x + 2))),
    ("acos(1/(# + 2))", lambda x: acos(1 / (x + 2))),
    ("atan(#)", atan),
    ("(ceil(#)/(# + pi))", lambda x: math.ceil(x) / (x + pi())),
    ("(pi/(#^2 + 1))", lambda x: pi() / (x * x + 1)),
]

# These make a step of two parts, f and g. Some settle down, some grow and some die away.
SHAPES = [
    ("{f_of_g}", lambda f, g, x, n: f(g(x))),
    ("({f} + {g})/2", lambda f, g, x, n: (f(x) + g(x)) / 2),
    ("# + {f_of_n} * {g_of_n}", lambda f, g, x, n: x + f(n) * g(n)),
    ("# + {f}/@ + {g_of_n}", lambda f, g, x, n: x + f(x) / n + g(n)),
    ("1.05*# + {f_of_n}/{g_of_n}", lambda f, g, x, n: Decimal("1.05") * x + f(n) / g(n)),
    ("#/(1 + {f}/(@ + {g}))", lambda f, g, x, n: x / (1 + f(x) / (n + g(x)))),
    ("#/(1.1 + {f}*{g_of_n}/@)", lambda f, g, x, n: x / (Decimal("1.1") + f(x) * g(n) / n)),
]

# Whatever its steps are, a paper of a thousand takes seconds at most, and has the right answers.
parts = rng.sample(PARTS, len(PARTS)) + rng.sample(PARTS, len(PARTS))
for shape, step in 2 * SHAPES:
    (f_text, f), (g_text, g) = parts.pop(), parts.pop()
    template = shape.format(
        f=f_text,
        g=g_text,
        f_of_g=f_text.replace("#", g_text),
        f_of_n=f_text.replace("#", "@"),
        g_of_n=g_text.replace("#", "@"),
    )
    check_chain("0.7", template, lambda x, n: step(f, g, x, n), 1000)
