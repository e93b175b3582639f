#!/usr/bin/env python3
"""Tries the built program on both sides of each limit at which it changes its method."""
import re
from decimal import Decimal

from plain import acos, asin, atan, cos, pi, set_places, sin, tan
from program import check


def truth_of(expression):
    """Python reads an expression as the program does, apart from its numbers and its ^."""
    code = re.sub(r"\d+", r"Decimal(\g<0>)", expression).replace("^", "**")
    names = {"pi": pi(), "deg": pi() / 180, "e": Decimal(1).exp(), "Decimal": Decimal}
    names |= {"sqrt": Decimal.sqrt, "exp": Decimal.exp, "ln": Decimal.ln, "log": Decimal.log10}
    names |= {"sin": sin, "cos": cos, "tan": tan, "asin": asin, "acos": acos, "atan": atan}
    return eval(code, names)


def each(templates, values):
    return [template.replace("#", f"({value})") for template in templates for value in values]


def around(*limits):
    return [limit + step for limit in limits for step in (-1, 0, 1)]


CIRCULAR = ["sin(#)", "cos(-#)"]
SUMMED = [*CIRCULAR, "exp(#)", "exp(-#)"]

EDGES = [
    # A fraction has shortcuts if its parts have up to 24 bits.
    *each([*SUMMED, "ln(#)", "sin(# * pi)", "pi^#", "pi^-#"], [f"1/{n}" for n in around(2**24)]),
    *each([*SUMMED, "cos(# * pi)", "3^#"], [f"{n}/{2**24 - 3}" for n in around(2**24)]),
    *each([*CIRCULAR, "sin(# * pi / 7 + 0)", "ln(#)"], [2**24 - 2, 2**24, 2**24 + 1]),
    # It's halved until it's at most 2, and any other argument until it's below 2.
    *each(SUMMED, [f"{n}/{2**20}" for n in around(2**21, 2**22, 2**27)]),
    *each(SUMMED, [f"{n} {sign} pi / 10^40" for n in (1, 2, 4, 8) for sign in "+-"]),
    # A large angle has its whole turns taken away, which may leave almost nothing, or a whole turn.
    *each(CIRCULAR, [f"{n} * pi {sign} 1/10^30" for n in (1, 2, 3, 2**64) for sign in "+-"]),
    # A series' terms are gathered in runs while their denominators fit in 61 bits.
    *each(["cos(1/#)", "exp(3/#)"], [2**n - 1 for n in range(19, 24)]),
    # A logarithm has a shortcut if it has no prime factor above 7.
    *each(["ln(#)", "ln(1/#)"], [2**23, 3**15, 5**10, 7**8, 7**9, 210, 2310, "4375/4374"]),
    # A logarithm and an arctangent start from a float's guess.
    *each(["ln(1 + #)", "ln(1 - #)", "atan(#)", "atan(-1/#)"], [f"2^-{n}" for n in (21, 22, 23, 53)]),
    *each(["ln(#)", "atan(#) * 3"], [f"2^{n}" for n in (-1075, -1022, 1023, 1024)]),
    *each(["asin(#)", "acos(-#)"], ["1 - 1/10^40", "1/2 + 1/10^40", "1/10^40"]),
    # Only some angles have exact sines.
    *each(["sin(# * pi / 12) + pi", "cos(# * pi / 12) + pi"], range(-25, 26)),
    *each(["tan(# * deg) + pi"], [15, 30, 45, 60, 89, 91, 120, 135, -150]),
    *each(["atan(#) + 1", "atan(-#) + 1"], [1, "sqrt(3)", "1/sqrt(3)", "sqrt(2)"]),
    # A whole power up to 64 is multiplied out, and a fraction's has a whole part and a root.
    *each(["(1 - pi)^#", "(1 - pi)^-#", "sqrt(2)^# * pi"], around(64)),
    *each(["pi^#", "(pi / 10^6)^#"], ["2/3", "4/3", "-2/3", "-4/3", "-1/2", "3/2", "1/3 + 1/10^9"]),
    # Squares up to 1000^2 come out of a root, if what's under it fits in an Int.
    *each(["sqrt(2 * #^2)", "sqrt(3 / #^2)"], [997, 1000, 1009]),
    *each(["sqrt(#)"], around(2**63)),
    # A magnitude above 8 is measured, and a term that's small enough is taken for zero.
    *each(["# * pi * e", "1 / (pi / #)"], around(32, 128)),
    *each(["1/3 + #", "1/3 - #"], ["exp(-92)", "pi / 10^40", "sqrt(2 / 10^81)", "ln(1 + 1/10^40)"]),
]

# Methods change at 16, about 130, 160, 220, 400, 1280 and 2560 bits, and a request adds some more.
PLACES = [0, 1, 8, 20, 30, 39, 40, 41, 50, 60, 100, 105, 110, 120, 370, 385, 780]

set_places(max(PLACES))
for expression in EDGES:
    truth = truth_of(expression)
    for places in PLACES:
        check(expression, truth, places)
