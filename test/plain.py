"""A plain model of the functions and of how answers are written, in Python's decimal module."""
from decimal import ROUND_HALF_UP, Context, Decimal, getcontext
from functools import cache


def sin(x):
    x %= 2 * pi()
    total, term, k = 0, x, 1
    while total + term != total:
        total += term
        term *= -x * x / ((k + 1) * (k + 2))
        k += 2
    return total


def cos(x):
    return sin(x + pi() / 2)


def tan(x):
    return sin(x) / cos(x)


def atan(x):
    for _ in range(20):
        x /= 1 + (1 + x * x).sqrt()
    total, power, k = 0, x, 1
    while total + power / k != total:
        total += power / k
        power *= -x * x
        k += 2
    return total * 2**20


def asin(x):
    return atan(x / (1 - x * x).sqrt())


def acos(x):
    return pi() / 2 - asin(x)


@cache
def pi():
    return 4 * atan(Decimal(1))


def set_places(places):
    getcontext().prec = places + 150
    pi.cache_clear()


def cut_off(x, places):
    """The digits of x have to go on past that place."""
    whole, _, rest = f"{x:f}".partition(".")
    return f"{whole}.{rest[:places]}..." if places else f"{whole}..."


def rounded(x, count, unit):
    if unit == "dp":
        result = x.quantize(Decimal(1).scaleb(-count), ROUND_HALF_UP)
        return f"{result if result else abs(result):f} ({count} dp)"
    result = Context(prec=count, rounding=ROUND_HALF_UP).plus(x)
    if Decimal("0.0001") <= abs(result) < 10**9:
        return f"{result:.{max(count - 1 - result.adjusted(), 0)}f} ({count} sf)"
    return f"{result:.{count - 1}e} ({count} sf)".replace("+", "")
