"""Values that are hard to round, or to take the floor of."""
from decimal import Decimal

from plain import pi


def random_value(rng):
    """Its digits often end in a half or carry, and it may be nudged either way from there."""
    digits = "".join(rng.choices("0145999", k=rng.randrange(6))) + rng.choice("15")
    number = f"{rng.choice('+-')}{digits}e{rng.randrange(-12, 12) * rng.choice([1, 1, 15])}"
    factor, truth = rng.choice([
        ("1", 1),
        ("1/7", Decimal(1) / 7),
        ("pi", pi()),
        ("(1 + pi * 1e-50)", 1 + pi() / 10**50),
        ("(1 - pi * 1e-50)", 1 - pi() / 10**50),
    ])
    return f"{number} * {factor}", Decimal(number) * truth
