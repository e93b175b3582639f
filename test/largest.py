#!/usr/bin/env python3
"""Runs the built program on far more than a typical answer needs."""
from program import run


def check_end(expected, *arguments):
    assert run(*arguments).endswith(f"{expected}\n"), arguments


# These are the last ten of the first million places.
check_end("5779458151...", "--digits", "1000000", "pi")

# The most places, and the most effort.
check_end("7213158971...", "--digits", "10000000", "--effort", "10000000", "sqrt(2)")

# The most places and figures when rounding, and the largest and smallest values to round.
check_end("66667 (10000000 dp)", "--dp", "10000000", "2/3")
check_end("721315897e-999999 (10000000 sf)", "--sf", "10000000", "sqrt(2) * 1e-999999")
check_end("9.11e999999 (3 sf)", "--sf", "3", "exp(2302585)")
check_end("1.10e-1000000 (3 sf)", "--sf", "3", "exp(-2302585)")
check_end("3.14e-2000000 (3 sf)", "--sf", "3", "--effort", "1000000", "pi * 1e-2000000")

# The largest values are exact, and anything larger is refused.
check_end("0000000001", "10^1000000 + 1")
run("10^1000100", exit_code=1)

# The floors and ceilings of the largest and smallest values, and of the longest fractions.
check_end("5779458151", "floor(pi * 1e1000000)")
check_end("5779458151", "ceil(-pi * 1e1000000)")
check_end("1", "floor(exp(2302585)) + 2 - ceil(exp(2302585))")
check_end("3333333334", "ceil((10^1000000 + 1) / (3 * 10^500000))")
check_end("-1", "--effort", "10000000", "floor(ln(1/2) * 1e-1000000)")
check_end("2", "--effort", "1000000", "floor(3 - pi * 1e-1000000)")

# A small value isn't too large, however long the parts that it's kept in.
check_end("1.41421...", "--digits", "5", "sqrt(2 + 1e-600000)")
check_end("0.30469...", "--digits", "5", "asin(0.3 + 1e-300000)")
check_end("2.44948...", "--digits", "5", "sqrt(2e600000) * sqrt(3e600000) / 1e600000")
check_end("0.89440...", "--digits", "5", "(exp(1381551) / 10^600000)^2")

# The smallest values that can be scaled back up aren't taken for zero.
check_end("2.10578...", "--digits", "5", "1/3 + sqrt(pi * 1e-1000000) * 1e500000")
check_end("3.47492...", "--digits", "5", "1/3 + 1 / (1e999999 / pi) * 1e999999")
check_end("1.43078...", "--digits", "5", "1/3 + exp(-2302585) * 1e1000000")

# The deepest nesting, which tends to the golden ratio, and a very long sum.
check_end("1.61803398874989484820...", "--digits", "20", "sqrt(1+" * 199 + "1" + ")" * 199)
check_end("42426.40687119285146405066...", "--digits", "20", "2^.5+" * 20000 + "100^2*2^.5")
