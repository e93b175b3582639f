#!/bin/sh
# Runs the built program, $PROGRAM, on far more than a typical answer needs.
set -e

ends_with() {
  expected=$1
  shift
  "$PROGRAM" "$@" > answer
  [ "$(tail -c $((${#expected} + 1)) answer)" = "$expected" ]
}

repeat() { python3 -c 'import sys; print(sys.argv[1] * int(sys.argv[2]), end="")' "$1" "$2"; }

# These are the last ten of the first million places.
ends_with 5779458151... --digits 1000000 pi

# The most places, and the most effort.
ends_with 7213158971... --digits 10000000 --effort 10000000 'sqrt(2)'

# The most places and figures when rounding, and the largest and smallest values to round.
ends_with '66667 (10000000 dp)' --dp 10000000 2/3
ends_with '721315897e-999999 (10000000 sf)' --sf 10000000 'sqrt(2) * 1e-999999'
ends_with '9.11e999999 (3 sf)' --sf 3 'exp(2302585)'
ends_with '1.10e-1000000 (3 sf)' --sf 3 'exp(-2302585)'
ends_with '3.14e-2000000 (3 sf)' --sf 3 --effort 1000000 'pi * 1e-2000000'

# The largest values are exact, and anything larger is refused.
ends_with 0000000001 '10^1000000 + 1'
status=0
"$PROGRAM" '10^1000100' 2> /dev/null || status=$?
[ $status = 1 ]

# The floors and ceilings of the largest and smallest values, and of the longest fractions.
ends_with 5779458151 'floor(pi * 1e1000000)'
ends_with 5779458151 'ceil(-pi * 1e1000000)'
ends_with 1 'floor(exp(2302585)) + 2 - ceil(exp(2302585))'
ends_with 3333333334 'ceil((10^1000000 + 1) / (3 * 10^500000))'
ends_with -1 --effort 10000000 'floor(ln(1/2) * 1e-1000000)'
ends_with 2 --effort 1000000 'floor(3 - pi * 1e-1000000)'

# A small value isn't too large, however long the parts that it's kept in.
ends_with 1.41421... --digits 5 'sqrt(2 + 1e-600000)'
ends_with 0.30469... --digits 5 'asin(0.3 + 1e-300000)'
ends_with 2.44948... --digits 5 'sqrt(2e600000) * sqrt(3e600000) / 1e600000'
ends_with 0.89440... --digits 5 '(exp(1381551) / 10^600000)^2'

# The smallest values that can be scaled back up aren't taken for zero.
ends_with 2.10578... --digits 5 '1/3 + sqrt(pi * 1e-1000000) * 1e500000'
ends_with 3.47492... --digits 5 '1/3 + 1 / (1e999999 / pi) * 1e999999'
ends_with 1.43078... --digits 5 '1/3 + exp(-2302585) * 1e1000000'

# The deepest nesting, which tends to the golden ratio, and a very long sum.
ends_with 1.61803398874989484820... --digits 20 "$(repeat 'sqrt(1+' 199)1$(repeat ')' 199)"
ends_with 42426.40687119285146405066... --digits 20 "$(repeat '2^.5+' 20000)100^2*2^.5"
