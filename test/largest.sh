#!/bin/sh
# Runs the built program, $PROGRAM, on far more than a typical answer needs.
set -e

ends_with() {
  expected=$1
  shift
  "$PROGRAM" "$@" > answer
  [ "$(tail -c $((${#expected} + 1)) answer)" = "$expected" ]
}

repeat() { python3 -c 'import sys; print(sys.argv[1] * int(sys.argv[2]), end="")' "$1" "$2"; }

# These are the last ten of the first million places.
ends_with 5779458151... --digits 1000000 pi

# The largest values are exact, and anything larger is refused.
ends_with 0000000001 '10^1000000 + 1'
status=0
"$PROGRAM" '10^1000100' 2> /dev/null || status=$?
[ $status = 1 ]

# The deepest nesting, which tends to the golden ratio, and a very long sum.
ends_with 1.61803398874989484820... --digits 20 "$(repeat 'sqrt(1+' 199)1$(repeat ')' 199)"
ends_with 42426.40687119285146405066... --digits 20 "$(repeat '2^.5+' 20000)100^2*2^.5"
