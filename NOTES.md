# Notes

## Rules that must always hold
1. Unless an answer is labeled as rounded, every digit that I'm shown is a true digit of it, and so is the sign. An answer that's called exact is exact, whatever kind of value I give a function.
2. A rounded answer is the true value correctly rounded, and is labeled.
3. When a digit, a rounding, a `floor` or a `ceil` can't be settled, or a divisor can't be told from zero, I'm told "undecided" after a bounded effort, and I get no guess.
4. A value that exists is never called undefined.
5. Every approximation, cached or fresh, is within one unit of the truth.
6. Arithmetic on fractions is exact, and the result of `floor` or `ceil` is as good in later working as the same whole number typed in.
7. Scrolling further never changes anything that I've already been shown.
8. The screen says that the digits end only when the last one is in view.
9. However many places I ask for, by option, `@` or scrolling, I get digits up to the limit of 10,000,000 or am told the limit.
10. How one line of a paper is printed never changes the value that another uses.
11. A paper has the same answers and line numbers, whichever line endings it's saved with.
12. A few thousand digits arrive within seconds, and so do a paper's thousand or two ordinary steps. Scrolling seldom repeats work.
13. Speed costs no certainty: a paper whose lines build on each other gets the answers that it would if it were worked out slowly.

## Other rules that a user would notice

### Expressions
- Only simple cases are exact. `cbrt(2)^3` and `asin(1/2) * (180/pi)` are undecided, though `asin(1/2) * 180/pi` is 30.
- Every part of an expression has to have a value. So `0 * (1/0)` is undefined, and an undecided `floor` or `ceil` makes the rest of its expression undecided too.
- `0^0` is 1. A negative number to an exact fraction has a value if the denominator is odd, and is undefined if it's even.
- An argument that can't be told from the edge of a function's domain is undecided. So is a root, or a whole power above 64, whose base can't be told from zero.
- An expression nests up to 200 deep, counting itself and each bracket, sign or power. A sum or a product may be any length.

### Digits and effort
- Where digits are cut off, nothing is shown until the sign and all the digits before the point are settled. So a value that can't be told from zero shows nothing, not even 0.000.
- Rounded to places, an exact zero keeps them, as in `0.00 (2 dp)`.
- For figures, a value is told from zero as a divisor is, however many figures I ask for. The effort at a half then counts from the last figure.
- For `floor` and `ceil`, the effort counts from the point, however large x is. Next to zero the sign is enough, so `ceil(exp(-10^100))` is 1.

### Very large and very small values
- A value with more than about a million digits before the point is too large, even partway through an expression. That may also apply to 1/y in `x / y`, to y ln x in `x^y`, to x^2 in `asin(x)` and `acos(x)`, and to `a * b * d` in `a * b / c * d`. So `asin(10^600000)` may say "too large".
- Only a power of e can get past that limit, if the rest of the same expression takes it back exactly. So `ln(exp(10^100))` works, but after a paper's line `a = exp(10^100)`, `b = ln(a)` is too large.
- A fraction with more than about a million digits above or below its line is approximated instead of kept exact.
- A value below about 10^-1000000, such as `0.5^(10^7)`, may be undecided, and so may its significant figures.

### A paper
- A paper's size has no limit.
- Its answers are printed together, once they've all been worked out. A paper with no questions prints nothing, and exits with 0.
- A line that uses a name with no value gets that name's verdict, even if it has a fault of its own further left.
- `to 2dp` is read as `to 2 dp`. A byte-order mark is skipped, and a comment needn't be UTF-8.

### The screen
- Once an answer is undecided, scrolling doesn't look further, and only `--effort` does. At the edge of the effort, whether it's undecided can depend on what the screen showed before. With `--effort 5`, `exp(pi*sqrt(163))` is undecided as the first expression, but gets its digits after `2`.
- A narrow screen has shorter rows, and never leaves a digit out. Below 14 columns it says "Too narrow". If there's no room for any digit, an exact answer's digits count as below the view.
- Scrolling stops when the row with place 10,000,000 is at the top, and the screen says that it's the limit once that place is in view.
- A fraction that isn't whole is given in the heading, as in `1/7 = 1/7 exactly`, if neither of its numbers has over 200 bits. That's so wherever I scroll, as it isn't about the digits.
- A refused `@` doesn't move the view, and its message stays until I scroll or press Enter.
- `--digits` has no effect on the screen.
