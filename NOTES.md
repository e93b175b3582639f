# Notes

## Open questions
None.

## Rules that must always hold
1. Unless an answer is labeled as rounded, every digit that I'm shown is a true digit of it, and so is the sign. An answer that's called exact is exact, whatever kind of value I give a function.
2. Scrolling further never changes anything that I've already been shown.
3. Every approximation, cached or fresh, is within one unit of the truth.
4. When a digit can't be settled, or a divisor can't be told from zero, I'm told "undecided" after a bounded effort, and I get no guess.
5. Arithmetic on fractions is exact.
6. A few thousand digits arrive within seconds, and scrolling seldom repeats work.
7. However many places I ask for, by option, `@` or scrolling, I get digits up to the limit of 10,000,000 or am told the limit.
8. A rounded answer is the true value correctly rounded, and is labeled. It's never a guess.
9. How one line of a paper is printed never changes the value that another uses.
10. The result of `floor` or `ceil` is as good in later working as the same whole number typed in.
11. Speed costs no certainty: a paper whose lines build on each other gets the answers that it would if it were worked out slowly, and a thousand or two ordinary steps take seconds at most.
12. A paper has the same answers and line numbers, whichever line endings it's saved with.
13. The screen says that the digits end only when the last one is in view.
14. A value that exists is never called undefined.

## Other rules that a user would notice
- Where digits are cut off, the sign is settled like a digit. A value that can't be told from zero shows nothing, not even 0.000.
- Nothing is shown until all the digits before the point are settled.
- The usual effort is 10,000 digits. An undecided answer stays undecided on the screen, and `--effort` is the way to look further.
- Only simple cases are exact. `cbrt(2)^3` and `asin(1/2) * (180/pi)` are undecided, though `asin(1/2) * 180/pi` is 30.
- An argument that can't be told from the edge of a function's domain is undecided, as in `sqrt(x)` for an x that can't be told from zero.
- Every part of an expression has to have a value, so `0 * (1/0)` is undefined. `0^0` is 1.
- A negative number to an exact fraction has a value if the denominator is odd, and is undefined if it's even. To any other power it's undecided, even one such as `sqrt(2)` that can't be a fraction.
- A fraction with more than about a million digits above or below its line is approximated instead of kept exact. A value below about 10^-1000000, such as `0.5^(10^7)`, may be undecided, and so may its significant figures.
- A root, and a whole power above 64, need the sign of their base, and are undecided if it can't be told from zero.
- A value with more than about a million digits before the point is refused, even partway through an expression. Only a power of e can get past that, if the rest takes it back exactly, as in `ln(exp(10^100))`.
- The limit on size may also apply to 1/y in `x / y`, to y ln x in `x^y`, and to x^2 in `asin(x)` and `acos(x)`. So `asin(10^600000)` may say "too large".
- In `a * b / c * d`, the factors are multiplied before they're divided, which matters only for the limit on size.
- An expression nests up to 200 deep, counting itself and each bracket, sign or power. A sum or a product may be any length.
- A narrow screen has shorter rows, and never leaves a digit out. Below 14 columns it says "Too narrow". If there's no room for any digit, an exact answer's digits count as below the view.
- Scrolling stops when the row with place 10,000,000 is at the top, and the screen says that it's the limit once that place is in view. A fraction keeps its heading there, as in `1/7 = 1/7 exactly`, which isn't about the digits.
- A refused `@` leaves the view as it was. Its message stays until I scroll or press Enter.
- `--digits` is only for printing, and has no effect on the screen.
- An exact zero keeps its decimal places, as in `0.00 (2 dp)`.
- For figures, a value is told from zero as a divisor is, however many figures I ask for. The effort at a half then counts from the last figure.
- For `floor` and `ceil`, the effort counts from the point, however large x is. Next to zero the sign is enough, so `ceil(exp(-10^100))` is 1.
- `floor` or `ceil` of a value that can't be told from a whole number is undecided, as the owner has settled. So `ceil(ln(8)/ln(2))` is undecided, while `ceil(log(8, 2))` is 3.
- A `floor` or `ceil` that's undecided has no value, so the rest of its expression is undecided too, and so is any line that uses it.
- A line that's too large has no value for later lines, as the owner has settled. After `a = exp(10^100)`, `b = ln(a)` is too large, though `ln(exp(10^100))` works on one line.
- A line that uses a name with no value gets that name's verdict, even if it has a fault of its own further left.
- A paper's answers are printed together, once they've all been worked out. A paper with no questions prints nothing, and exits with 0.
- In a paper, `to 2dp` is read as `to 2 dp`. A byte-order mark is skipped, and a comment needn't be UTF-8.
