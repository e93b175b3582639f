# Notes

## Open questions
- The spec doesn't say how much effort is "bounded". The calculator looks 10,000 digits further than it needs to before it says "undecided", and `--effort` changes that.
- The spec sets no largest value, but nobody can print `exp(10^100)`. A value with more than about a million digits before the point is refused, even partway through an expression.

## Rules that must always hold
1. Every digit that I'm shown is a true digit of the answer, and so is the sign.
2. Scrolling further never changes anything that I've already been shown.
3. Every approximation, cached or fresh, is within one unit of the truth.
4. When a digit can't be settled, or a divisor can't be told from zero, I'm told "undecided" after a bounded effort, and I get no guess.
5. Arithmetic on fractions is exact.
6. A few thousand digits arrive within seconds, and scrolling seldom repeats work.
