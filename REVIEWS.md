# Reviews

## 2027-01-07, at e61d15b

One bug, of speed. I saw no wrong digit and no panic.

### Bug: a paper of a few hundred steps takes minutes

This is a year of daily growth, with one logarithm in each line:

    python3 -c 'print("x0 = 100"); [print(f"x{n+1} = x{n} + 0.01*x{n}*ln(1000/x{n})") for n in range(365)]' > growth.txt
    ./endless --dp 2 --paper growth.txt

**The right answer** ends in `x365 = 942.31 (2 dp)`, within seconds. Only two places are asked for, and no value is large, tiny or near a half. SPEC.md says that a few thousand digits arrive within seconds and that results are cached, and README.md that a hundred steps of a similar paper take under a tenth of a second. mpmath, in pure Python, works out all 365 lines to 1,000 digits in under a second.

**What it did:** it printed nothing for 90 s, and then gave the right answers. The first 100 steps take 2 s and the first 200 take 17 s, so twice the steps take about eight times as long. With `--effort 0` it still takes 34 s. Other papers do the same:

| Each step | From | Steps | Time |
|-|-|-|-|
| One Runge-Kutta step of size 1 for `0.1*x*ln(1000/x)`, in five lines | 100 | 100 | 131 s |
| `acos(x/2)` | 0.5 | 365 | 84 s |
| `ln(x + 2)` | 2 | 1,000 | 95 s |
| `exp(-x)` | 1 | 1,000 | 86 s |
| `(x + cos(x))/2`, as in README.md | 1 | 1,000 | 18 s |

By contrast, 1,000 steps of `atan(x) + 1` take 0.3 s.

### For the owner to decide

None of these is counted as a bug, but each could hurt a user.

1. **A value that exists can be called undefined.** `(-2)^(ln(8)/ln(2))` is -8, and `(-1)^((1+sqrt(2))*(sqrt(2)-1))` is -1. Both say "undefined: a negative number to a power that isn't an exact fraction", and exit with 1. NOTES.md allows that. But other questions that can't be settled say "undecided", and a paper's answer here is just `undefined`.
2. **A paper whose lines end in CR alone can lose its questions without a word.** `printf '# Q1\ra = 1\rb = 2\r'` prints nothing and exits with 0, as the comment runs to the end of the file. Without the comment, it's refused.
3. **A thousands separator in `log` is read as a base.** `log(1,024)` prints `0`, and `log(2,500)` prints 0.1115…, with no warning. Every other function but `root` refuses the comma.
4. **`floor` and `ceil` of some whole numbers are undecided,** which is NOTES.md's open question. A setter would meet it in `ceil(ln(1.21)/ln(1.1))`, which is 2, and in `floor((1+sqrt(2))*(sqrt(2)-1))` and `floor((1+pi)-pi)`, which are 1. The later lines that use one are lost too.

### What I tried

- 72,000 random expressions, cut off and rounded, at up to 400 digits and at efforts from 0 to 10,000. They had values near 1, near powers of two and at special angles. None panicked or took 20 s, and the 54,000 answers that mpmath could judge were all right.
- The edges of each domain, million-digit and tiny values in the functions and in `floor` and `ceil`, roots of high degree, sums and products of 9,000 terms, and the deepest nesting.
- Papers of over 20 kinds of repeated step, with fractions that outgrow being exact. Papers with odd names, tabs, byte-order marks, UTF-16 and other line endings, and one read through a link and one from a pipe.
- Options that clash or are out of range, expressions that start with `-`, and a full output device.
- The screen, in tmux: scrolling, `@` at and over the limit, going back or quitting during a long stride, recalling an expression, resizing, and answers that become undecided partway.

## 2027-01-07, second review, at b51f298

The code is as it was for the review above, so that bug is still open. I found one more kind of paper that's as slow, and no wrong digit or panic.

### Bug: a running total in a paper takes minutes

Here no function is given an earlier line. Each line only adds one term to the last, so try this too when the bug above is fixed.

    python3 -c 'print("s0 = 0"); [print(f"s{n} = s{n-1} + ln({n})") for n in range(1, 2001)]' > total.txt
    ./endless --dp 2 --paper total.txt

**The right answer** ends in `s2000 = 13206.52 (2 dp)`, which is ln(2000!), within seconds. The calculator gives the same sum in 0.4 s when it's written as one expression, and mpmath, in pure Python, gives all 2,000 totals to 1,000 digits in 2.4 s.

**What it did:** it printed nothing for 337 s, and then gave that answer. The first 250 lines take 0.8 s, 500 take 5 s and 1,000 take 40 s. A total of `sqrt(n)` over 3,000 lines takes about a minute.

### For the owner to decide

1. **"Exact: the digits end." can stand under digits that don't end there.** In a terminal of 80 by 24, run `./endless --scroll '1/2^1200'` and press Down once. The last row ends at place 900 with that message below it, and nothing shows that 300 more places follow. Someone who copied the screen would take a cut-off answer for the whole.
2. **Whether the screen is undecided can depend on what was shown before.** `./endless --effort 5 --scroll 'exp(pi*sqrt(163))'` says undecided and shows no digit. Enter `2` and then the same expression, and it shows 250 right places. Without `--scroll` it prints 50. At the usual effort, `1+exp(-23100)` does the same.

### What I tried

- Long answers: 26,000 random expressions at 400 to 200,000 places, many with arguments chosen to leave nothing after an angle is reduced. None panicked or took 10 s. I compared 3,500 with mpmath, at up to 22,000 places, and they were right.
- 16 expressions at 10,000,000 places, covering each series and shortcut. All finished within a minute. I had no outside answer for these.
- A build with `--no-avx512` against the usual one. They agreed on 1,085 random expressions at up to 630,000 places, and on the last digits of four answers at 10,000,000.
- Verdicts: 619 random papers of 30 lines that use one another, mixing cut-off and rounded lines. By mpmath, all 15,418 answers were right, all 3,144 undefined lines were undefined, and the 8 undecided ones were at a boundary or zero.
- Papers that a setter might write: Newton's and the secant method on fractions, mortgages, interest rates, coupled equations and the trapezium rule, and one of 100,000 separate lines. These took seconds.
- A reader that waits two minutes, a paper that arrives after 100 s, a closed output, no terminal, odd file names, and signals during a long answer. A paper's size has no limit, so `--paper /dev/zero` runs until the system kills it.
- The screen: pasted lines and tabs, text that isn't ASCII, heights of 1 to 7 rows, long whole parts and headings, nesting 200 deep, keys sent in one burst, and closing the terminal during a stride. No frame showed an old answer under a new expression.
