# Reviews

## 2027-01-07, at e61d15b

One bug, of speed. I saw no wrong digit and no panic.

### Bug: a paper of a few hundred steps takes minutes

This is a year of daily growth, with one logarithm in each line:

    python3 -c 'print("x0 = 100"); [print(f"x{n+1} = x{n} + 0.01*x{n}*ln(1000/x{n})") for n in range(365)]' > growth.txt
    ./endless --dp 2 --paper growth.txt

**The right answer** ends in `x365 = 942.31 (2 dp)`, within seconds. Only two places are asked for, and no value is large, tiny or near a half. SPEC.md says that a few thousand digits arrive within seconds and that results are cached, and README.md that a hundred steps of a similar paper take under a tenth of a second. mpmath, in pure Python, works out all 365 lines to 1,000 digits in under a second.

**What it did:** it printed nothing for 90 s, and then gave the right answers. The first 100 steps take 2 s and the first 200 take 17 s, so twice the steps take about eight times as long. With `--effort 0` it still takes 34 s. Other papers do the same:

| Each step | From | Steps | Time |
|-|-|-|-|
| One Runge-Kutta step of size 1 for `0.1*x*ln(1000/x)`, in five lines | 100 | 100 | 131 s |
| `acos(x/2)` | 0.5 | 365 | 84 s |
| `ln(x + 2)` | 2 | 1,000 | 95 s |
| `exp(-x)` | 1 | 1,000 | 86 s |
| `(x + cos(x))/2`, as in README.md | 1 | 1,000 | 18 s |

By contrast, 1,000 steps of `atan(x) + 1` take 0.3 s.

### For the owner to decide

None of these is counted as a bug, but each could hurt a user.

1. **A value that exists can be called undefined.** `(-2)^(ln(8)/ln(2))` is -8, and `(-1)^((1+sqrt(2))*(sqrt(2)-1))` is -1. Both say "undefined: a negative number to a power that isn't an exact fraction", and exit with 1. NOTES.md allows that. But other questions that can't be settled say "undecided", and a paper's answer here is just `undefined`.
2. **A paper whose lines end in CR alone can lose its questions without a word.** `printf '# Q1\ra = 1\rb = 2\r'` prints nothing and exits with 0, as the comment runs to the end of the file. Without the comment, it's refused.
3. **A thousands separator in `log` is read as a base.** `log(1,024)` prints `0`, and `log(2,500)` prints 0.1115…, with no warning. Every other function but `root` refuses the comma.
4. **`floor` and `ceil` of some whole numbers are undecided,** which is NOTES.md's open question. A setter would meet it in `ceil(ln(1.21)/ln(1.1))`, which is 2, and in `floor((1+sqrt(2))*(sqrt(2)-1))` and `floor((1+pi)-pi)`, which are 1. The later lines that use one are lost too.

### What I tried

- 72,000 random expressions, cut off and rounded, at up to 400 digits and at efforts from 0 to 10,000. They had values near 1, near powers of two and at special angles. None panicked or took 20 s, and the 54,000 answers that mpmath could judge were all right.
- The edges of each domain, million-digit and tiny values in the functions and in `floor` and `ceil`, roots of high degree, sums and products of 9,000 terms, and the deepest nesting.
- Papers of over 20 kinds of repeated step, with fractions that outgrow being exact. Papers with odd names, tabs, byte-order marks, UTF-16 and other line endings, and one read through a link and one from a pipe.
- Options that clash or are out of range, expressions that start with `-`, and a full output device.
- The screen, in tmux: scrolling, `@` at and over the limit, going back or quitting during a long stride, recalling an expression, resizing, and answers that become undecided partway.
