// A paper's names, its lines with no answer, and its exit code.
import server/scenarios { CommandResult, run_command }
import ../main { check_paper, run_paper, with_tool }

test "a paper is cut off at 50 places unless I say otherwise" with scenarios {
  with_tool(() => {
    expect run_paper("", "a = 1/3").stdout == "a = 0.{"3".repeat(50)}..., exactly 1/3\n"
    expect run_paper("", "# To do") == CommandResult {}
  })
}

test "a name stands for the true value, in a paper with Windows line endings" with scenarios {
  contents = """
    third = 1/3 to 1 dp
    whole = 3*third
    s = sqrt(2) to 2 sf
    S = s*s
    d = 1 - 3
    square = d^2
    r = s/2
    eighth = 1/8
    short = 1/999999999999
    long = 1e-12
    """
  answers = """
    third = 0.3 (1 dp), exactly 1/3
    whole = 1
    s = 1.4 (2 sf)
    S = 2
    d = -2
    square = 4
    r = 0.70710...
    eighth = 0.125, exactly 1/8
    short = 0.00000..., exactly 1/999999999999
    long = 0.00000...
    """
  check_paper("--digits 5", contents, answers, line_ending: "\r\n")
}

test "a paper goes on past a line that's undecided" with scenarios {
  contents = """
    half = sin(1)^2/8 + cos(1)^2/8
    more = half + 0.001

    zero = sin(1)^2 + cos(1)^2 - 1 to 3 sf
    one = zero + 1
    over = 1/zero
    after = 0*over
    """
  answers = """
    half = undecided
    more = 0.13 (2 dp)
    zero = undecided
    one = 1.00 (2 dp)
    over = undecided
    after = undecided
    """
  reasons = """
    line 1: undecided: the answer can't be told from a half, so it may round either way to 2 dp
    line 4: undecided: the answer can't be told from zero
    line 6: undecided: a divisor can't be told from zero
    line 7: undecided: over has no value
    """
  check_paper("--dp 2", contents, answers, reasons, exit_code: 3)
}

test "undefined and too large outrank undecided" with scenarios {
  contents = """
    a = ln(0)
    b = 10^(10^7)
    c = b + a
    d = 0*a
    f = 1/(sin(1)^2 + cos(1)^2 - 1)
    g = pi
    """
  answers = """
    a = undefined
    b = too large
    c = too large
    d = undefined
    f = undecided
    g = 3.142 (4 sf)
    """
  reasons = """
    line 1: undefined: the logarithm of a number that isn't positive
    line 2: too large: a value has over a million digits before the point
    line 3: too large: b has no value
    line 4: undefined: a has no value
    line 5: undecided: a divisor can't be told from zero
    """
  check_paper("--sf 4", contents, answers, reasons, exit_code: 1)
}

test "a paper that can't be read is refused before any of it is printed" with scenarios {
  with_tool(() => {
    expect run_command("--paper missing.txt") == CommandResult {
      exit_code: 2,
      stderr: "can't open the paper: \"missing.txt\": no such file or folder\n",
    }

    expect run_paper("", "# Question 1\na = 2\n\nb = a + c\nc = 3\n") == CommandResult {
      exit_code: 2,
      stderr: "line 4: can't read: column 9: nothing is named c\n",
    }
  })
}

test "--effort says how far a paper's roundings and floors look" with scenarios {
  contents = """
    a = 0.125 - pi*1e-15
    b = 0.125 - pi*1e-50
    c = floor(3 - pi*1e-15)
    d = floor(3 - pi*1e-50)
    f = ceil(exp(-10^100))
    """
  answers = """
    a = 0.12 (2 dp)
    b = undecided
    c = 2.00 (2 dp)
    d = undecided
    f = 1.00 (2 dp)
    """
  reasons = """
    line 2: undecided: the answer can't be told from a half, so it may round either way to 2 dp
    line 4: undecided: the argument of floor or ceil can't be told from a whole number
    """
  check_paper("--effort 20 --dp 2", contents, answers, reasons, exit_code: 3)
}

test "a line that's too large has no value, though one line may take it back" with scenarios {
  contents = """
    a = exp(10^100)
    b = ln(a)
    c = ln(exp(10^100))/10^99
    d = tan(90*deg)
    f = 1/0 + b
    g = asin(1.01)
    """
  answers = """
    a = too large
    b = too large
    c = 10
    d = undefined
    f = too large
    g = undefined
    """
  reasons = """
    line 1: too large: a value has over a million digits before the point
    line 2: too large: a has no value
    line 4: undefined: the tangent of a right angle
    line 5: too large: b has no value
    line 6: undefined: asin or acos of a number outside -1 to 1
    """
  check_paper("", contents, answers, reasons, exit_code: 1)
}

test "a long chain of lines has the same kinds of answer as a short one" with scenarios {
  steps = """
    3.142 3.297 3.445 3.587 3.724 3.856 3.984 4.107 4.227 4.344 4.458 4.568 4.676 4.782 4.886
    4.987 5.086 5.184 5.279 5.373 5.465 5.556 5.645 5.733 5.820 5.905 5.989 6.072 6.154 6.235
    6.314 6.393 6.471 6.547 6.623 6.698 6.773 6.846 6.919 6.991 7.062 7.132 7.202 7.271 7.340
    7.407 7.475 7.541 7.607 7.673 7.738 7.802 7.866 7.929 7.992 8.054 8.116 8.177 8.238 8.299
    8.359 8.418 8.478 8.536 8.595 8.653 8.710 8.768 8.824 8.881 8.937 8.993 9.048 9.103 9.158
    9.212 9.267 9.320 9.374 9.427 9.480
    """
  var contents = "x0 = pi\n", answers = ""
  for n in 1..=80 { contents.add("x{n} = sqrt(x{n - 1}^2 + 1)\n") }
  for n, step in steps.words().list() { answers.add("x{n} = {step} (3 dp)\n") }

  last_lines = """
    gain = x80^2 - pi^2
    whole = floor(gain)
    safe = floor(gain + 1/2)
    long = x80 to 60 sf
    """
  last_answers = """
    gain = 80.000 (3 dp)
    whole = undecided
    safe = 80.000 (3 dp)
    long = 9.47995803793926920242929047710319499188620588986635593906353 (60 sf)
    """
  reason = "line 83: undecided: the argument of floor or ceil can't be told from a whole number"
  check_paper("--dp 3", contents + last_lines, answers + last_answers, reason, exit_code: 3)
}
