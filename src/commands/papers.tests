// A paper's names, its lines with no answer, and its exit code.
import server/scenarios { CommandResult, run_command }
import ../main { check_paper, run_paper, with_tool }

test "a paper is cut off at 50 places unless I say otherwise" with scenarios {
  with_tool(() => {
    expect run_paper("", "a = 1/3").stdout == "a = 0.{"3".repeat(50)}..., exactly 1/3\n"
    expect run_paper("", "# To do") == CommandResult {}
  })
}

test "a name stands for the true value, in a paper with Windows line endings" with scenarios {
  contents = """
    third = 1/3 to 1 dp
    whole = 3*third
    s = sqrt(2) to 2 sf
    S = s*s
    d = 1 - 3
    square = d^2
    r = s/2
    eighth = 1/8
    short = 1/999999999999
    long = 1e-12
    """
  answers = """
    third = 0.3 (1 dp), exactly 1/3
    whole = 1
    s = 1.4 (2 sf)
    S = 2
    d = -2
    square = 4
    r = 0.70710...
    eighth = 0.125, exactly 1/8
    short = 0.00000..., exactly 1/999999999999
    long = 0.00000...
    """
  check_paper("--digits 5", contents, answers, line_ending: "\r\n")
}

test "a paper goes on past a line that's undecided" with scenarios {
  contents = """
    half = sin(1)^2/8 + cos(1)^2/8
    more = half + 0.001

    zero = sin(1)^2 + cos(1)^2 - 1 to 3 sf
    one = zero + 1
    over = 1/zero
    after = 0*over
    """
  answers = """
    half = undecided
    more = 0.13 (2 dp)
    zero = undecided
    one = 1.00 (2 dp)
    over = undecided
    after = undecided
    """
  reasons = """
    line 1: undecided: the answer can't be told from a half, so it may round either way to 2 dp
    line 4: undecided: the answer can't be told from zero
    line 6: undecided: a divisor can't be told from zero
    line 7: undecided: over has no value
    """
  check_paper("--dp 2", contents, answers, reasons, exit_code: 3)
}

test "undefined and too large outrank undecided" with scenarios {
  contents = """
    a = ln(0)
    b = 10^(10^7)
    c = b + a
    d = 0*a
    f = 1/(sin(1)^2 + cos(1)^2 - 1)
    g = pi
    """
  answers = """
    a = undefined
    b = too large
    c = too large
    d = undefined
    f = undecided
    g = 3.142 (4 sf)
    """
  reasons = """
    line 1: undefined: the logarithm of a number that isn't positive
    line 2: too large: a value has over a million digits before the point
    line 3: too large: b has no value
    line 4: undefined: a has no value
    line 5: undecided: a divisor can't be told from zero
    """
  check_paper("--sf 4", contents, answers, reasons, exit_code: 1)
}

test "a paper that can't be read is refused before any of it is printed" with scenarios {
  with_tool(() => {
    expect run_command("--paper missing.txt") == CommandResult {
      exit_code: 2,
      stderr: "can't open the paper: \"missing.txt\": no such file or folder\n",
    }

    expect run_paper("", "# Question 1\na = 2\n\nb = a + c\nc = 3\n") == CommandResult {
      exit_code: 2,
      stderr: "line 4: can't read: column 9: nothing is named c\n",
    }
  })
}
