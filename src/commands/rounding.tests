// Rounding, by an option or by the end of a paper's line.
import server/scenarios { CommandResult, run_command }
import ../main { check_paper, with_tool }

test "a rounded answer is one labeled line" with scenarios {
  with_tool(() => {
    expect run_command("--sf 3 exp(-1000)") == CommandResult { stdout: "5.08e-435 (3 sf)\n" }
    expect run_command("--sf 3 ln(8)/ln(2)") == CommandResult { stdout: "3.00 (3 sf)\n" }
    expect run_command("--dp 2 -5/6") == CommandResult { stdout: "-0.83 (2 dp)\n" }
    expect run_command("--dp 0 pi") == CommandResult { stdout: "3 (0 dp)\n" }
  })
}

test "nothing is printed if there's no rounded answer" with scenarios {
  with_tool(() => {
    expect run_command("--dp 2 1/0")
      == CommandResult { exit_code: 1, stderr: "undefined: division by zero\n" }
    expect run_command("--sf 2 1)")
      == CommandResult { exit_code: 2, stderr: "can't read: column 2: expected an operator\n" }
    expect run_command("--effort 20 --dp 2 0.125-pi*1e-50") == CommandResult {
      exit_code: 3,
      stderr: "undecided: the answer can't be told from a half, so it may round either way to 2 dp\n",
    }

    expect run_command("--effort 50 --dp 2 0.125-pi*1e-50").stdout == "0.12 (2 dp)\n"
  })
}

test "a paper's lines are rounded as they ask, or else as the options do" with scenarios {
  contents = """
    # Question 1: a triangle
    a = sqrt(8^2 + 11^2 - 2*8*11*cos(37*deg))
    B = asin(8*sin(37*deg)/a)/deg to 1 dp

    # Question 2
    savings = 1000*(1 + 0.05/365)^(365*30) to 2 dp  # daily interest
    q2b = 5/6 - 3/8
    q2c = ln(8)/ln(2)
    q2d = (3 + sqrt(5))*(3 - sqrt(5))
    """
  answers = """
    a = 6.67 (3 sf)
    B = 46.2 (1 dp)
    savings = 4481.23 (2 dp)
    q2b = 0.458 (3 sf), exactly 11/24
    q2c = 3.00 (3 sf)
    q2d = 4.00 (3 sf)
    """
  check_paper("--sf 3", contents, answers)
}

test "a paper's answers are rounded as a mark scheme asks" with scenarios {
  contents = """
    a = 0.125 to 2 dp
    b = -2.5 to 0 dp
    c = -pi/1000 to 2 dp
    d = 9.995 to 3 sf
    f = 12345 to 3 sf
    g = 999499999 to 3 sf
    h = 999500000 to 3 sf
    i = 0.00009995 to 3 sf
    j = -pi/10^5 to 1 sf
    k = 0 to 3 sf
    l = log(2) + log(5) to 3 sf
    m = sin(1)^2 + cos(1)^2 - 1 to 2 dp
    n = 0.125 - pi*1e-3000 to 2 dp
    """
  answers = """
    a = 0.13 (2 dp), exactly 1/8
    b = -3 (0 dp), exactly -5/2
    c = 0.00 (2 dp)
    d = 10.0 (3 sf), exactly 1999/200
    f = 12300 (3 sf)
    g = 999000000 (3 sf)
    h = 1.00e9 (3 sf)
    i = 0.000100 (3 sf), exactly 1999/20000000
    j = -3e-5 (1 sf)
    k = 0 (3 sf)
    l = 1.00 (3 sf)
    m = 0.00 (2 dp)
    n = 0.12 (2 dp)
    """
  check_paper("", contents, answers)
}
