// Powers of a negative number.
import server/scenarios { CommandResult, run_command }
import ../main { check_paper, with_tool }

const unknown_power = "a negative number to a power that isn't known to be an exact fraction"

test "a negative number to a power that isn't known to be a fraction is undecided" with scenarios {
  with_tool(() => {
    for text in ["(-2)^(ln(8)/ln(2))", "(-2)^((3+pi)-pi)", "(-2)^pi", "root(-8,ln(8)/ln(2))"] {
      expect run_command(text)
        == CommandResult { exit_code: 3, stderr: "undecided: {unknown_power}\n" }
    }

    expect run_command("(-8)^(1/2)")
      == CommandResult { exit_code: 1, stderr: "undefined: an even root of a negative number\n" }
  })
}

test "in a paper, such a power leaves its name with no value" with scenarios {
  contents = """
    n = ln(8)/ln(2) to 1 dp
    a = (-2)^n
    b = a + 1
    c = (-2)^pi
    d = root(-8, n)
    f = (-8)^(1/3)
    g = (-2)^log(8, 2)
    h = 2^n to 1 dp
    """
  answers = """
    n = 3.0 (1 dp)
    a = undecided
    b = undecided
    c = undecided
    d = undecided
    f = -2
    g = -8
    h = 8.0 (1 dp)
    """
  reasons = """
    line 2: undecided: {unknown_power}
    line 3: undecided: a has no value
    line 4: undecided: {unknown_power}
    line 5: undecided: {unknown_power}
    """
  check_paper("", contents, answers, reasons, exit_code: 3)
}
