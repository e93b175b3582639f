// Floor and ceil, alone and in a paper.
import server/scenarios { CommandResult, run_command }
import ../main { check_paper, run_paper, with_tool }

test "a floor or a ceiling prints as a whole number" with scenarios {
  with_tool(() => {
    expect run_command("ceil(ln(2)/ln(1.05))") == CommandResult { stdout: "15\n" }
    expect run_command("--sf 3 ceil(ln(2)/ln(1.05))") == CommandResult { stdout: "15.0 (3 sf)\n" }
    expect run_command("--sf 3 ceil(-1/pi)") == CommandResult { stdout: "0 (3 sf)\n" }
    expect run_command("floor(exp(pi*sqrt(163)))")
      == CommandResult { stdout: "262537412640768743\n" }
    expect run_command("1/ceil(pi)") == CommandResult { stdout: "0.25\nexactly 1/4\n" }
  })
}

test "floor goes down and ceil goes up, whatever the sign" with scenarios {
  contents = """
    a = floor(-7/2)
    b = ceil(-7/2)
    c = floor(-pi)
    d = ceil(-1/pi)
    f = ceil(1e-40*sqrt(2))
    g = floor(-6)
    h = ceil(0.1*30)
    i = floor(3 - 1e-60)
    j = (-2)^floor(pi)
    k = ceil(floor(10*e)/4)
    """
  answers = """
    a = -4
    b = -3
    c = -4
    d = 0
    f = 1
    g = -6
    h = 3
    i = 2
    j = -8
    k = 7
    """
  check_paper("", contents, answers)
}

test "a paper goes on from its whole-number answers" with scenarios {
  contents = """
    # Savings of 3200 at 3.5% a year first reach 5000
    years = ceil(ln(5000/3200)/ln(1.035))
    total = 3200*1.035^years to 2 dp
    # 230 people, in coaches of 53
    coaches = ceil(230/53)
    spare = 53*coaches - 230
    taken = 230/(53*coaches) to 3 sf
    # Shelves of 0.85, cut from a diagonal
    d = sqrt(3^2 + 5^2) to 0 dp
    shelves = floor(d/0.85) to 3 sf
    left = d - 0.85*shelves to 3 dp
    """
  answers = """
    years = 13
    total = 5004.66 (2 dp)
    coaches = 5
    spare = 35
    taken = 0.868 (3 sf), exactly 46/53
    d = 6 (0 dp)
    shelves = 6.00 (3 sf)
    left = 0.731 (3 dp)
    """
  check_paper("", contents, answers)
}

test "a floor or a ceiling with no answer is refused" with scenarios {
  with_tool(() => {
    expect run_command("ceil(ln(8)/ln(2))") == CommandResult {
      exit_code: 3,
      stderr: "undecided: the argument of floor or ceil can't be told from a whole number\n",
    }

    expect run_paper("", "a = floor(sqrt(-2))\nb = ceil(a)\nc = floor(sqrt(99))\n")
      == CommandResult {
        exit_code: 1,
        stdout: "a = undefined\nb = undefined\nc = 9\n",
        stderr: "line 1: undefined: an even root of a negative number\nline 2: undefined: a has no value\n",
      }

    expect run_command("'floor(2.5, 1)'") == CommandResult {
      exit_code: 2,
      stderr: "can't read: column 10: expected an operator or )\n",
    }

    expect run_paper("", "wall = 2.4*4.2\nfloor = 4.2*3.1\n") == CommandResult {
      exit_code: 2,
      stderr: "line 2: can't read: column 1: floor already has a meaning, so it can't be a name\n",
    }
  })
}
