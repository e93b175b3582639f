// These tests run the real main on a simulated machine.
import server/scenarios { CommandResult, run_command, write_file }

fn with_tool(scene: fn()) { scenarios.run(main, autostart: false, scene) }

fn usage_error(message: Str) -> CommandResult {
  CommandResult { exit_code: 2, stderr: "endless: {message} (see --help)\n" }
}

fn run_paper(options: Str, contents: [u8]) -> CommandResult {
  write_file("paper.txt", contents)
  run_command("{options} --paper paper.txt".trim())
}

// Checks all that a paper prints. The texts are given without their last line ending.
fn check_paper(
  options: Str,
  contents: Str,
  answers: Str,
  reasons: Str = "",
  exit_code: u8 = 0,
  line_ending: Str = "\n",
) {
  stderr = if reasons.is_empty() { "" } else { "{reasons}\n" }
  with_tool(() => {
    expect run_paper(options, "{contents}\n".replace("\n", line_ending))
      == CommandResult { exit_code, stdout: "{answers}\n", stderr }
  })
}

test "an answer is printed to the places that are asked" with scenarios {
  with_tool(() => {
    expect run_command("pi")
      == CommandResult { stdout: "3.14159265358979323846264338327950288419716939937510...\n" }
    expect run_command("-d 5 -sqrt(2)") == CommandResult { stdout: "-1.41421...\n" }
    expect run_command("-d 5 1/3+1/2") == CommandResult { stdout: "0.83333...\nexactly 5/6\n" }
    expect run_command("2^64") == CommandResult { stdout: "18446744073709551616\n" }
  })
}

test "each kind of refusal has its exit code" with scenarios {
  with_tool(() => {
    expect run_command("1/0")
      == CommandResult { exit_code: 1, stderr: "undefined: division by zero\n" }
    expect run_command("1)")
      == CommandResult { exit_code: 2, stderr: "can't read: column 2: expected an operator\n" }
    expect run_command("-d -1 pi").exit_code == 2
    expect run_command("--effort 20 1/(exp(ln(2))-2)")
      == CommandResult { exit_code: 3, stderr: "undecided: a divisor can't be told from zero\n" }
    expect run_command("--effort 20 exp(ln(0.25))") == CommandResult {
      exit_code: 3,
      stdout: "0.2...\n",
      stderr: "undecided: the value is within 10^-70 of 0.25, too close to tell which side it's on\n",
    }
  })
}

test "scrolling needs a terminal" with scenarios {
  with_tool(() => {
    result = run_command(each("", "--scroll pi"))
    expect result.exit_code == 2 and result.stderr.starts_with("can't use the terminal")
  })
}

test "more than ten million places are refused" with scenarios {
  with_tool(() => {
    expect run_command("--digits 10000001 1/3") == usage_error("--digits must be 0 to 10000000")
    expect run_command("--effort 10000001 pi") == usage_error("--effort must be 0 to 10000000")
    expect run_command("--digits 10000000 --effort 10000000 1/8")
      == CommandResult { stdout: "0.125\nexactly 1/8\n" }
  })
}

test "a number of places is taken if it's within the limit, and otherwise I'm told the limit"
    with scenarios {
  with_tool(() => {
    (option, name) = each(("-d", "--digits"), ("--digits", "--digits"), ("--effort", "--effort"))
    for zeros in 0..40 {
      for number in ["1{"0".repeat(zeros)}", "9".repeat(zeros + 1)] {
        result = run_command("{option} {number} 2")
        if number.size < 8 or number == "10000000" {
          expect result == CommandResult { stdout: "2\n" }
        } else {
          expect result == usage_error("{name} must be 0 to 10000000")
        }
      }
    }
  })
}

test "a value that only resembles an exact case gets its own digits" with scenarios {
  with_tool(() => {
    expect run_command("--digits 10 ln(2*e)") == CommandResult { stdout: "1.6931471805...\n" }
    expect run_command("--digits 10 log(100*pi)") == CommandResult { stdout: "2.4971498726...\n" }
    expect run_command("--digits 10 atan(pi)") == CommandResult { stdout: "1.2626272556...\n" }
    expect run_command("--digits 10 sin(e)") == CommandResult { stdout: "0.4107812905...\n" }
  })
}

test "a tiny root isn't taken for zero" with scenarios {
  with_tool(() => {
    expect run_command("--digits 10 1/3+sqrt(pi*1e-5000)*1e2500")
      == CommandResult { stdout: "2.1057871842...\n" }
  })
}

test "a rounded answer is one labeled line" with scenarios {
  with_tool(() => {
    expect run_command("--sf 3 exp(-1000)") == CommandResult { stdout: "5.08e-435 (3 sf)\n" }
    expect run_command("--sf 3 ln(8)/ln(2)") == CommandResult { stdout: "3.00 (3 sf)\n" }
    expect run_command("--dp 2 -5/6") == CommandResult { stdout: "-0.83 (2 dp)\n" }
    expect run_command("--dp 0 pi") == CommandResult { stdout: "3 (0 dp)\n" }
  })
}

test "nothing is printed if there's no rounded answer" with scenarios {
  with_tool(() => {
    expect run_command("--dp 2 1/0")
      == CommandResult { exit_code: 1, stderr: "undefined: division by zero\n" }
    expect run_command("--sf 2 1)")
      == CommandResult { exit_code: 2, stderr: "can't read: column 2: expected an operator\n" }
    expect run_command("--effort 20 --dp 2 0.125-pi*1e-50") == CommandResult {
      exit_code: 3,
      stderr: "undecided: the answer can't be told from a half, so it may round either way to 2 dp\n",
    }

    expect run_command("--effort 50 --dp 2 0.125-pi*1e-50").stdout == "0.12 (2 dp)\n"
  })
}

test "rounding to too few or too many digits is refused, and I'm told the limit" with scenarios {
  with_tool(() => {
    number = each("-1", "10000001", "9".repeat(30))
    expect run_command("--dp {number} pi") == usage_error("--dp must be 0 to 10000000")
    expect run_command("--sf {number} pi") == usage_error("--sf must be 1 to 10000000")
    expect run_command("--sf 0 pi") == usage_error("--sf must be 1 to 10000000")
  })
}

test "options that don't go together are refused" with scenarios {
  with_tool(() => {
    for options in ["--dp 2 --sf 3", "--dp 2 --digits 50", "-d 2 --sf 3"] {
      expect run_command("{options} pi") == usage_error("give only one of --digits, --dp and --sf")
    }

    for options in ["pi", "--scroll"] {
      expect run_command("--paper paper.txt {options}")
        == usage_error("--paper can't be used with an expression or --scroll")
    }

    for options in ["--dp 2", "--sf 3", "--dp 2 --scroll pi", "--sf 3 -s pi"] {
      expect run_command(options)
        == usage_error("the screen doesn't round, so it can't take --dp or --sf")
    }
  })
}

test "a paper's lines are rounded as they ask, or else as the options do" with scenarios {
  contents = """
    # Question 1: a triangle
    a = sqrt(8^2 + 11^2 - 2*8*11*cos(37*deg))
    B = asin(8*sin(37*deg)/a)/deg to 1 dp

    # Question 2
    savings = 1000*(1 + 0.05/365)^(365*30) to 2 dp  # daily interest
    q2b = 5/6 - 3/8
    q2c = ln(8)/ln(2)
    q2d = (3 + sqrt(5))*(3 - sqrt(5))
    """
  answers = """
    a = 6.67 (3 sf)
    B = 46.2 (1 dp)
    savings = 4481.23 (2 dp)
    q2b = 0.458 (3 sf), exactly 11/24
    q2c = 3.00 (3 sf)
    q2d = 4.00 (3 sf)
    """
  check_paper("--sf 3", contents, answers)
}

test "a name stands for the true value, in a paper with Windows line endings" with scenarios {
  contents = """
    third = 1/3 to 1 dp
    whole = 3*third
    s = sqrt(2) to 2 sf
    S = s*s
    d = 1 - 3
    square = d^2
    r = s/2
    eighth = 1/8
    short = 1/999999999999
    long = 1e-12
    """
  answers = """
    third = 0.3 (1 dp), exactly 1/3
    whole = 1
    s = 1.4 (2 sf)
    S = 2
    d = -2
    square = 4
    r = 0.70710...
    eighth = 0.125, exactly 1/8
    short = 0.00000..., exactly 1/999999999999
    long = 0.00000...
    """
  check_paper("--digits 5", contents, answers, line_ending: "\r\n")
}

test "a paper's answers are rounded as a mark scheme asks" with scenarios {
  contents = """
    a = 0.125 to 2 dp
    b = -2.5 to 0 dp
    c = -pi/1000 to 2 dp
    d = 9.995 to 3 sf
    f = 12345 to 3 sf
    g = 999499999 to 3 sf
    h = 999500000 to 3 sf
    i = 0.00009995 to 3 sf
    j = -pi/10^5 to 1 sf
    k = 0 to 3 sf
    l = log(2) + log(5) to 3 sf
    m = sin(1)^2 + cos(1)^2 - 1 to 2 dp
    n = 0.125 - pi*1e-3000 to 2 dp
    """
  answers = """
    a = 0.13 (2 dp), exactly 1/8
    b = -3 (0 dp), exactly -5/2
    c = 0.00 (2 dp)
    d = 10.0 (3 sf), exactly 1999/200
    f = 12300 (3 sf)
    g = 999000000 (3 sf)
    h = 1.00e9 (3 sf)
    i = 0.000100 (3 sf), exactly 1999/20000000
    j = -3e-5 (1 sf)
    k = 0 (3 sf)
    l = 1.00 (3 sf)
    m = 0.00 (2 dp)
    n = 0.12 (2 dp)
    """
  check_paper("", contents, answers)
}

test "a paper goes on past a line that's undecided" with scenarios {
  contents = """
    half = sin(1)^2/8 + cos(1)^2/8
    more = half + 0.001

    zero = sin(1)^2 + cos(1)^2 - 1 to 3 sf
    one = zero + 1
    over = 1/zero
    after = 0*over
    """
  answers = """
    half = undecided
    more = 0.13 (2 dp)
    zero = undecided
    one = 1.00 (2 dp)
    over = undecided
    after = undecided
    """
  reasons = """
    line 1: undecided: the answer can't be told from a half, so it may round either way to 2 dp
    line 4: undecided: the answer can't be told from zero
    line 6: undecided: a divisor can't be told from zero
    line 7: undecided: over has no value
    """
  check_paper("--dp 2", contents, answers, reasons, exit_code: 3)
}

test "undefined and too large outrank undecided" with scenarios {
  contents = """
    a = ln(0)
    b = 10^(10^7)
    c = b + a
    d = 0*a
    f = 1/(sin(1)^2 + cos(1)^2 - 1)
    g = pi
    """
  answers = """
    a = undefined
    b = too large
    c = too large
    d = undefined
    f = undecided
    g = 3.142 (4 sf)
    """
  reasons = """
    line 1: undefined: the logarithm of a number that isn't positive
    line 2: too large: a value has over a million digits before the point
    line 3: too large: b has no value
    line 4: undefined: a has no value
    line 5: undecided: a divisor can't be told from zero
    """
  check_paper("--sf 4", contents, answers, reasons, exit_code: 1)
}

test "a paper that can't be read is refused before any of it is printed" with scenarios {
  with_tool(() => {
    expect run_command("--paper missing.txt") == CommandResult {
      exit_code: 2,
      stderr: "can't open the paper: \"missing.txt\": no such file or folder\n",
    }

    expect run_paper("", "# Question 1\na = 2\n\nb = a + c\nc = 3\n") == CommandResult {
      exit_code: 2,
      stderr: "line 4: can't read: column 9: nothing is named c\n",
    }
  })
}

test "only a comment may have bytes that aren't UTF-8" with scenarios {
  degrees: List<u8> = [0xb0]
  with_tool(() => {
    expect run_paper("", concat(["a = 30  # 30", degrees])) == CommandResult { stdout: "a = 30\n" }
    result = run_paper("", concat(["\na = 30", degrees]))
    expect result.exit_code == 2
      and result.stdout.is_empty()
      and result.stderr.starts_with("line 2")
  })
}

test "a paper is cut off at 50 places unless I say otherwise" with scenarios {
  with_tool(() => {
    expect run_paper("", "a = 1/3").stdout == "a = 0.{"3".repeat(50)}..., exactly 1/3\n"
    expect run_paper("", "# To do") == CommandResult {}
  })
}

test "a floor or a ceiling prints as a whole number" with scenarios {
  with_tool(() => {
    expect run_command("ceil(ln(2)/ln(1.05))") == CommandResult { stdout: "15\n" }
    expect run_command("--sf 3 ceil(ln(2)/ln(1.05))") == CommandResult { stdout: "15.0 (3 sf)\n" }
    expect run_command("--sf 3 ceil(-1/pi)") == CommandResult { stdout: "0 (3 sf)\n" }
    expect run_command("floor(exp(pi*sqrt(163)))")
      == CommandResult { stdout: "262537412640768743\n" }
    expect run_command("1/ceil(pi)") == CommandResult { stdout: "0.25\nexactly 1/4\n" }
  })
}

test "a paper goes on from its whole-number answers" with scenarios {
  contents = """
    # Savings of 3200 at 3.5% a year first reach 5000
    years = ceil(ln(5000/3200)/ln(1.035))
    total = 3200*1.035^years to 2 dp
    # 230 people, in coaches of 53
    coaches = ceil(230/53)
    spare = 53*coaches - 230
    taken = 230/(53*coaches) to 3 sf
    # Shelves of 0.85, cut from a diagonal
    d = sqrt(3^2 + 5^2) to 0 dp
    shelves = floor(d/0.85) to 3 sf
    left = d - 0.85*shelves to 3 dp
    """
  answers = """
    years = 13
    total = 5004.66 (2 dp)
    coaches = 5
    spare = 35
    taken = 0.868 (3 sf), exactly 46/53
    d = 6 (0 dp)
    shelves = 6.00 (3 sf)
    left = 0.731 (3 dp)
    """
  check_paper("", contents, answers)
}

test "floor goes down and ceil goes up, whatever the sign" with scenarios {
  contents = """
    a = floor(-7/2)
    b = ceil(-7/2)
    c = floor(-pi)
    d = ceil(-1/pi)
    f = ceil(1e-40*sqrt(2))
    g = floor(-6)
    h = ceil(0.1*30)
    i = floor(3 - 1e-60)
    j = (-2)^floor(pi)
    k = ceil(floor(10*e)/4)
    """
  answers = """
    a = -4
    b = -3
    c = -4
    d = 0
    f = 1
    g = -6
    h = 3
    i = 2
    j = -8
    k = 7
    """
  check_paper("", contents, answers)
}

test "a floor or a ceiling with no answer is refused" with scenarios {
  with_tool(() => {
    expect run_command("ceil(ln(8)/ln(2))") == CommandResult {
      exit_code: 3,
      stderr: "undecided: the argument of floor or ceil can't be told from a whole number\n",
    }

    expect run_paper("", "a = floor(sqrt(-2))\nb = ceil(a)\nc = floor(sqrt(99))\n")
      == CommandResult {
        exit_code: 1,
        stdout: "a = undefined\nb = undefined\nc = 9\n",
        stderr: "line 1: undefined: an even root of a negative number\nline 2: undefined: a has no value\n",
      }

    expect run_command("'floor(2.5, 1)'") == CommandResult {
      exit_code: 2,
      stderr: "can't read: column 10: expected an operator or )\n",
    }

    expect run_paper("", "wall = 2.4*4.2\nfloor = 4.2*3.1\n") == CommandResult {
      exit_code: 2,
      stderr: "line 2: can't read: column 1: floor already has a meaning, so it can't be a name\n",
    }
  })
}

test "a line and its comment end at a carriage return too" with scenarios {
  with_tool(() => {
    expect run_paper("", "# Q1\ra = 1\rb = 2\r") == CommandResult { stdout: "a = 1\nb = 2\n" }

    mixed = "# Q1\ra = 1 # first\rb = a + 1\r\n\r# Q2\nc = 1/(b - 2)\rd = sqrt(b) to 2 dp\r"
    expect run_paper("", mixed) == CommandResult {
      exit_code: 1,
      stdout: "a = 1\nb = 2\nc = undefined\nd = 1.41 (2 dp)\n",
      stderr: "line 6: undefined: division by zero\n",
    }
  })
}

type LineKind = blank | spaces | comment | cut_character | question | with_comment | undefined

table LineEnding | text: Str {
  lf             | "\n"
  cr             | "\r"
  cr_lf          | "\r\n"
}

type Lines = List<(LineKind, LineEnding)> where it.size <= 8

test "every question is answered, under its own line number, whatever the line endings" (
  lines: Lines,
  has_last_ending: Bool,
) with scenarios {
  var contents = List<u8>(), stdout = "", stderr = "", line = 0
  for at, (kind, ending) in lines {
    // An LF straight after a CR is part of the same ending.
    if kind is not :blank or ending is not :lf or not contents.ends_with("\r") { line += 1 }
    match kind {
      :blank => {}
      :spaces => contents.extend(" \t")
      :comment => contents.extend("# q0 = 1")
      :cut_character => contents.extend(['#', 0xe2, 0x82])
      :question => contents.extend("q{line} = {line}")
      :with_comment => contents.extend("q{line} = {line} # + 1")
      :undefined => contents.extend("q{line} = 1/0")
    }

    if has_last_ending or at < lines.size - 1 { contents.extend(ending.text) }
    if kind is :question | :with_comment { stdout.add("q{line} = {line}\n") }
    if kind is :undefined {
      stdout.add("q{line} = undefined\n")
      stderr.add("line {line}: undefined: division by zero\n")
    }
  }

  with_tool(() => {
    expect run_paper("", contents)
      == CommandResult { exit_code: if stderr.is_empty() { 0 } else { 1 }, stdout, stderr }
  })
}

const unknown_power = "a negative number to a power that isn't known to be an exact fraction"

test "a negative number to a power that isn't known to be a fraction is undecided" with scenarios {
  with_tool(() => {
    for text in ["(-2)^(ln(8)/ln(2))", "(-2)^((3+pi)-pi)", "(-2)^pi", "root(-8,ln(8)/ln(2))"] {
      expect run_command(text)
        == CommandResult { exit_code: 3, stderr: "undecided: {unknown_power}\n" }
    }

    expect run_command("(-8)^(1/2)")
      == CommandResult { exit_code: 1, stderr: "undefined: an even root of a negative number\n" }
  })
}

test "in a paper, such a power leaves its name with no value" with scenarios {
  contents = """
    n = ln(8)/ln(2) to 1 dp
    a = (-2)^n
    b = a + 1
    c = (-2)^pi
    d = root(-8, n)
    f = (-8)^(1/3)
    g = (-2)^log(8, 2)
    h = 2^n to 1 dp
    """
  answers = """
    n = 3.0 (1 dp)
    a = undecided
    b = undecided
    c = undecided
    d = undecided
    f = -2
    g = -8
    h = 8.0 (1 dp)
    """
  reasons = """
    line 2: undecided: {unknown_power}
    line 3: undecided: a has no value
    line 4: undecided: {unknown_power}
    line 5: undecided: {unknown_power}
    """
  check_paper("", contents, answers, reasons, exit_code: 3)
}

test "a huge fraction is left out, unless I ask for as many digits" with scenarios {
  with_tool(() => {
    expect run_command("(1+0.05/365)^(365*30)")
      == CommandResult { stdout: "4.48122868852451524775228008582748255848482978098991...\n" }

    digits = "-1{"428571".repeat(16)}428.42857..."
    expect run_command("--digits 5 (1-10^100)/7")
      == CommandResult { stdout: "{digits}\nexactly -{"9".repeat(100)}/7\n" }

    power = "15684240429131529254685698284890751184639406145730291592802676915731672495230992603635422093849215049"
    expect run_command("--digits 101 1/3^210")
      == CommandResult { stdout: "0.{"0".repeat(100)}6...\nexactly 1/{power}\n" }
  })
}

test "a fraction is spelled out just if neither of its numbers is over the limit" with scenarios {
  (option, places, limit) = each(
    ("", 50, 100),
    ("-d 0", 0, 100),
    ("-d 100", 100, 100),
    ("-d 101", 101, 101),
    ("-d 250", 250, 250),
  )
  (length, sign) = (each(2, limit - 1, limit, limit + 1, 10 * limit), each("", "-"))

  // These are the least and the greatest numbers of that length.
  (long, short) = each(("1" + "0".repeat(length - 1), "3"), ("9".repeat(length), "2"))
  text = each("{sign}{long}/{short}", "{sign}{short}/{long}")
  var answer = Answer(text, 0)
  answer.reach(places)
  exactly = if length <= limit { "exactly {text}\n" } else { "" }
  with_tool(() => {
    expect run_command("{option} ({text})".trim())
      == CommandResult { stdout: "{answer.text(places)}\n{exactly}" }
  })
}
