// How a paper is saved: its encoding and its line endings.
import server/scenarios { CommandResult }
import ../main { check_paper, run_paper, with_tool }

test "only a comment may have bytes that aren't UTF-8" with scenarios {
  degrees: List<u8> = [0xb0]
  with_tool(() => {
    expect run_paper("", concat(["a = 30  # 30", degrees])) == CommandResult { stdout: "a = 30\n" }
    result = run_paper("", concat(["\na = 30", degrees]))
    expect result.exit_code == 2
      and result.stdout.is_empty()
      and result.stderr.starts_with("line 2")
  })
}

test "a line and its comment end at a carriage return too" with scenarios {
  with_tool(() => {
    expect run_paper("", "# Q1\ra = 1\rb = 2\r") == CommandResult { stdout: "a = 1\nb = 2\n" }

    mixed = "# Q1\ra = 1 # first\rb = a + 1\r\n\r# Q2\nc = 1/(b - 2)\rd = sqrt(b) to 2 dp\r"
    expect run_paper("", mixed) == CommandResult {
      exit_code: 1,
      stdout: "a = 1\nb = 2\nc = undefined\nd = 1.41 (2 dp)\n",
      stderr: "line 6: undefined: division by zero\n",
    }
  })
}

type LineKind = blank | spaces | comment | cut_character | question | with_comment | undefined

table LineEnding | text: Str {
  lf             | "\n"
  cr             | "\r"
  cr_lf          | "\r\n"
}

type Lines = List<(LineKind, LineEnding)> where it.size <= 8

test "every question is answered, under its own line number, whatever the line endings" (
  lines: Lines,
  has_last_ending: Bool,
) with scenarios {
  var contents = List<u8>(), stdout = "", stderr = "", line = 0
  for at, (kind, ending) in lines {
    // An LF straight after a CR is part of the same ending.
    if kind is not :blank or ending is not :lf or not contents.ends_with("\r") { line += 1 }
    match kind {
      :blank => {}
      :spaces => contents.extend(" \t")
      :comment => contents.extend("# q0 = 1")
      :cut_character => contents.extend(['#', 0xe2, 0x82])
      :question => contents.extend("q{line} = {line}")
      :with_comment => contents.extend("q{line} = {line} # + 1")
      :undefined => contents.extend("q{line} = 1/0")
    }

    if has_last_ending or at < lines.size - 1 { contents.extend(ending.text) }
    if kind is :question | :with_comment { stdout.add("q{line} = {line}\n") }
    if kind is :undefined {
      stdout.add("q{line} = undefined\n")
      stderr.add("line {line}: undefined: division by zero\n")
    }
  }

  with_tool(() => {
    expect run_paper("", contents)
      == CommandResult { exit_code: if stderr.is_empty() { 0 } else { 1 }, stdout, stderr }
  })
}

test "a paper may have a byte-order mark, tabs and any kind of expression" with scenarios {
  contents = """
    a = -2^2
    b\t=\t2^3^2
    c = 0^0
    d = 8^(2/3)
    f = sqrt(2)*sqrt(8)
    g = asin(1/2)*180/pi
    h = log(1,024)
    i = 12/2/3*5
    j = root(-32, 5)
    k = e to 2dp
    """
  answers = """
    a = -4
    b = 512
    c = 1
    d = 4
    f = 4
    g = 30
    h = 0
    i = 10
    j = -2
    k = 2.72 (2 dp)
    """
  check_paper("", "\u{feff}{contents}", answers)
}
