// Which options are taken, and which are refused.
import server/scenarios { CommandResult, run_command }
import ../main { with_tool }

fn usage_error(message: Str) -> CommandResult {
  CommandResult { exit_code: 2, stderr: "endless: {message} (see --help)\n" }
}

test "options that don't go together are refused" with scenarios {
  with_tool(() => {
    for options in ["--dp 2 --sf 3", "--dp 2 --digits 50", "-d 2 --sf 3"] {
      expect run_command("{options} pi") == usage_error("give only one of --digits, --dp and --sf")
    }

    for options in ["pi", "--scroll"] {
      expect run_command("--paper paper.txt {options}")
        == usage_error("--paper can't be used with an expression or --scroll")
    }

    for options in ["--dp 2", "--sf 3", "--dp 2 --scroll pi", "--sf 3 -s pi"] {
      expect run_command(options)
        == usage_error("the screen doesn't round, so it can't take --dp or --sf")
    }
  })
}

test "more than ten million places are refused" with scenarios {
  with_tool(() => {
    expect run_command("--digits 10000001 1/3") == usage_error("--digits must be 0 to 10000000")
    expect run_command("--effort 10000001 pi") == usage_error("--effort must be 0 to 10000000")
    expect run_command("--digits 10000000 --effort 10000000 1/8")
      == CommandResult { stdout: "0.125\nexactly 1/8\n" }
  })
}

test "a number of places is taken if it's within the limit, and otherwise I'm told the limit"
    with scenarios {
  with_tool(() => {
    (option, name) = each(("-d", "--digits"), ("--digits", "--digits"), ("--effort", "--effort"))
    for zeros in 0..40 {
      for number in ["1{"0".repeat(zeros)}", "9".repeat(zeros + 1)] {
        result = run_command("{option} {number} 2")
        if number.size < 8 or number == "10000000" {
          expect result == CommandResult { stdout: "2\n" }
        } else {
          expect result == usage_error("{name} must be 0 to 10000000")
        }
      }
    }
  })
}

test "rounding to too few or too many digits is refused, and I'm told the limit" with scenarios {
  with_tool(() => {
    number = each("-1", "10000001", "9".repeat(30))
    expect run_command("--dp {number} pi") == usage_error("--dp must be 0 to 10000000")
    expect run_command("--sf {number} pi") == usage_error("--sf must be 1 to 10000000")
    expect run_command("--sf 0 pi") == usage_error("--sf must be 1 to 10000000")
  })
}

test "scrolling needs a terminal" with scenarios {
  with_tool(() => {
    result = run_command(each("", "--scroll pi"))
    expect result.exit_code == 2 and result.stderr.starts_with("can't use the terminal")
  })
}
