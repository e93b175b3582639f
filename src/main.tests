// These tests run the real main on a simulated machine.
import server/scenarios { CommandResult, run_command }

fn with_tool(scene: fn()) { scenarios.run(main, autostart: false, scene) }

test "an answer is printed to the places that are asked" with scenarios {
  with_tool(() => {
    expect run_command("pi")
      == CommandResult { stdout: "3.14159265358979323846264338327950288419716939937510...\n" }
    expect run_command("-d 5 -sqrt(2)") == CommandResult { stdout: "-1.41421...\n" }
    expect run_command("-d 5 1/3+1/2") == CommandResult { stdout: "0.83333...\nexactly 5/6\n" }
    expect run_command("2^64") == CommandResult { stdout: "18446744073709551616\n" }
  })
}

test "each kind of refusal has its exit code" with scenarios {
  with_tool(() => {
    expect run_command("1/0")
      == CommandResult { exit_code: 1, stderr: "undefined: division by zero\n" }
    expect run_command("1)")
      == CommandResult { exit_code: 2, stderr: "can't read: column 2: expected an operator\n" }
    expect run_command("-d -1 pi").exit_code == 2
    expect run_command("--effort 20 1/(exp(ln(2))-2)")
      == CommandResult { exit_code: 3, stderr: "undecided: a divisor can't be told from zero\n" }
    expect run_command("--effort 20 exp(ln(0.25))") == CommandResult {
      exit_code: 3,
      stdout: "0.2...\n",
      stderr: "undecided: the value is within 10^-70 of 0.25, too close to tell which side it's on\n",
    }
  })
}

test "scrolling needs a terminal" with scenarios {
  with_tool(() => {
    result = run_command(each("", "--scroll pi"))
    expect result.exit_code == 2 and result.stderr.starts_with("can't use the terminal")
  })
}

test "more than ten million places are refused" with scenarios {
  with_tool(() => {
    expect run_command("--digits 10000001 1/3") == CommandResult {
      exit_code: 2,
      stderr: "endless: --digits must be 0 to 10000000 (see --help)\n",
    }

    expect run_command("--effort 10000001 pi") == CommandResult {
      exit_code: 2,
      stderr: "endless: --effort must be 0 to 10000000 (see --help)\n",
    }

    expect run_command("--digits 10000000 --effort 10000000 1/8")
      == CommandResult { stdout: "0.125\nexactly 1/8\n" }
  })
}

test "a number of places is taken if it's within the limit, and otherwise I'm told the limit"
    with scenarios {
  with_tool(() => {
    (option, name) = each(("-d", "--digits"), ("--digits", "--digits"), ("--effort", "--effort"))
    for zeros in 0..40 {
      for number in ["1{"0".repeat(zeros)}", "9".repeat(zeros + 1)] {
        result = run_command("{option} {number} 2")
        if number.size < 8 or number == "10000000" {
          expect result == CommandResult { stdout: "2\n" }
        } else {
          expect result.exit_code == 2 and result.stdout.is_empty()
          expect result.stderr == "endless: {name} must be 0 to 10000000 (see --help)\n"
        }
      }
    }
  })
}

test "a value that only resembles an exact case gets its own digits" with scenarios {
  with_tool(() => {
    expect run_command("--digits 10 ln(2*e)") == CommandResult { stdout: "1.6931471805...\n" }
    expect run_command("--digits 10 log(100*pi)") == CommandResult { stdout: "2.4971498726...\n" }
    expect run_command("--digits 10 atan(pi)") == CommandResult { stdout: "1.2626272556...\n" }
    expect run_command("--digits 10 sin(e)") == CommandResult { stdout: "0.4107812905...\n" }
  })
}

test "a tiny root isn't taken for zero" with scenarios {
  with_tool(() => {
    expect run_command("--digits 10 1/3+sqrt(pi*1e-5000)*1e2500")
      == CommandResult { stdout: "2.1057871842...\n" }
  })
}

test "a rounded answer is one labeled line" with scenarios {
  with_tool(() => {
    expect run_command("--sf 3 exp(-1000)") == CommandResult { stdout: "5.08e-435 (3 sf)\n" }
    expect run_command("--sf 3 ln(8)/ln(2)") == CommandResult { stdout: "3.00 (3 sf)\n" }
    expect run_command("--dp 2 -5/6") == CommandResult { stdout: "-0.83 (2 dp)\n" }
    expect run_command("--dp 0 pi") == CommandResult { stdout: "3 (0 dp)\n" }
  })
}

test "nothing is printed if there's no rounded answer" with scenarios {
  with_tool(() => {
    expect run_command("--dp 2 1/0")
      == CommandResult { exit_code: 1, stderr: "undefined: division by zero\n" }
    expect run_command("--sf 2 1)")
      == CommandResult { exit_code: 2, stderr: "can't read: column 2: expected an operator\n" }
    expect run_command("--effort 20 --dp 2 0.125-pi*1e-50") == CommandResult {
      exit_code: 3,
      stderr: "undecided: the answer can't be told from a half, so it may round either way to 2 dp\n",
    }

    expect run_command("--effort 50 --dp 2 0.125-pi*1e-50").stdout == "0.12 (2 dp)\n"
  })
}

fn usage_error(message: Str) -> CommandResult {
  CommandResult { exit_code: 2, stderr: "endless: {message} (see --help)\n" }
}

test "rounding to too few or too many digits is refused, and I'm told the limit" with scenarios {
  with_tool(() => {
    number = each("-1", "10000001", "9".repeat(30))
    expect run_command("--dp {number} pi") == usage_error("--dp must be 0 to 10000000")
    expect run_command("--sf {number} pi") == usage_error("--sf must be 1 to 10000000")
    expect run_command("--sf 0 pi") == usage_error("--sf must be 1 to 10000000")
  })
}

test "options that don't go together are refused" with scenarios {
  with_tool(() => {
    for options in ["--dp 2 --sf 3", "--dp 2 --digits 50", "-d 2 --sf 3"] {
      expect run_command("{options} pi") == usage_error("give only one of --digits, --dp and --sf")
    }

    for options in ["--dp 2", "--sf 3", "--dp 2 --scroll pi", "--sf 3 -s pi"] {
      expect run_command(options)
        == usage_error("the screen doesn't round, so it can't take --dp or --sf")
    }
  })
}
