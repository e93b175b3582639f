// One expression, whose digits are cut off.
import server/scenarios { CommandResult, run_command }
import ../main { with_tool }

test "an answer is printed to the places that are asked" with scenarios {
  with_tool(() => {
    expect run_command("pi")
      == CommandResult { stdout: "3.14159265358979323846264338327950288419716939937510...\n" }
    expect run_command("-d 5 -sqrt(2)") == CommandResult { stdout: "-1.41421...\n" }
    expect run_command("-d 5 1/3+1/2") == CommandResult { stdout: "0.83333...\nexactly 5/6\n" }
    expect run_command("2^64") == CommandResult { stdout: "18446744073709551616\n" }
  })
}

test "each kind of refusal has its exit code" with scenarios {
  with_tool(() => {
    expect run_command("1/0")
      == CommandResult { exit_code: 1, stderr: "undefined: division by zero\n" }
    expect run_command("1)")
      == CommandResult { exit_code: 2, stderr: "can't read: column 2: expected an operator\n" }
    expect run_command("-d -1 pi").exit_code == 2
    expect run_command("--effort 20 1/(exp(ln(2))-2)")
      == CommandResult { exit_code: 3, stderr: "undecided: a divisor can't be told from zero\n" }
    expect run_command("--effort 20 exp(ln(0.25))") == CommandResult {
      exit_code: 3,
      stdout: "0.2...\n",
      stderr: "undecided: the value is within 10^-70 of 0.25, too close to tell which side it's on\n",
    }
  })
}

test "a value that only resembles an exact case gets its own digits" with scenarios {
  with_tool(() => {
    expect run_command("--digits 10 ln(2*e)") == CommandResult { stdout: "1.6931471805...\n" }
    expect run_command("--digits 10 log(100*pi)") == CommandResult { stdout: "2.4971498726...\n" }
    expect run_command("--digits 10 atan(pi)") == CommandResult { stdout: "1.2626272556...\n" }
    expect run_command("--digits 10 sin(e)") == CommandResult { stdout: "0.4107812905...\n" }
  })
}

test "a tiny root isn't taken for zero" with scenarios {
  with_tool(() => {
    expect run_command("--digits 10 1/3+sqrt(pi*1e-5000)*1e2500")
      == CommandResult { stdout: "2.1057871842...\n" }
  })
}

test "a value on a digit boundary shows the digits before it, at the usual effort" with scenarios {
  with_tool(() => {
    expect run_command("exp(ln(0.125))") == CommandResult {
      exit_code: 3,
      stdout: "0.12...\n",
      stderr: "undecided: the value is within 10^-10050 of 0.125, too close to tell which side it's on\n",
    }
  })
}

test "a negative value keeps its sign when all the digits shown are zero" with scenarios {
  with_tool(() => {
    expect run_command("--digits 2 -pi/1000") == CommandResult { stdout: "-0.00...\n" }
  })
}
