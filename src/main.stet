import cli
import io
import system
import ./answer { Answer }
import ./effort { Places }

// Works out a real number, and shows only the digits that it has established.
data Options {
  expression: cli.AnyText,                 // such as 'exp(pi * sqrt(163))'
  digits: Places = 50,                     // how many decimal places to print
  effort: Places = effort.default_effort,  // how many digits further to look before giving up
}

Options is cli.Cli {
  expression as "EXPRESSION", digits as "-d --digits N", effort as "--effort N"
}

// If the answer gets stuck, this prints the digits before that place, and then fails.
fn print_answer(text: Str, places: Places, effort: Places) {
  var answer = Answer(text, effort)
  answer.reach(places)
  if answer.has(0) { Console.print(answer.text(places)) }
  if answer.fraction() is some(x) { Console.print("exactly {x}") }
  if answer.ending is :stuck(refusal) { fail refusal }
}

fn main() -> u8 {
  options = cli.read<Options>("endless") catch e { return cli.report(e) }
  print_answer(options.expression.text(), options.digits, options.effort) catch refusal {
    return io.report(refusal.verdict.exit_code, system.unquoted_line("{refusal}"))
  }

  0
}
