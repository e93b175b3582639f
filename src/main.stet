import cli
import io
import screen_io { ScreenIo }
import system
import tasks
import terminal
import extra/term_ui as ui
import ./answer { Answer }
import ./desk { Board, Desk }
import ./effort { Places }
import ./exactly
import ./fourier
import ./paper { Style }
import ./products
import ./quantities { Quantity }
import ./questions { LineRefusal }
import ./real { Reals }
import ./rounding { Figures }
import ./view { App }

// Nothing gets a product from the transform without checking it.
claim never uses fourier.product except [products.by_transform]
claim never uses fourier.product_in_chunks except [products.by_transform]
claim never uses fourier.square except [products.square_by_transform]

const default_digits: Places = 50

// Works out a real number, and shows only the digits that it has established. With no expression
// or paper, it opens a screen on which to type expressions and scroll through their answers.
//
// Digits are cut off, unless --dp or --sf rounds them to the nearest, as in 3.00 (3 sf). An exact
// half goes away from zero. A value that can't be told from a half, or for figures from zero, is
// undecided. Figures below 0.0001 or from 10^9 up are in standard form, as in 5.08e-435. Give only
// one of --digits, --dp and --sf. The screen never rounds. Unless it's rounded, a lone fraction is
// also given exactly, if neither of its numbers has over 100 digits, or --digits if that's more.
//
// A paper has lines of `name = expression`, which may end in `to N dp` or `to N sf`. Other lines
// follow the options, and # starts a comment. A name is a letter and then any letters or digits. It
// can't be `to`, a built-in name or an earlier line's. In later lines it stands for the true value,
// and not the printed one. Each line prints its answer, and a short fraction exactly too. A line
// with no answer prints undefined, too large or undecided, and its reason goes to standard error. A
// line that uses names with no value gets the leftmost one's verdict.
//
// The exit code is 2 if anything can't be read. Otherwise it's 1 if an answer is undefined or too
// large, or else 3 if one is undecided.
data Options {
  expression: cli.AnyText?,  // such as 'exp(pi * sqrt(163))'
  digits: Places?,  // how many decimal places to print, 50 by default
  dp: Places?,  // round to N decimal places
  sf: Figures?,  // round to N significant figures
  paper: cli.File?,  // work out each line of a file, in place of an expression
  scroll: Bool,  // scroll through the answer instead of printing it
  effort: Places = effort.default_effort,  // how many digits further to look before giving up
}

Options is cli.Cli {
  expression as "EXPRESSION",
  digits as "-d --digits N",
  dp as "--dp N",
  sf as "--sf N",
  paper as "--paper FILE",
  scroll as "-s --scroll",
  effort as "--effort N"
}

fn Options.style(self) -> Style {
  if @dp is some(count) { return :rounded(:places(count)) }
  if @sf is some(count) { return :rounded(:figures(count)) }
  :cut_off(@digits else default_digits)
}

// Returns none if the options can be used together.
fn Options.conflict(self) -> LogLine? {
  if Int(@digits is not none) + Int(@dp is not none) + Int(@sf is not none) > 1 {
    return "give only one of --digits, --dp and --sf"
  }

  if @paper is not none and (@scroll or @expression is not none) {
    return "--paper can't be used with an expression or --scroll"
  }

  if @style() is :rounded(_) and @paper is none and (@scroll or @expression is none) {
    return "the screen doesn't round, so it can't take --dp or --sf"
  }

  none
}

fn print_expression(text: Str, style: Style, effort: Places) {
  var reals = Reals(effort)
  quantity = quantities.evaluate(edit reals, quantities.parse(text))
  match style {
    :cut_off(places) => print_cut_off(edit reals, quantity, places)
    :rounded(wanted) => Console.print(rounding.text(edit reals, quantity, wanted))
  }
}

// If the answer gets stuck, this prints the digits before that place, and then fails.
fn print_cut_off(edit reals: Reals, quantity: Quantity, places: Places) {
  var answer = Answer(edit reals, quantity)
  answer.reach(edit reals, places)
  if answer.has(0) { Console.print(answer.text(places)) }
  if exactly.fraction_to_give(quantity.source, exactly.alone(places)) is some(x) {
    Console.print("exactly {x}")
  }

  if answer.ending is :stuck(refusal) { fail refusal }
}

// Returns the exit code.
fn print_paper(file: Path, usual: Style, effort: Places) -> u8 {
  contents = io.read(file) catch e { return io.report(2, "can't open the paper: {e}") }
  asked = questions.parse(contents.utf8_lossy()) catch e {
    return io.report(e.refusal.verdict.exit_code, system.unquoted_line("{e}"))
  }

  outcomes = paper.work_out(asked, usual, effort)
  for at, question in asked {
    match outcomes[at] {
      :answered(text) => Console.print("{question.name} = {text}")
      :refused(refusal) => {
        Console.print("{question.name} = {refusal.verdict.label}")
        io.print_error("{LineRefusal { line: question.line, refusal }}")
      }
    }
  }

  paper.exit_code(outcomes)
}

fn run_screen(edit app: App) {
  // With the mouse left alone, the terminal can still select digits to copy. A stride's digits are
  // drawn as soon as they're ready, as strides are too few to need gathering into frames.
  options = ui.Options { uses_mouse: false, frame_interval: 0ms, redraw_on: desk.progressed }
  _ = ui.run(edit app, options, (edit draft, edit provider) => with ui.View = edit provider {
    view.show(
      edit draft,
      if draft.request is some(request) { Desk.outcome_of(request.expression) } else { :pending },
    )
    if draft.request is some(request) { Desk.ask(request) }
  })
}

fn scroll_answers(first: Str, effort: Places) {
  var app = App()
  app.enter(first)
  (_, received) = terminal.full_screen(2s, screen => with ScreenIo = screen.io(), Desk = Board() {
    tasks.cancel_when(() => run_screen(edit app), () => desk.work(effort))
  })

  if received is some(signal) { Signals.exit_with_signal(signal) }
}

// Only a number of digits can be invalid. The library's own message leaves out the limit if the
// number is too long for an Int.
fn with_limit(take error: cli.Error) -> cli.Error {
  if error.reason is not :invalid { return error }
  least = if "{error.name}" == "--sf" { 1 } else { 0 }
  cli.invalid("endless", "{error.name} must be {least} to {effort.max_places}")
}

fn main() -> u8 {
  options = cli.read<Options>("endless") catch e { return cli.report(with_limit(e)) }
  if options.conflict() is some(conflict) { return cli.report(cli.invalid("endless", conflict)) }
  if options.paper is some(file) {
    return print_paper(file.path(), options.style(), options.effort)
  }

  if options.expression is some(expression) and not options.scroll {
    print_expression(expression.text(), options.style(), options.effort) catch refusal {
      return io.report(refusal.verdict.exit_code, system.unquoted_line("{refusal}"))
    }
  } else {
    scroll_answers(options.expression?.text() else "", options.effort) catch e {
      return io.report(2, "can't use the terminal: {e}")
    }
  }

  0
}
