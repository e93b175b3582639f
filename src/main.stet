import cli
import io
import screen_io { ScreenIo }
import system
import tasks
import terminal
import extra/term_ui as ui
import ./answer { Answer }
import ./desk { Board, Desk }
import ./effort { Places }
import ./fourier
import ./products
import ./real { Reals }
import ./rounding { Figures, Rounding }
import ./view { App }

// Nothing gets a product from the transform without checking it.
claim never uses fourier.product except [products.by_transform]
claim never uses fourier.product_in_chunks except [products.by_transform]
claim never uses fourier.square except [products.square_by_transform]

const default_digits: Places = 50

// Works out a real number, and shows only the digits that it has established. With no expression,
// it opens a screen on which to type them and scroll through their answers.
//
// Digits are cut off, unless --dp or --sf rounds them to the nearest, as in 3.00 (3 sf). An exact
// half goes away from zero. A value that can't be told from a half, or for figures from zero, is
// undecided. Figures below 0.0001 or from 10^9 up are in standard form, as in 5.08e-435. Give only
// one of --digits, --dp and --sf. The screen never rounds.
data Options {
  expression: cli.AnyText?,                // such as 'exp(pi * sqrt(163))'
  digits: Places?,                         // how many decimal places to print, 50 by default
  dp: Places?,                             // round to N decimal places
  sf: Figures?,                            // round to N significant figures
  scroll: Bool,                            // scroll through the answer instead of printing it
  effort: Places = effort.default_effort,  // how many digits further to look before giving up
}

Options is cli.Cli {
  expression as "EXPRESSION",
  digits as "-d --digits N",
  dp as "--dp N",
  sf as "--sf N",
  scroll as "-s --scroll",
  effort as "--effort N"
}

fn Options.rounding(self) -> Rounding? {
  if @dp is some(count) { :places(count) } else { @sf.map(count => Rounding.figures(count)) }
}

// Returns none if the options can be used together.
fn Options.conflict(self) -> LogLine? {
  if Int(@digits is not none) + Int(@dp is not none) + Int(@sf is not none) > 1 {
    return "give only one of --digits, --dp and --sf"
  }

  if @rounding() is not none and (@scroll or @expression is none) {
    return "the screen doesn't round, so it can't take --dp or --sf"
  }

  none
}

// If the answer gets stuck, this prints the digits before that place, and then fails.
fn print_answer(text: Str, places: Places, effort: Places) {
  var answer = Answer(text, effort)
  answer.reach(places)
  if answer.has(0) { Console.print(answer.text(places)) }
  if answer.fraction() is some(x) { Console.print("exactly {x}") }
  if answer.ending is :stuck(refusal) { fail refusal }
}

fn print_rounded(text: Str, wanted: Rounding, effort: Places) {
  var reals = Reals(effort)
  quantity = answer.evaluate(edit reals, answer.parse(text))
  Console.print(rounding.text(edit reals, quantity, wanted))
}

fn run_screen(edit app: App) {
  // With the mouse left alone, the terminal can still select digits to copy. A stride's digits are
  // drawn as soon as they're ready, as strides are too few to need gathering into frames.
  options = ui.Options { uses_mouse: false, frame_interval: 0ms, redraw_on: desk.progressed }
  _ = ui.run(edit app, options, (edit draft, edit provider) => with ui.View = edit provider {
    view.show(
      edit draft,
      if draft.request is some(request) { Desk.outcome_of(request.expression) } else { :pending },
    )
    if draft.request is some(request) { Desk.ask(request) }
  })
}

fn scroll_answers(first: Str, effort: Places) {
  var app = App()
  app.enter(first)
  (_, received) = terminal.full_screen(2s, screen => with ScreenIo = screen.io(), Desk = Board() {
    tasks.cancel_when(() => run_screen(edit app), () => desk.work(effort))
  })

  if received is some(signal) { Signals.exit_with_signal(signal) }
}

// Only a number of digits can be invalid. The library's own message leaves out the limit if the
// number is too long for an Int.
fn with_limit(take error: cli.Error) -> cli.Error {
  if error.reason is not :invalid { return error }
  least = if "{error.name}" == "--sf" { 1 } else { 0 }
  cli.invalid("endless", "{error.name} must be {least} to {effort.max_places}")
}

fn main() -> u8 {
  options = cli.read<Options>("endless") catch e { return cli.report(with_limit(e)) }
  if options.conflict() is some(conflict) { return cli.report(cli.invalid("endless", conflict)) }
  if options.expression is some(expression) and not options.scroll {
    {
      match options.rounding() {
        some(wanted) => print_rounded(expression.text(), wanted, options.effort)
        none => print_answer(expression.text(), options.digits else default_digits, options.effort)
      }
    } catch refusal {
      return io.report(refusal.verdict.exit_code, system.unquoted_line("{refusal}"))
    }
  } else {
    scroll_answers(options.expression?.text() else "", options.effort) catch e {
      return io.report(2, "can't use the terminal: {e}")
    }
  }

  0
}
