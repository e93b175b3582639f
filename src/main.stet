import cli
import io
import screen_io { ScreenIo }
import system
import tasks
import terminal
import extra/term_ui as ui
import ./answer { Answer }
import ./desk { Board, Desk }
import ./effort { Places }
import ./fourier
import ./products
import ./view { App }

// Nothing gets a product from the transform without checking it.
claim never uses fourier.product except [products.by_transform]
claim never uses fourier.product_in_chunks except [products.by_transform]
claim never uses fourier.square except [products.square_by_transform]

// Works out a real number, and shows only the digits that it has established. With no expression,
// it opens a screen on which to type them and scroll through their answers.
data Options {
  expression: cli.AnyText?,                // such as 'exp(pi * sqrt(163))'
  digits: Places = 50,                     // how many decimal places to print
  scroll: Bool,                            // scroll through the answer instead of printing it
  effort: Places = effort.default_effort,  // how many digits further to look before giving up
}

Options is cli.Cli {
  expression as "EXPRESSION",
  digits as "-d --digits N",
  scroll as "-s --scroll",
  effort as "--effort N"
}

// If the answer gets stuck, this prints the digits before that place, and then fails.
fn print_answer(text: Str, places: Places, effort: Places) {
  var answer = Answer(text, effort)
  answer.reach(places)
  if answer.has(0) { Console.print(answer.text(places)) }
  if answer.fraction() is some(x) { Console.print("exactly {x}") }
  if answer.ending is :stuck(refusal) { fail refusal }
}

fn run_screen(edit app: App) {
  // With the mouse left alone, the terminal can still select digits to copy. A stride's digits are
  // drawn as soon as they're ready, as strides are too few to need gathering into frames.
  options = ui.Options { uses_mouse: false, frame_interval: 0ms, redraw_on: desk.progressed }
  _ = ui.run(edit app, options, (edit draft, edit provider) => with ui.View = edit provider {
    view.show(
      edit draft,
      if draft.request is some(request) { Desk.outcome_of(request.expression) } else { :pending },
    )
    if draft.request is some(request) { Desk.ask(request) }
  })
}

fn scroll_answers(first: Str, effort: Places) {
  var app = App()
  app.enter(first)
  (_, received) = terminal.full_screen(2s, screen => with ScreenIo = screen.io(), Desk = Board() {
    tasks.cancel_when(() => run_screen(edit app), () => desk.work(effort))
  })

  if received is some(signal) { Signals.exit_with_signal(signal) }
}

// Only a number of places can be invalid. The library's own message leaves out the limit if the
// number is too long for an Int.
fn with_limit(take error: cli.Error) -> cli.Error {
  if error.reason is not :invalid { return error }
  cli.invalid("endless", "{error.name} must be 0 to {effort.max_places}")
}

fn main() -> u8 {
  options = cli.read<Options>("endless") catch e { return cli.report(with_limit(e)) }
  if options.expression is some(expression) and not options.scroll {
    print_answer(expression.text(), options.digits, options.effort) catch refusal {
      return io.report(refusal.verdict.exit_code, system.unquoted_line("{refusal}"))
    }
  } else {
    scroll_answers(options.expression?.text() else "", options.effort) catch e {
      return io.report(2, "can't use the terminal: {e}")
    }
  }

  0
}
