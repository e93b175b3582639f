// The calculator's screen and its keys.
import extra/term_ui as ui
import extra/tui { Key, Run, Style }
import ./answer { Answer }
import ./desk { Outcome, Request }
import ./effort { Places, max_places }
import ./exactly
import ./sheet { Sheet }

const keys = "Up/Down PgUp/PgDn scroll   @N go to place N   Ctrl-P recall   Esc quit"
const introduction = """
  Type an expression, such as exp(pi * sqrt(163)), and press Enter.

  + - * / ^ ( )   pi e deg
  sqrt cbrt root(x, n)   exp ln log log(x, base)
  sin cos tan asin acos atan   floor ceil
  """

const quiet = Style { dim: true }
const alarm = Style { color: :yellow, bold: true }

pub type App {
  typed: Text = "",
  history: List<Text> = [],
  // What the screen needs in order to be filled.
  pub readonly request: Request? = none,
  // A place in the top row, or none for the start of the answer. It isn't a row's number, as
  // those change with the terminal's width.
  top: Int? = none,
  marked: Places? = none,
  // This takes the place of the status, until the user scrolls or enters a line.
  notice: Text = "",
}

pub fn App.new() -> App { App {} }

// Takes an expression, or @ and a place to go to.
pub fn App.enter(edit self, line: Str) {
  @notice.clear()
  if line.strip_prefix("@") is some(number) { return @go_to(number.trim()) }
  if line.is_empty() { return }
  @history.push(line)
  (@request, @top, @marked) = (Request { expression: line, places: 0 }, none, none)
}

fn App.go_to(edit self, number: Str) {
  if number.to_int() is some(n) and Places.of(n) is some(place) {
    (@top, @marked) = (place, place)
  } else {
    @notice = "@ needs a decimal place, as in @1000. The limit is {max_places}."
  }
}

// `outcome` is the outcome so far of the app's request.
pub fn show(edit app: App, outcome: Outcome) {
  ui.panel("Endless digits", () => {
    if ui.text_input("expression", edit app.typed, history: app.history) {
      app.enter(replace(edit app.typed, "").trim())
    }
  })

  var shows_last_digit = false
  if app.request is some(request) {
    ui.label(heading(request.expression, outcome), style: Style { bold: true })
    if outcome is :answered(so_far) {
      shows_last_digit = digit_rows(edit app, so_far.value.answer)
    } else {
      ui.spacer()
    }
  } else {
    ui.text(introduction)
    ui.spacer()
  }

  status(app, outcome, shows_last_digit)
  ui.label(keys, style: quiet)
  if ui.is_pressed(:escape) { ui.quit() }
}

fn heading(expression: Str, outcome: Outcome) -> Text {
  if outcome is :answered(so_far)
      and exactly.fraction_to_give(so_far.value.answer.source, exactly.in_heading) is some(x) {
    return "{expression} = {x} exactly"
  }

  expression
}

// Says whether the last digit that's settled is in view.
fn digit_rows(edit app: App, answer: Answer) -> Bool {
  whole = answer.whole_part()
  var shows_last_digit = false
  ui.with_size((columns, rows) => {
    row_size = sheet.row_size(columns) else return ui.label("Too narrow", style: alarm)
    page = Sheet { whole, places: answer.places(), row_size }
    has_end = answer.ending is not :goes_on
    top = nearest_top(
      page,
      if app.top is some(place) { page.row_of(place) } else { page.first_row() },
      rows,
      has_end,
    )

    // The input would take Up and Down for its history.
    var is_scrolled = false
    ui.intercept_keys(event => {
      :key(key, :plain) = event else return false
      distance = scroll_distance(key, rows) else return false
      app.top = page.first_place(nearest_top(page, top + distance, rows, has_end))
      app.notice.clear()
      is_scrolled = true
      true
    })

    last_place = ((top + rows) * page.row_size).clamp(0, max_places)
    if edit app.request is some(request) { request.places = last_place }

    // The view runs again after each key, so these rows would never be seen.
    if is_scrolled { return }

    // A status that wraps leaves fewer rows, so one that depended on them could come and go.
    if last_place == max_places and answer.has(max_places) and app.notice.is_empty() {
      app.notice = "This is the limit: {max_places} places."
    }

    for row in top..min(top + rows, page.last_row() + 1) {
      ui.styled_text(row_runs(page, row, app.marked), wraps: false)
      shows_last_digit = row == page.last_row()
    }
  })

  shows_last_digit
}

// Returns the nearest row to `row` that can be at the top of a screen of this many rows.
fn nearest_top(page: Sheet, row: Int, rows: Size, has_end: Bool) -> Int {
  furthest = if has_end { page.last_row() - rows + 1 } else { page.row_of(max_places) }
  max(min(row, furthest), page.first_row())
}

fn scroll_distance(key: Key, rows: Size) -> Int? {
  match key {
    :up => -1
    :down => 1
    :page_up => -rows
    :page_down => rows
    else => none
  }
}

fn row_runs(page: Sheet, row: Int, marked: Places?) -> List<Run> {
  label = page.label(row).pad_start(sheet.margin - 2).pad_end(sheet.margin)
  digits = page.digits(row)
  var runs: List<Run> = [Run { text: label, style: quiet }]
  if marked is some(place) and 1 <= place <= page.places.size and page.row_of(place) == row {
    at = page.column_of(place)
    runs.push(Run { text: digits[..at] })
    runs.push(Run { text: digits[at..at + 1], style: Style { reverse: true } })
    runs.push(Run { text: digits[at + 1..] })
  } else {
    runs.push(Run { text: digits })
  }

  runs
}

fn status(app: App, outcome: Outcome, shows_last_digit: Bool) {
  if not app.notice.is_empty() { return ui.text(app.notice, style: alarm) }
  request = app.request else return
  match outcome {
    :pending => ui.spinner(title: "Working")
    :refused(refusal) => ui.text("{refusal}", style: alarm)
    :answered(so_far) => match so_far.value.answer.ending {
      :stuck(refusal) => ui.text("{refusal}", style: alarm)
      :exact if shows_last_digit => ui.label("Exact: the digits end.")
      :exact => ui.label("Exact: more digits below.")
      :goes_on if so_far.value.answer.needs_work(request.places) => ui.spinner(title: "Working")
      :goes_on =>
        ui.label("{so_far.value.answer.places().size.with_noun("place", "places")} settled so far.")
    }
  }
}
