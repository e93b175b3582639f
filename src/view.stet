// The calculator's screen and its keys.
import extra/term_ui as ui
import extra/tui { Key, Run, Style }
import ./answer { Answer }
import ./desk { Outcome, Request }
import ./effort { Places, max_places }
import ./exactly
import ./sheet { Sheet }

const keys = "Up/Down PgUp/PgDn scroll   @N go to place N   Ctrl-P recall   Esc quit"
const introduction = """
  Type an expression, such as exp(pi * sqrt(163)), and press Enter.

  + - * / ^ ( )   pi e deg
  sqrt cbrt root(x, n)   exp ln log log(x, base)
  sin cos tan asin acos atan   floor ceil
  """

const quiet = Style { dim: true }
const alarm = Style { color: :yellow, bold: true }

pub type App {
  typed: Text = "",
  history: List<Text> = [],
  // What the screen needs in order to be filled.
  pub readonly request: Request? = none,
  // A place in the top row, or none for the start of the answer. It isn't a row's number, as
  // those change with the terminal's width.
  top: Int? = none,
  marked: Places? = none,
  // This takes the place of the status, until the user scrolls or enters a line.
  notice: Text = "",
}

// The part of an answer that's in view: this many rows, from row `top`. `has_end` says that the
// answer will get no more digits.
data Window { page: Sheet, has_end: Bool, top: Int, rows: Size }

pub fn App.new() -> App { App {} }

// Takes an expression, or @ and a place to go to.
pub fn App.enter(edit self, line: Str) {
  @notice.clear()
  if line.strip_prefix("@") is some(number) { return @go_to(number.trim()) }
  if line.is_empty() { return }
  @history.push(line)
  (@request, @top, @marked) = (Request { expression: line, places: 0 }, none, none)
}

fn App.go_to(edit self, number: Str) {
  if number.to_int() is some(n) and Places.of(n) is some(place) {
    (@top, @marked) = (place, place)
  } else {
    @notice = "@ needs a decimal place, as in @1000. The limit is {max_places}."
  }
}

// `outcome` is the outcome so far of the app's request.
pub fn show(edit app: App, outcome: Outcome) {
  ui.panel("Endless digits", () => {
    if ui.text_input("expression", edit app.typed, history: app.history) {
      app.enter(replace(edit app.typed, "").trim())
    }
  })

  var last_drawn: Int? = none
  if app.request is some(request) {
    ui.label(heading(request.expression, outcome), style: Style { bold: true })
    if outcome is :answered(so_far) {
      ui.with_size((columns, rows) => {
        last_drawn = show_digits(edit app, so_far.value.answer, columns, rows)
      })
    } else {
      ui.spacer()
    }
  } else {
    ui.text(introduction)
    ui.spacer()
  }

  status(app, outcome, last_drawn)
  ui.label(keys, style: quiet)
  if ui.is_pressed(:escape) { ui.quit() }
}

fn heading(expression: Str, outcome: Outcome) -> Text {
  if outcome is :answered(so_far)
      and exactly.fraction_to_give(so_far.value.answer.source, exactly.in_heading) is some(x) {
    return "{expression} = {x} exactly"
  }

  expression
}

// Fills a space of this size with the answer's digits, which the user can scroll. Returns the last
// place that was drawn, if any was.
fn show_digits(edit app: App, answer: Answer, columns: Size, rows: Size) -> Int? {
  row_size = sheet.row_size(columns) else {
    ui.label("Too narrow", style: alarm)
    return none
  }

  whole = answer.whole_part()
  page = Sheet { whole, places: answer.places(), row_size }
  window = Window(page, answer.ending is not :goes_on, app.top, rows)
  app.ask_to_fill(window)
  if take_scroll_key(rows) is some(distance) {
    // The view runs again after each key, so this window's rows would never be seen.
    app.scroll(window, distance)
    return none
  }

  if window.last_place() == max_places and answer.has(max_places) { app.note_limit() }
  draw_rows(window, app.marked)
}

// `top_place` is where the user has scrolled to, or none for the start of the answer.
fn Window.new(page: Sheet, has_end: Bool, top_place: Int?, rows: Size) -> Window {
  at_start = Window { page, has_end, top: page.first_row(), rows }
  if top_place is some(place) { at_start.moved_to(page.row_of(place)) } else { at_start }
}

// Puts this row at the top, or else the nearest that can be there.
fn Window.moved_to(self, row: Int) -> Window {
  furthest = if @has_end { @page.last_row() - @rows + 1 } else { @page.row_of(max_places) }
  Window { ..self, top: max(min(row, furthest), @page.first_row()) }
}

// Returns the last decimal place that the window needs in order to be full.
fn Window.last_place(self) -> Places { ((@top + @rows) * @page.row_size).clamp(0, max_places) }

fn App.ask_to_fill(edit self, window: Window) {
  if edit @request is some(request) { request.places = window.last_place() }
}

fn App.scroll(edit self, window: Window, distance: Int) {
  @top = window.page.first_place(window.moved_to(window.top + distance).top)
  @notice.clear()
}

// This is a notice and not a status. A status that wraps leaves fewer rows, so one that depended on
// them could come and go.
fn App.note_limit(edit self) {
  if @notice.is_empty() { @notice = "This is the limit: {max_places} places." }
}

// If a scrolling key was pressed, returns how many rows it moves down. It's intercepted because the
// input would take Up and Down for its history.
fn take_scroll_key(rows: Size) -> Int? {
  var taken: Int? = none
  ui.intercept_keys(event => {
    :key(key, :plain) = event else return false
    taken = scroll_distance(key, rows) else return false
    true
  })

  taken
}

fn scroll_distance(key: Key, rows: Size) -> Int? {
  match key {
    :up => -1
    :down => 1
    :page_up => -rows
    :page_down => rows
    else => none
  }
}

// Returns the last place that was drawn, if any was.
fn draw_rows(window: Window, marked: Places?) -> Int? {
  page = window.page
  end = min(window.top + window.rows, page.last_row() + 1)
  if end <= window.top { return none }
  for row in window.top..end { ui.styled_text(row_runs(page, row, marked), wraps: false) }
  min(page.first_place(end) - 1, page.places.size)
}

fn row_runs(page: Sheet, row: Int, marked: Places?) -> List<Run> {
  label = page.label(row).pad_start(sheet.margin - 2).pad_end(sheet.margin)
  digits = page.digits(row)
  var runs: List<Run> = [Run { text: label, style: quiet }]
  if marked is some(place) and 1 <= place <= page.places.size and page.row_of(place) == row {
    at = page.column_of(place)
    runs.push(Run { text: digits[..at] })
    runs.push(Run { text: digits[at..at + 1], style: Style { reverse: true } })
    runs.push(Run { text: digits[at + 1..] })
  } else {
    runs.push(Run { text: digits })
  }

  runs
}

fn status(app: App, outcome: Outcome, last_drawn: Int?) {
  if not app.notice.is_empty() { return ui.text(app.notice, style: alarm) }
  request = app.request else return
  match outcome {
    :pending => ui.spinner(title: "Working")
    :refused(refusal) => ui.text("{refusal}", style: alarm)
    :answered(so_far) => answer_status(so_far.value.answer, request.places, last_drawn)
  }
}

fn answer_status(answer: Answer, wanted: Places, last_drawn: Int?) {
  settled = answer.places().size
  match answer.ending {
    :stuck(refusal) => ui.text("{refusal}", style: alarm)
    :exact if last_drawn == settled => ui.label("Exact: the digits end.")
    :exact => ui.label("Exact: more digits below.")
    :goes_on if answer.needs_work(wanted) => ui.spinner(title: "Working")
    :goes_on => ui.label("{settled.with_noun("place", "places")} settled so far.")
  }
}
