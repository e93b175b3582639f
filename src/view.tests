// A Session runs the view with no terminal, and the jobs are run as soon as they're asked for.
import extra/tui { Frame }
import ./desk { Board }

const up = "\x1b[A"
const down = "\x1b[B"
const page_down = "\x1b[6~"
const recall = "\x10"

const limit = 10_000_000

type Calculator { app: App, board: Board, session: ui.Session }

fn calculator(columns: Int = 80, rows: Int = 10) -> Calculator {
  Calculator { app: App(), board: Board(), session: ui.Session.new((columns, rows)) }
}

fn render(edit session: ui.Session, edit app: App, board: Board) -> Frame {
  session.render((edit provider) => with ui.View = edit provider {
    show(
      edit app,
      if app.request is some(request) { board.outcome_of(request.expression) } else { :pending },
    )
  })
}

fn Calculator.press(edit self, pressed: Str) -> Frame {
  @session.send_keys(pressed)
  loop {
    frame = render(edit @session, edit @app, @board)
    if @app.request is some(request) { @board.ask(request) }
    job = @board.next_job() else return frame
    expect job.request.places <= limit
    @board.finish(job.request.expression, job.run(100))
  }
}

// Returns the lines between the input and the list of keys.
fn body(frame: Frame) -> List<Text> {
  frame.text().lines()[3..frame.rows - 1].map(line => "{line.trim()}")
}

test "an answer fills the screen, and scrolls by rows and by pages" {
  var screen = calculator()
  first = body(screen.press("pi\r"))
  expect first[..5] == [
    "pi",
    "3.",
    "1  1415926535 8979323846 2643383279 5028841971 6939937510",
    "51  5820974944 5923078164 0628620899 8628034825 3421170679",
    "101  8214808651 3282306647 0938446095 5058223172 5359408128",
  ]
  expect body(screen.press(down))[1..4] == first[2..5]
  expect body(screen.press(page_down))[1].starts_with("201  4428810975")
  expect body(screen.press(up.repeat(9)))[..5] == first[..5]
}

test "going to a place marks its digit" {
  var screen = calculator()
  _ = screen.press("pi\r")
  frame = screen.press("@762\r")
  expect body(frame)[1] == "751  5187072113 4999999837 2978049951 0597317328 1609631859"
  expect ui.highlighted_text(frame) == "9"
  expect screen.press("@x\r").text().contains("@ needs a decimal place")
}

test "a narrow screen has shorter rows, and can mark any digit" {
  var screen = calculator(columns: 17)
  _ = screen.press("pi\r")
  expect ui.highlighted_text(screen.press("@15\r")) == "3"
  frame = screen.press("@16\r")
  expect body(frame)[1] == "13  7932" and ui.highlighted_text(frame) == "2"
}

test "a narrow screen doesn't pass off the start of a number as all of it" {
  var screen = calculator(columns: 20)
  expect body(screen.press("2^33\r"))[1..3] == ["858", "10^6  9934592"]
}

test "an exact answer says so, and doesn't scroll past its end" {
  var screen = calculator()
  expected: List<Text> = ["0.5^3 = 1/8 exactly", "0.", "1  125", "", "", "Exact: the digits end."]
  expect body(screen.press("0.5^3\r")) == expected
  expect body(screen.press(page_down)) == expected and body(screen.press("@5000\r")) == expected
}

test "the heading gives a fraction exactly if neither of its numbers has over 200 bits" {
  var screen = calculator(columns: 130)
  (number, is_given) = each(("(2^200 - 1)", true), ("2^200", false))
  text = each("{number}/7", "-{number}/7", "7/{number}")
  expect body(screen.press("{text}\r"))[0].ends_with(" exactly") == is_given
}

test "scrolling stops at a digit that's undecided, and keeps those before it" {
  var screen = calculator()
  first = body(screen.press("exp(ln(2^-300))\r"))
  expect first[5].contains("settled")
  last = screen.press("@1000\r").text()
  expect last.contains("undecided") and last.contains("251  ") and not last.contains("301  ")
  expect body(screen.press(up.repeat(9)))[..4] == first[..4]
}

test "floor and ceil are listed, and their answers are exact" {
  var screen = calculator(rows: 12)
  expect screen.press("").text().contains("floor ceil")
  lines = body(screen.press("floor(-pi)\r"))
  expect lines[..2] == ["floor(-pi)", "-4"] and lines.last() == "Exact: the digits end."
  expect body(screen.press("1/ceil(pi)\r"))[0] == "1/ceil(pi) = 1/4 exactly"
  expect screen.press("ceil(ln(8)/ln(2))\r").text().contains("undecided")
}

test "a mistake is explained, and can be recalled and mended" {
  var screen = calculator()
  expect screen.press("sqrt(4\r").text().contains("can't read: column 7")
  expect body(screen.press("{recall})\r"))[..2] == ["sqrt(4)", "2"]
}

test "a slip of the finger doesn't ask for more digits" {
  var screen = calculator()
  _ = screen.press("1/7\r")
  before = copy screen.app.request
  screen.session.send_keys("@10000000000\r")
  frame = render(edit screen.session, edit screen.app, screen.board)
  expect screen.app.request == before
  expect frame.text().contains("The limit is 10000000.")
}

table Action | pressed: Str {
  row_up     | up
  row_down   | down
  next_page  | page_down
  last_page  | "\x1b[5~"
  jump       | "@333\r"
  start      | "@0\r"
}

type Actions = List<Action> where it.size <= 10
type Columns = Int where 0 <= it <= 130
type Rows = Int where 0 <= it <= 14

// The digits of 1/7 repeat, so every row can be checked against its label. Returns the last place
// that's shown.
fn check_sevenths(frame: Frame) -> Int? {
  var last: Int? = none
  for line in frame.text().lines() {
    (label, some(groups)) = line.trim().cut_text("  ") else continue
    place = label.to_int() else continue
    digits = groups.replace(" ", "")
    expect "142857".repeat(20)[(place - 1) % 6..].starts_with(digits)
    last = place + digits.size - 1
  }

  last
}

test "at any size, every row that's shown has the right digits" (
  actions: Actions,
  columns: Columns,
  rows: Rows,
) {
  var screen = calculator(columns, rows)
  _ = screen.press("1/7\r")
  for action in actions { _ = check_sevenths(screen.press(action.pressed)) }
}

test "at any width, the screen has every digit and the point, or says that it's too narrow" {
  (columns, number) = (each(11..=130), each("-12345678901.234567890123", "9876543210.5", "7"))
  var screen = calculator(columns, 40), spelled = ""
  lines = screen.press("{number}\r").text().lines()[4..38]
  if columns < 14 {
    expect lines.join("").trim() == "Too narrow"
    return
  }

  for line in lines { spelled.add(line.pad_end(12)[12..].replace(" ", "")) }
  expect spelled == number
}

// A message may be wrapped over several lines.
fn says(frame: Frame, words: Str) -> Bool { frame.text().words().list().join(" ").contains(words) }

test "any place past the limit leaves the view as it was, and I'm told the limit" {
  var screen = calculator(each(20, 80), 16)
  _ = screen.press("1/7\r")
  before = body(screen.press("@333\r"))
  for zeros in [6, 7, 8, 11, 12, 17, 18, 19, 40, 400] {
    frame = screen.press("@1{"0".repeat(zeros)}1\r")
    expect says(frame, "The limit is 10000000.")
    expect body(frame)[..4] == before[..4] and screen.app.marked == 333
  }

  // The message doesn't go on hiding what the screen has to say.
  expect says(screen.press(down), "places")
}

test "at any width, scrolling stops at the limit and says so" {
  var screen = calculator()
  for columns in 14..=130 {
    screen.session.resize((columns, 12 + columns % 5))
    row_size = sheet.row_size(columns) else panic("it's wide enough")
    expect not says(screen.press("1/7\r"), "limit")

    // This starts a little over a screen from the limit.
    var frame = screen.press("@{limit - 12 * row_size}\r")
    expect not says(frame, "limit")
    for pressed in [down, page_down, down, page_down, page_down, page_down] {
      frame = screen.press(pressed)
      last = check_sevenths(frame) else panic("there are digits on the screen")
      expect last <= limit
      if last == limit { expect says(frame, "This is the limit") }
    }

    expect check_sevenths(frame) == limit
    expect says(frame, "This is the limit: 10000000 places.")
    expect not says(frame, "Exact") and not says(frame, "undecided")
    for pressed in [down, page_down] { expect screen.press(pressed).text() == frame.text() }

    // Keys that went nowhere don't have to be undone.
    expect screen.press(up).text() != frame.text()
    expect not says(screen.press(up.repeat(12)), "limit")

    frame = screen.press("@{limit}\r")
    expect check_sevenths(frame) == limit and ui.highlighted_text(frame) == "8"
    expect says(frame, "This is the limit")
  }
}

test "an answer that ends before the limit says that instead" {
  var screen = calculator()
  _ = screen.press("1/8\r")
  frame = screen.press("@{limit}\r")
  expect says(frame, "Exact") and not says(frame, "limit")
}

test "an exact answer doesn't say that its digits end while some are below the view" {
  var screen = calculator(80, 24)
  _ = screen.press("1/2^1200\r")
  lines = body(screen.press(down))
  expect lines[lines.size - 2].starts_with("851  ") and lines.last() == "Exact: more digits below."
  expect body(screen.press(page_down)).last() == "Exact: the digits end."
  expect body(screen.press("2^10000\r")).last() == "Exact: more digits below."
}

type Move = press(Action) | resize(Columns, Rows)
type Moves = List<Move> where it.size <= 8
type Length = Int where 0 <= it <= 500

// Says whether a row of digits ends in a 7.
fn shows_seven(frame: Frame) -> Bool {
  frame.text().lines().any(line => {
    line.trim_end().ends_with("7")
      and line.bytes.all(c => "0123456789^. ".has(c))
      and line.size > 12
  })
}

// The answer's last digit is its only 7. A narrow screen has only the start of a message.
test "the screen says that the digits end just when the last is in view, however I got there" (
  whole: Length,
  places: Length,
  first_size: (Columns, Rows),
  moves: Moves,
) {
  var screen = calculator()
  _ = screen.press("((10^{whole + places + 1} - 1)/9 + 6) / 10^{places}\r")
  for move in [Move.resize(first_size.0, first_size.1)] + moves {
    if move is :resize(columns, rows) { screen.session.resize((columns, rows)) }
    frame = screen.press(if move is :press(action) { action.pressed } else { "" })
    expect says(frame, "Exact: t") == shows_seven(frame)
    if says(frame, "Exact: m") { expect not shows_seven(frame) }
  }
}
