// Reads a paper, whose lines are like `b = 2 * a to 3 sf  # a comment`.
import scan { Scanner }
import ./effort { Places, max_places }
import ./expression { Expression, Names, digit_set, letter_set, name_set }
import ./refusals { Refusal }
import ./rounding { Figures, Rounding }

pub data Question {
  line: Int,
  name: Text,
  formula: Expression,
  uses_names: List<Text>,  // These are in order from left to right.
  rounding: Rounding?,
}

pub data LineRefusal { line: Int, refusal: Refusal }

pub LineRefusal is Shown {
  fn text(self) -> Text { "line {@line}: {@refusal}" }
}

// Fails at the first line that can't be read. A line ends at LF, at CR, or at CR and LF together.
pub fn parse(text: Str) -> List<Question> {
  var questions = List<Question>(), names = Names {}
  for index, with_comment in text.replace("\r\n", "\n").replace("\r", "\n").lines() {
    line = index + 1
    var input = scan.new(with_comment.cut('#').0)
    if input.skip_to_token() is none { continue }
    questions.push(parse_question(edit input, edit names, line) catch error {
      fail LineRefusal { line, refusal: refusals.unreadable(error) }
    })
  }

  questions
}

fn parse_question(edit input: Scanner, edit names: Names, line: Int) -> Question {
  name = parse_new_name(edit input, names.given)
  if not input.eat_token("=") { fail input.error("expected = after {name}") }
  formula = expression.parse_start(edit input, edit names)
  rounding = parse_ending(edit input)
  names.given.add(name)
  Question { line, name, formula, uses_names: replace(edit names.used, []), rounding }
}

fn parse_new_name(edit input: Scanner, given: Set<Text>) -> Text {
  if not (input.peek_byte() is some(c) and letter_set.has(c)) {
    fail input.error("expected a name")
  }

  start = input.offset()
  name = input.eat_while(name_set)
  if name == "to" or expression.is_built_in(name) {
    fail input.error_at(start, "{name} already has a meaning, so it can't be a name")
  }

  if given.has(name) {
    fail input.error_at(start, "an earlier line is named {name}")
  }

  name
}

// Reads all that's left of the line.
fn parse_ending(edit input: Scanner) -> Rounding? {
  if input.skip_to_token() is none { return none }
  if not input.eat_keyword("to", name_set) {
    fail input.error("expected an operator, `to N dp` or `to N sf`")
  }

  _ = input.skip_to_token()
  start = input.offset()
  digits = input.eat_while(digit_set)
  if digits.is_empty() {
    fail input.error("expected a whole number from 0 to {max_places}")
  }

  rounding = if input.eat_keyword("dp", name_set) {
    to_places(digits) else fail input.error_at(start, "dp must be 0 to {max_places}")
  } else if input.eat_keyword("sf", name_set) {
    to_figures(digits) else fail input.error_at(start, "sf must be 1 to {max_places}")
  } else {
    fail input.error("expected dp or sf")
  }

  if input.skip_to_token() is not none { fail input.error("expected the end of the line") }
  rounding
}

fn to_places(digits: Str) -> Rounding? { :places(try Places.of(try digits.to_int())) }
fn to_figures(digits: Str) -> Rounding? { :figures(try Figures.of(try digits.to_int())) }
