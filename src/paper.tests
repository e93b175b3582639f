import ./common { hidden_zero }

fn answers(lines: [Str], usual: Style = :cut_off(5)) -> List<Text> {
  work_out(questions.parse(lines.join("\n")), usual, 100).map(outcome => match outcome {
    :answered(text) => copy text
    :refused(refusal) => "{refusal.verdict.label}"
  })
}

test "a name stands for its true value, and stays exact" {
  expect answers(["a = 2/3 to 1 sf", "b = 3 * a"]) == ["0.7 (1 sf), exactly 2/3", "2"]
  expect answers(["a = pi to 0 dp", "b = a - 3"]) == ["3 (0 dp)", "0.14159..."]
  expect answers(["a = 30 * deg", "b = sin(a)"]) == ["0.52359...", "0.5, exactly 1/2"]
  expect answers(["a = sin(1)", "b = a - sin(1) to 3 sf"]) == ["0.84147...", "0 (3 sf)"]
}

test "a fraction is given exactly if neither of its numbers has over 12 digits" {
  expect answers(["a = -999999999999/2"]) == ["-499999999999.5, exactly -999999999999/2"]
  expect answers(["a = -1e12/3"]) == ["-333333333333.33333..."]
  expect answers(["a = 1e12/3 to 1 sf"]) == ["3e11 (1 sf)"]
  expect answers(["a = 1e-12 to 1 sf", "b = 6/3 to 1 sf"]) == ["1e-12 (1 sf)", "2 (1 sf)"]
}

test "a name whose digits or rounding alone are undecided still has a value" {
  ending = each("", "to 2 dp", "to 2 sf")
  expect answers(["a = 0.125 + {hidden_zero} {ending}", "b = a / 3"]) == ["undecided", "0.04166..."]
  expect answers(["a = {hidden_zero} to 1 sf", "b = a + pi"]) == ["undecided", "3.14159..."]
}

test "a floor that's undecided leaves its name with no value" {
  expect answers(["a = floor(3 + {hidden_zero})", "b = a / 100 to 0 dp", "c = floor(pi)"])
    == ["undecided", "undecided", "3"]
}

test "a floor is of a name's true value, and not its printed one" {
  expect answers(["a = 2.96 to 1 dp", "b = floor(a)"]) == ["3.0 (1 dp), exactly 74/25", "2"]
}

test "the leftmost name with no value gives its verdict" {
  earlier = "u = 1/0\nl = exp(10^7)\nd = 1/{hidden_zero}\nfine = 2"
  (formula, verdict) = each(
    ("fine / l * u", "too large"),
    ("u^d", "undefined"),
    ("root(d, l)", "undecided"),
    ("1/0 + 0 * d", "undecided"),
    ("ln(l)", "too large"),
  )
  expect answers([earlier, "a = {formula}", "b = a + u", "c = fine"])
    == ["undefined", "too large", "undecided", "2", verdict, verdict, "2"]
}

table Formula | text: Str {
  third       | "x / 3"
  difference  | "x - y"
  product     | "x * y"
  quotient    | "x / y"
  root        | "sqrt(x)"
  logarithm   | "ln(x)"
  sine        | "sin(x)"
  floor       | "floor(x)"
  ceiling     | "ceil(x * y)"
  disguised   | "x + sin(y)^2 + cos(y)^2 - 1"
}

table Ending | text: Str {
  usual      | ""
  whole      | "to 0 dp"
  places     | "to 2 dp"
  long       | "to 300 dp"
  figure     | "to 1 sf"
}

data Step { formula: Formula, x: u8, y: u8, ending: Ending }
type Steps = List<Step> where it.size <= 6

// The model gives each line a calculator to itself, which knows nothing of the other lines' styles.
test "each line has the answer that it would have alone, with its names written out" (
  steps: Steps,
) {
  var lines: List<Text> = ["n0 = 0.125", "n1 = -pi"], written_out: List<Text> = ["0.125", "-pi"]
  var alone: List<Text> = ["0.125, exactly 1/8", "-3.14159..."]
  for step in steps {
    (x, y) = (step.x % lines.size, step.y % lines.size)
    with_names = step.formula.text.replace("x", "n{x}").replace("y", "n{y}")
    lines.push("n{lines.size} = {with_names} {step.ending.text}")
    full = step.formula.text.replace("x", "({written_out[x]})").replace("y", "({written_out[y]})")
    alone.append(answers(["a = {full} {step.ending.text}"]))
    written_out.push(full)
  }

  expect answers([lines.join("\n")]) == alone
}

// Returns what `work_out` would, but a number is only in a chain beyond this depth.
fn outcomes_at_depth(paper: [Question], depth: Size) -> List<Outcome> {
  var reals = Reals(100, max_direct_depth: depth), outcomes = List<Outcome>()
  for at, evaluation in evaluate_all(edit reals, paper) {
    style = if paper[at].rounding is some(own) { Style.rounded(own) } else { :cut_off(5) }
    outcomes.push(outcome_of(edit reals, evaluation, style))
  }

  outcomes
}

type Cycle = List<Step> where 1 <= it.size <= 4

test "a paper has the same answers and reasons, whether or not it's worked out as a chain" (
  cycle: Cycle,
) {
  var lines: List<Text> = ["n0 = ln(3)", "n1 = 1/pi"]
  for n in 2..20 {
    step = cycle[n % cycle.size]
    (x, y) = (n - 1 - step.x % 2, n - 1 - step.y % n)
    formula = step.formula.text.replace("x", "n{x}").replace("y", "n{y}")
    lines.push("n{n} = {formula} {step.ending.text}")
  }

  paper = questions.parse(lines.join("\n"))
  expect outcomes_at_depth(paper, each(0, 5)) == outcomes_at_depth(paper, 1000)
}
