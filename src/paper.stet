// Works out a whole paper. Its lines share one set of numbers, so a name costs nothing to use
// again.
import ./answer
import ./effort { Places }
import ./exactly
import ./quantities { Quantity }
import ./questions { Question }
import ./real { Reals }
import ./refusals { Refusal }
import ./rounding { Rounding }
import ./value { Value }

pub type Style = cut_off(Places) | rounded(Rounding)
pub type Outcome = answered(Text) | refused(Refusal)

type Evaluation = found(Quantity) | no_value(Refusal)

// Returns an outcome for each question. `usual` is for those that don't say how to round.
pub fn work_out(paper: [Question], usual: Style, effort: Places) -> List<Outcome> {
  // Every value is fixed before any digits are asked for, so no style can have a bearing on one.
  claim before quantities.evaluate(_, _, _) {
    answer.cut_off never called and rounding.text never called
  }

  var reals = Reals(effort)
  evaluations = evaluate_all(edit reals, paper)

  // A line asks more of the lines that it uses than their own answers do. So starting from the last
  // works out a chain once, and not once for each step.
  var outcomes = List<Outcome>()
  for at, question in reverse paper {
    style = if question.rounding is some(own) { Style.rounded(own) } else { usual }
    outcomes.push(outcome_of(edit reals, evaluations[at], style))
  }

  outcomes.reverse()
  outcomes
}

fn evaluate_all(edit reals: Reals, paper: [Question]) -> List<Evaluation> {
  var evaluations = List<Evaluation>()
  var values = Map<Text, Value>(), refusals = Map<Text, Refusal>()
  for question in paper {
    evaluation = evaluate(edit reals, question, values, refusals)
    match evaluation {
      :found(quantity) => values[question.name] = quantity.value
      :no_value(refusal) => refusals[question.name] = refusal
    }

    evaluations.push(evaluation)
  }

  evaluations
}

// Each earlier name is in either `values` or `refusals`.
fn evaluate(
  edit reals: Reals,
  question: Question,
  values: Map<Text, Value>,
  refusals: Map<Text, Refusal>,
) -> Evaluation {
  for name in question.uses_names {
    if refusals.get(name) is some(earlier) {
      return :no_value(Refusal { verdict: earlier.verdict, reason: "{name} has no value" })
    }
  }

  :found(quantities.evaluate(edit reals, question.formula, values) catch e { return :no_value(e) })
}

fn outcome_of(edit reals: Reals, evaluation: Evaluation, style: Style) -> Outcome {
  match evaluation {
    :found(quantity) =>
      :answered(answer_text(edit reals, quantity, style) catch e { return :refused(e) })
    :no_value(refusal) => :refused(refusal)
  }
}

fn answer_text(edit reals: Reals, quantity: Quantity, style: Style) -> Text {
  digits = match style {
    :cut_off(places) => answer.cut_off(edit reals, quantity, places)
    :rounded(wanted) => rounding.text(edit reals, quantity, wanted)
  }

  if exactly.fraction_to_give(quantity.source, exactly.in_paper) is some(x) {
    "{digits}, exactly {x}"
  } else {
    digits
  }
}

// A line that's undefined or too large outranks one that's undecided.
pub fn exit_code(outcomes: [Outcome]) -> u8 {
  codes = outcomes.filter_map(outcome => {
    if outcome is :refused(refusal) { some(refusal.verdict.exit_code) } else { none }
  })

  codes.min() else 0
}
