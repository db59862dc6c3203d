// Checks a table against the original function's answers, and gives each row an example.
import ./formulas { Formula }
import ./inputs { Input, describe_order }
import ./numbers { decimal_digits }
import ./paths { Path }
import ./precision
import ./regions { Span, is_declared, is_within, matches }
import ./syntax { Refusal }
import ./tables { Row, Table }
import ./trials { Answer, Answers, Trial }

// An order, and the original function's answer for it.
pub data Example { order: List<Int>, answer: Answer }

// Why the register may charge something other than what a row works out to by hand.
pub table Risk   | culprit: Str {
  float_rounding | "floating-point error"
  long_float     | "floating-point error"
  long_decimal   | "keeping only {decimal_digits} digits"
}

// An order for which the function rounds the other way from the row's exact arithmetic.
pub data Drift { row: Size, line: Int, risk: Risk, example: Example, by_hand: Answer }

pub type Checked {
  pub readonly table: Table,
  pub readonly examples: List<Example>,
  pub readonly drifts: List<Drift>,
}
  claim @examples.size == @table.rows.size
  claim every at, example in @examples { illustrates(example, @table.rows[at]) }
  // So no row is for orders that can't happen.
  claim every example in @examples { is_within(example.order, @table.ranges) }

spec fn illustrates(example: Example, row: Row) -> Bool {
  matches(row.region, example.order) and match row.outcome {
    :price(recipe) => recipe.cents(example.order) is some(cents) and example.answer == :cents(cents)
    :no_price(reason) => example.answer == :no_price(reason.error)
  }
}

pub fn check(take table: Table, inputs: [Input], answers: Answers) -> Checked {
  claim if succeeds { identical(result.table, old table) }
  claim if succeeds {
    every example in result.examples { answers.get(example.order) == example.answer }
  }

  var examples = List<Example>(), drifts = List<Drift>()
  for at, row in table.rows {
    tried = trials.for_row(row, inputs)
    found = find_drifts(at, row, tried, inputs, answers)
    examples.push(
      pick_example(row, tried, table.ranges, answers) else fail no_example(found[0], inputs)
    )
    drifts.extend(found)
  }

  Checked { table, examples, drifts }
}

fn pick_example(row: Row, tried: [Trial], ranges: [Span], answers: Answers) -> Example? {
  claim if result is some(example) {
    illustrates(example, row)
      and is_within(example.order, ranges)
      and answers.get(example.order) == example.answer
  }

  for trial in tried {
    order = trial.order
    if not (is_declared(order, ranges) and row.region.has(order)) {
      panic("a row has a stray path")
    }

    answer = by_hand(row, order)
    if answer is not :other(_) and answers.get(order) == answer { return Example { order, answer } }
  }

  none
}

// Fails if the row and the function disagree for any reason but a known risk.
fn find_drifts(
  at: Size,
  row: Row,
  tried: [Trial],
  inputs: [Input],
  answers: Answers,
) -> List<Drift> {
  var drifts = List<Drift>()
  for trial in tried {
    path = row.paths[trial.path]
    order = trial.order
    if not row.region.has(order) { panic("a row has a stray path") }

    example = Example {
      order,
      answer: answers.get(order) else panic("every path's orders were tried"),
    }

    expected = as_python(path, row, order)
    if example.answer != expected { fail mismatch(path.line, example, expected, inputs) }

    exact = by_hand(row, order)
    if example.answer == exact { continue }
    risk = risk_of(path, row) else fail mismatch(path.line, example, exact, inputs)

    // Such a float has lost whole cents, which is more than a rounding that went the other way.
    if risk == :long_float { fail mismatch(path.line, example, exact, inputs) }
    drifts.push(Drift { row: at, line: path.line, risk, example, by_hand: exact })
  }

  drifts
}

// Returns none if every order on the path costs what the row works out to.
pub fn risk_of(path: Path, row: Row) -> Risk? {
  (:price(formula), :price(recipe)) = (path.ending, row.outcome) else return none
  if formula.has_floats() and has_rounding(formula, row) { return :float_rounding }
  if precision.keeps_every_cent(formula, path.box, recipe.unit) { return none }
  if formula.has_floats() { :long_float } else { :long_decimal }
}

// A recipe leaves out the rounding of what's already whole, but Python can still cut 929.9999 down
// to 929.
fn has_rounding(formula: Formula, row: Row) -> Bool {
  cuts_off = formula.steps.any(
    step => step is :round(:floor | :ceiling | :down | :up, _, _)
      | :arithmetic(:floor_divide | :remainder, _, _)
  )
  cuts_off or not row.outcome.roundings().is_empty()
}

fn by_hand(row: Row, order: [Int]) -> Answer {
  match row.outcome {
    :price(recipe) => :cents(recipe.cents(order) else return :other("a division by zero"))
    :no_price(reason) => :no_price(reason.error)
  }
}

fn as_python(path: Path, row: Row, order: [Int]) -> Answer {
  (:price(formula), :price(recipe)) = (path.ending, row.outcome) else return by_hand(row, order)
  number = formula.number_for(order) else return :other("a number that's too large")
  :cents(trials.whole_cents(number, recipe.unit))
}

fn mismatch(line: Int, example: Example, expected: Answer, inputs: [Input]) -> Refusal {
  Refusal { line, reason: "the check failed: {contrast(example, expected, inputs)}" }
}

fn no_example(drift: Drift, inputs: [Input]) -> Refusal {
  Refusal {
    line: drift.line,
    reason: "{drift.risk.culprit} spoiled every example that was tried: {contrast(drift.example, drift.by_hand, inputs)}",
  }
}

pub fn contrast(example: Example, expected: Answer, inputs: [Input]) -> Text {
  order = describe_order(inputs, example.order)
  "for {order}, the function gives {example.answer.text()} and the table gives {expected.text()}"
}
