// Finds which side a min or max picks, for a whole box of orders.
import ./bands { Test, Verdict }
import ./boxes { Orders }
import ./formulas { Formula }
import ./numbers { Operator }

// Which side is picked when they're equal. Python keeps the left, which matters if they're of
// different kinds. By hand either will do, and the right counts as the lower.
pub type Ties = as_python | by_hand

// Returns how the right side has to compare with the left to be picked.
fn winning_test(operator: Operator, ties: Ties) -> Test {
  match (operator, ties) {
    (:least, :as_python) => :below
    (:least, :by_hand) => :at_most
    (:most, _) => :above
    else => panic("only a min or a max picks a side")
  }
}

// Searches the box for where Python picks the right side.
pub fn takes_right(left: Formula, operator: Operator, right: Formula, box: Orders) -> Verdict {
  bands.compare(right, winning_test(operator, :as_python), left, box)
}

// Returns the step that a min or max at that step picks for every order. It only looks at the
// bounds, which suits a caller that's already searching, and returns none if they leave it open.
pub fn settled_side(formula: Formula, at: Size, ties: Ties, box: Orders) -> Size? {
  :arithmetic(operator, left, right) = formula.steps[at] else panic("it's a min or a max")
  test = winning_test(operator, ties)
  is_right = try bands.decide(formula.up_to(right), test, formula.up_to(left), box)
  if is_right { right } else { left }
}

// Returns the formula without any min or max that picks the same side for every order in the box.
pub fn with_picks_made(formula: Formula, box: Orders) -> Formula {
  if not formula.steps.any(step => step is :arithmetic(:least | :most, _, _)) { return formula }

  var results = List<Formula>()
  for step in formula.steps {
    result: Formula? = match step {
      :constant(number) => Formula.of(number)
      :input(axis, scale) => Formula.input(axis, scale)
      :arithmetic(operator, left, right)
        if operator is :least | :most
          and takes_right(results[left], operator, results[right], box) is :always(is_right) =>
            results[if is_right { right } else { left }]
      :arithmetic(operator, left, right) => results[left].combined(operator, results[right])
      :round(mode, places, operand) => results[operand].rounded(mode, places)
      :convert(kind, operand) => results[operand].converted(kind)
      :decimal_of_str(operand) => results[operand].decimal_of_str()
    }

    results.push(result else panic("no order in the box crashes"))
  }

  results[formula.last()]
}
