// Finds an order for which Python can't work a formula out, without trying each order.
//
// Only the last step is in question, since each step is checked as it's added.
import ./bands
import ./formulas { Formula, Step, possible_kinds }
import ./numbers { result_kind }
import ./regions { Span }

pub type Verdict = safe | crashes(List<Int>) | unclear

// Each min or max may double the cases. After this many it's better to cut up the box.
const max_cases = 100

// Looks for an order for which the last step mixes a float with a Decimal.
pub fn find(formula: Formula, box: [Span]) -> Verdict {
  var pending: List<List<Span>> = [copy box]
  for _ in 0..bands.max_boxes {
    part = pending.pop() else return :safe
    if not may_mix(formula, part) { continue }

    (lower, upper) = bands.halves_of_narrowest(part, formula.axes()) else {
      order = part.map(span => span.low)
      if formula.python_value(order) is none { return :crashes(order) }
      continue
    }

    pending.push(upper)
    pending.push(lower)
  }

  :unclear
}

// Takes each side of a min or max in turn. That shows `total - total / 10` to be safe, since it's
// either a Decimal less a Decimal or an int less a float.
fn may_mix(formula: Formula, box: [Span]) -> Bool {
  var cases: List<List<Step>> = [copy formula.steps]
  for _ in 0..max_cases {
    steps = cases.pop() else return false
    kinds = possible_kinds(steps)
    :arithmetic(operator, left, right) = steps[formula.last()] else return false
    if kinds[left].all(a => kinds[right].all(b => result_kind(operator, a, b) is not none)) {
      continue
    }

    is_open = List.filled_by(steps.size, at => is_pick(steps[at]) and kinds[at].size > 1)
    pick = is_open.find_last_where(each => each) else return true
    for side in possible_sides(formula, pick, box) {
      var settled = copy steps
      settled[pick] = :arithmetic(:least, side, side)
      cases.push(settled)
    }
  }

  true
}

fn is_pick(step: Step) -> Bool {
  step is :arithmetic(:least | :most, left, right) and left != right
}

fn possible_sides(formula: Formula, pick: Size, box: [Span]) -> List<Size> {
  :arithmetic(operator, left, right) = formula.steps[pick] else panic("it's a min or a max")
  test: bands.Test = if operator == :least { :below } else { :above }
  match bands.decide(formula.up_to(right), test, formula.up_to(left), box) {
    some(true) => [right]
    some(false) => [left]
    none => [left, right]
  }
}
