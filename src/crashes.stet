// Finds an order for which Python can't work a formula out, without trying each order.
//
// Only the last step is in question, since each step is checked as it's added.
import ./bands
import ./formulas { Formula, Step, possible_kinds }
import ./numbers { Kind, result_kind }
import ./regions { Span }

pub type Hazard =
  | mixing                 // A float meets a Decimal.
  | kind_other_than(Kind)  // The result is to be used in a way that needs this kind.

pub type Verdict = safe | crashes(List<Int>) | unclear

// Each min or max may double the cases. After this many it's better to cut up the box.
const max_cases = 100

pub fn find(hazard: Hazard, formula: Formula, box: [Span]) -> Verdict {
  var pending: List<List<Span>> = [copy box]
  for _ in 0..bands.max_boxes {
    part = pending.pop() else return :safe
    if not may_have_wrong_kind(hazard, formula, part) { continue }

    (lower, upper) = bands.halves_of_narrowest(part, formula.axes()) else {
      order = part.map(span => span.low)
      if happens(hazard, formula, order) { return :crashes(order) }
      continue
    }

    pending.push(upper)
    pending.push(lower)
  }

  :unclear
}

fn happens(hazard: Hazard, formula: Formula, order: [Int]) -> Bool {
  number = formula.python_number(order) else return true
  hazard is :kind_other_than(needed) and number.kind != needed
}

// Takes each side of a min or max in turn. That shows `total - total / 10` to be safe, since it's
// either a Decimal less a Decimal or an int less a float.
fn may_have_wrong_kind(hazard: Hazard, formula: Formula, box: [Span]) -> Bool {
  var cases: List<List<Step>> = [copy formula.steps]
  for _ in 0..max_cases {
    steps = cases.pop() else return false
    kinds = possible_kinds(steps)
    is_safe = match hazard {
      :mixing => not may_mix(steps[formula.last()], kinds)
      :kind_other_than(needed) => kinds[formula.last()].all(kind => kind == needed)
    }

    if is_safe { continue }

    is_open = List.filled_by(steps.size, at => is_pick(steps[at]) and kinds[at].size > 1)
    pick = is_open.find_last_where(each => each) else return true
    for side in possible_sides(formula, pick, box) {
      var settled = copy steps
      settled[pick] = :arithmetic(:least, side, side)
      cases.push(settled)
    }
  }

  true
}

fn may_mix(step: Step, kinds: [List<Kind>]) -> Bool {
  step is :arithmetic(operator, left, right)
    and operator is not :least | :most
    and kinds[left].any(a => kinds[right].any(b => result_kind(operator, a, b) is none))
}

fn is_pick(step: Step) -> Bool {
  step is :arithmetic(:least | :most, left, right) and left != right
}

fn possible_sides(formula: Formula, pick: Size, box: [Span]) -> List<Size> {
  :arithmetic(operator, left, right) = formula.steps[pick] else panic("it's a min or a max")
  test: bands.Test = if operator == :least { :below } else { :above }
  match bands.decide(formula.up_to(right), test, formula.up_to(left), box) {
    some(true) => [right]
    some(false) => [left]
    none => [left, right]
  }
}
