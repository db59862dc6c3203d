// Finds an order for which Python can't work a formula out, without trying each order.
//
// Only the last step is in question, since each step is checked as it's added.
import ./bands
import ./boxes { Orders }
import ./estimates
import ./formulas { Formula, Step, possible_kinds }
import ./fractions { Fraction }
import ./numbers { Kind, Number, decimal_digits, result_kind }
import ./picks
import ./products
import ./searches { Cut, Plan, Search }

pub type Hazard =
  | mixing                 // A float meets a Decimal.
  | kind_other_than(Kind)  // The result is to be used in a way that needs this kind.
  | zero                   // The result is to be used as a divisor.
  | overflow               // A number is too large for a float.
  | too_long(Int)          // A Decimal would need more than 28 digits to have this many places.

pub type Verdict = safe | crashes(List<Int>) | unclear

// Each min or max may double the cases. After this many it's better to cut up the box.
const max_cases = 100

pub fn find(hazard: Hazard, formula: Formula, box: Orders) -> Verdict {
  if not may_happen(hazard, formula, box.tight()) { return :safe }

  cuts: [Cut; 3] = if box.total is none {
    [:narrowest, :widest, :total]
  } else {
    [:total, :narrowest, :widest]
  }

  for cut in cuts {
    searched = if cut == :total { with_total(formula, box) else continue } else { box }
    verdict = search_by(cut, hazard, formula, searched)
    if verdict != :unclear { return verdict }
  }

  :unclear
}

// A crash may depend on a total that no condition does, so the box needn't have one yet.
fn with_total(formula: Formula, box: Orders) -> Orders? {
  total = try products.total_behind(formula, Formula.of(Number.of(0)), box)
  if not box.can_search(total) { return none }
  if box.total is none { box.with_total(total) } else { box }
}

fn search_by(cut: Cut, hazard: Hazard, formula: Formula, box: Orders) -> Verdict {
  var search = Search([box], Plan { axes: formula.axes(), cut })
  while search.next() is some(part) {
    if not may_happen(hazard, formula, part) or search.halve(part) { continue }

    order = part.lowest()
    if happens(hazard, formula, order) { return :crashes(order) }
  }

  if search.gave_up() { :unclear } else { :safe }
}

fn happens(hazard: Hazard, formula: Formula, order: [Int]) -> Bool {
  number = formula.number_for(order) else return true
  match hazard {
    :mixing | :overflow => false
    :kind_other_than(needed) => number.kind != needed
    :zero => number.value.sign() == 0
    :too_long(places) => number.kind == :decimal and not fits(number.value, places)
  }
}

fn fits(value: Fraction, places: Int) -> Bool {
  value.abs().is_below(Fraction.of(1).shifted(decimal_digits - places))
}

// Returns false only if it happens for no order in the box.
fn may_happen(hazard: Hazard, formula: Formula, box: Orders) -> Bool {
  zero = Formula.of(Number.of(0))
  match hazard {
    :mixing => in_some_case(formula, box, kinds => may_mix(formula.steps[formula.last()], kinds))
    :kind_other_than(needed) =>
      in_some_case(formula, box, kinds => kinds[formula.last()].any(kind => kind != needed))
    :zero => bands.decide(formula, :equal, zero, box) != false
    :overflow => {
      if rough_sizes(formula, box).all(size => size < 1e300) { return false }
      estimates.difference(formula, zero, box) is none
    }
    :too_long(places) => {
      limit = F64(10).pow(F64(decimal_digits - places - 1))
      if rough_sizes(formula, box)[formula.last()] < limit { return false }
      bounds = estimates.difference(formula, zero, box) else return true
      not (fits(bounds.low, places) and fits(bounds.high, places))
    }
  }
}

// Bounds how far each step is from zero, to within a rounding error. An estimate is tighter, but
// too slow to make at every step. A size that it can't bound is infinite or NaN.
fn rough_sizes(formula: Formula, box: Orders) -> List<F64> {
  kinds = formula.step_kinds()
  var sizes = List<F64>()
  for step in formula.steps {
    sizes.push(match step {
      :constant(number) => number.value.to_float()?.abs() else F64.infinity()
      :input(axis, _) => F64(box.spans[axis].low).abs() + F64(box.spans[axis].high).abs()
      :arithmetic(:multiply, left, right) => sizes[left] * sizes[right]
      :arithmetic(:divide | :floor_divide, left, right) => {
        is_constant = formula.steps[right] is :constant(_)
        least_divisor = if is_constant {
          sizes[right]
        } else if kinds[right] == :whole {
          1.0
        } else {
          0.0
        }

        sizes[left] / least_divisor + 1.0
      }
      :arithmetic(:add | :subtract | :remainder | :least | :most, left, right) =>
        sizes[left] + sizes[right]
      :round(_, places, operand) => sizes[operand] + F64(10).pow(F64(-places))
      :convert(_, operand) | :decimal_of_str(operand) => sizes[operand]
    })
  }

  sizes
}

// Takes each side of a min or max in turn. That shows `total - total / 10` to be safe, since it's
// either a Decimal less a Decimal or an int less a float.
fn in_some_case(formula: Formula, box: Orders, is_unsafe: fn([List<Kind>]) -> Bool) -> Bool {
  var cases: List<List<Step>> = [copy formula.steps]
  for _ in 0..max_cases {
    steps = cases.pop() else return false
    kinds = possible_kinds(steps)
    if not is_unsafe(kinds) { continue }

    is_open = List.filled_by(steps.size, at => is_pick(steps[at]) and kinds[at].size > 1)
    pick = is_open.find_last_where(each => each) else return true
    for side in possible_sides(formula, pick, box) {
      var settled = copy steps
      settled[pick] = :arithmetic(:least, side, side)
      cases.push(settled)
    }
  }

  true
}

fn may_mix(step: Step, kinds: [List<Kind>]) -> Bool {
  step is :arithmetic(operator, left, right)
    and operator is not :least | :most
    and kinds[left].any(a => kinds[right].any(b => result_kind(operator, a, b) is none))
}

fn is_pick(step: Step) -> Bool {
  step is :arithmetic(:least | :most, left, right) and left != right
}

fn possible_sides(formula: Formula, pick: Size, box: Orders) -> List<Size> {
  :arithmetic(_, left, right) = formula.steps[pick] else panic("it's a min or a max")
  if picks.settled_side(formula, pick, :as_python, box) is some(side) {
    [side]
  } else {
    [left, right]
  }
}
