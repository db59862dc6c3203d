// Finds whether two prices that are worked by hand agree for every order, without trying each one.
//
// Each is multiplied out, with an unknown for every rounding. Two roundings share an unknown if
// they always give the same result, so the prices agree if they come to the same polynomial.
import ./boxes { Orders }
import ./estimates { Bounds }
import ./formulas { Formula }
import ./fractions { Fraction }
import ./lines { Line }
import ./numbers { Number, Operator }
import ./picks
import ./polynomials { Polynomial }
import ./searches { Cut, Plan, Search }

// The unknowns that both prices share. Each is a whole number, and the first are the box's axes.
type SharedSteps {
  count: Size,
  roundings: List<Rounding> = [],
  others: Map<(Operator, Polynomial, Polynomial), Polynomial> = Map(),
}

// The bounds are those of its operand.
type Rounding { mode: Round, places: Int, operand: Polynomial, bounds: Bounds, result: Polynomial }

// Returns true only if both give the same amount for every order in the box. Their numbers have to
// be of the exact kind.
pub fn always_agree(a: Formula, b: Formula, box: Orders) -> Bool {
  // The first way makes a price linear in what's left, and the second follows the edge of a cap.
  agree_by(:narrowest, a, b, box) or agree_by(:loosest, a, b, box)
}

fn agree_by(cut: Cut, a: Formula, b: Formula, box: Orders) -> Bool {
  // Prices that differ at all usually do for the largest orders, so those come first.
  var search = Search([box], Plan { axes: a.axes() + b.axes(), cut, first: :upper_half })
  while search.next() is some(part) {
    var shared_steps = SharedSteps { count: part.spans.size }
    if shared_steps.value(a, part) is some(value) and shared_steps.value(b, part) == value {
      continue
    }

    highest = part.highest()
    if a.value_for(highest) != b.value_for(highest) { return false }
    if not search.halve(part) { return false }
  }

  not search.gave_up()
}

// Returns none unless each divisor is the same for every order, and isn't zero.
fn SharedSteps.value(edit self, formula: Formula, box: Orders) -> Polynomial? {
  var results = List<Polynomial>()
  for position, step in formula.steps {
    results.push(match step {
      :constant(number) => Polynomial.of(number.value)
      :input(axis, scale) => estimates.steps_on(axis, box).scaled(scale.exact(1))
      :arithmetic(:least | :most, _, _)
        if picks.settled_side(formula, position, :by_hand, box) is some(side) => results[side]
      :arithmetic(operator, left, right) => try @combine(results[left], operator, results[right])
      :round(mode, places, at) => {
        bounds = try estimates.difference(formula.up_to(at), Formula.of(Number.of(0)), box)
        @round(results[at], bounds, mode, places)
      }
      :convert(_, at) | :decimal_of_str(at) => results[at]
    })
  }

  results[formula.last()]
}

fn SharedSteps.multiple_of(edit self, grain: Fraction) -> Polynomial {
  @count += 1
  Polynomial.unknown(@count - 1).scaled(grain)
}

fn SharedSteps.combine(edit self, a: Polynomial, operator: Operator, b: Polynomial) -> Polynomial? {
  if a.constant() is some(left) and b.constant() is some(right) {
    return Polynomial.of(try operator.exact(left, right))
  }

  match operator {
    :add => a.plus(b)
    :subtract => a.minus(b)
    :multiply => a.times(b)
    :divide => a.scaled(try b.reciprocal())
    :floor_divide => none
    :remainder if b.reciprocal() is none => none
    :remainder | :least | :most => {
      unknown = @multiple_of(a.grain().gcd(b.grain()))
      @others.get_or_insert((operator, a, b), unknown)
    }
  }
}

fn SharedSteps.round(
  edit self,
  operand: Polynomial,
  bounds: Bounds,
  mode: Round,
  places: Int,
) -> Polynomial {
  for earlier in @roundings {
    if earlier.mode == mode and earlier.places == places and earlier.also_suits(operand) {
      return earlier.result
    }
  }

  lowest = bounds.low.rounded(mode, places)
  result = if lowest == bounds.high.rounded(mode, places) {
    Polynomial.of(lowest)
  } else {
    @multiple_of(Fraction.of(1).shifted(-places))
  }

  @roundings.push(Rounding { mode, places, operand, bounds, result })
  result
}

// Returns true only if rounding the other amount in this way always gives the same result.
fn Rounding.also_suits(self, other: Polynomial) -> Bool {
  if other == @operand { return true }

  // Both have to be lines in one whole number, such as the order's total in cents.
  varying = @operand.minus(Polynomial.of(@operand.offset()))
  own = Line { start: @operand.offset(), slope: varying.grain() }
  per_step = Fraction.of(1).over(own.slope) else return false
  theirs = as_line(other, varying.scaled(per_step)) else return false

  first = @bounds.low.minus(own.start).times(per_step).rounded(:ceiling)
  last = @bounds.high.minus(own.start).times(per_step).rounded(:floor)
  scale = Fraction.of(1).shifted(@places)
  count = last.minus(first).plus(Fraction.of(1))
  lines.round_alike(own.after(first).scaled(scale), theirs.after(first).scaled(scale), @mode, count)
}

// Returns the line that gives the amount after that many steps, if there is one.
fn as_line(amount: Polynomial, steps: Polynomial) -> Line? {
  varying = amount.minus(Polynomial.of(amount.offset()))
  slope = try (try varying.terms.first()).coefficient.over(steps.terms[0].coefficient)
  if steps.scaled(slope) == varying { Line { start: amount.offset(), slope } } else { none }
}
