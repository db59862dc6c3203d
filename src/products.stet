// Sees whether a comparison depends on two ranges only through their product.
//
// Each step is multiplied out as it's worked by hand. So `quantity * (each * 0.9)` does, and
// `quantity * round(each * 0.9)` doesn't.
import ./boxes { Orders }
import ./formulas { Formula }
import ./fractions { Fraction }
import ./numbers { Operator }
import ./polynomials { Polynomial }
import ./totals { Total }

// The total's two amounts are the first unknowns. Each later one stands for something that can't be
// multiplied out, but that depends only on the total.
const first_amount = 0
const second_amount = 1

type Placeholders { count: Size = 2 }

// Returns the box's own total if the comparison is on that. In a box with none, it can be on any
// two axes that are never below zero there.
pub fn total_behind(left: Formula, right: Formula, box: Orders) -> Total? {
  axes = Set.of(left.axes() + right.axes())
  total = try (box.total else only_pair(axes.keys(), box))
  if not (axes.has(total.first) and axes.has(total.second)) { return none }

  var placeholders = Placeholders {}
  gap = (try placeholders.meaning(left, total, box)).minus(
    try placeholders.meaning(right, total, box)
  )
  if is_of_total(gap) { total } else { none }
}

fn only_pair(axes: [Size], box: Orders) -> Total? {
  candidates = axes.filter(axis => axes.size == 2 or not box.is_single(axis))
  [first, second] = candidates.sorted() else return none
  if box.spans[first].low < 0 or box.spans[second].low < 0 { return none }
  Total { first, second }
}

fn is_of_total(value: Polynomial) -> Bool {
  value.terms.all(
    term => term.factors.count(each => each == first_amount)
      == term.factors.count(each => each == second_amount)
  )
}

// Returns none if it rounds, picks or divides by anything that needs more than the total.
fn Placeholders.meaning(edit self, formula: Formula, total: Total, box: Orders) -> Polynomial? {
  var results = List<Polynomial>()
  for step in formula.steps {
    results.push(match step {
      :constant(number) => Polynomial.of(number.as_written())
      :input(axis, scale) => (try steps_on(axis, total, box)).scaled(scale.exact(1))
      :arithmetic(operator, left, right) => try @combine(results[left], operator, results[right])
      :round(_, places, operand) => try @round(results[operand], places)
      :convert(_, operand) | :decimal_of_str(operand) => results[operand]
    })
  }

  results[formula.last()]
}

fn steps_on(axis: Size, total: Total, box: Orders) -> Polynomial? {
  if axis == total.first { return Polynomial.unknown(first_amount) }
  if axis == total.second { return Polynomial.unknown(second_amount) }
  if box.is_single(axis) { Polynomial.of(Fraction.of(box.spans[axis].low)) } else { none }
}

fn Placeholders.combine(
  edit self,
  left: Polynomial,
  operator: Operator,
  right: Polynomial,
) -> Polynomial? {
  match operator {
    :add => left.plus(right)
    :subtract => left.minus(right)
    :multiply => left.times(right)
    :divide if right.reciprocal() is some(factor) => left.scaled(factor)
    :floor_divide => @round(try @combine(left, :divide, right), 0)
    :divide | :remainder | :least | :most => {
      if is_of_total(left) and is_of_total(right) { @another() } else { none }
    }
  }
}

// A unit price can be rounded only if that changes nothing, as in `round(each * 100)`.
fn Placeholders.round(edit self, value: Polynomial, places: Int) -> Polynomial? {
  if is_of_total(value) { return @another() }

  has_only_amounts = value.terms.all(term => term.factors.all(each => each <= second_amount))
  if has_only_amounts and value.is_rounded(places) { value } else { none }
}

fn Placeholders.another(edit self) -> Polynomial {
  @count += 1
  Polynomial.unknown(@count - 1)
}
