// Bounds on what Python works out for a formula, over a whole box of orders at once.
//
// Each value is followed as a polynomial in the order's amounts, plus or minus some slack for
// rounding. Plain intervals couldn't see that 80% of a total is always below 81% of it.
import ./boxes { Orders }
import ./formulas { Formula }
import ./fractions { Fraction }
import ./numbers { Kind, Operator, decimal_digits }
import ./polynomials { Polynomial }

pub data Bounds { low: Fraction, high: Fraction }

type Estimate { center: Polynomial, slack: Fraction }

// What one step of a formula gives, once Python has stored it as an int, a float or a Decimal.
type Stored { estimate: Estimate, kind: Kind }

// How to follow an open min or max, which may pick either side. Its own bounds forget where it came
// from, so it takes following one side to see that a capped share of a total is below that total.
type Follow = bounds | left_side | right_side
type Picks { follow: Follow, met_open: Bool = false }

// Returns bounds on left minus right. They're exact if the box fixes every amount that's used.
// Returns none if it can't rule out an error, such as a division by zero.
pub fn difference(
  left: Formula,
  right: Formula,
  box: Orders,
  follows_sides: Bool = true,
) -> Bounds? {
  if left == right { return Bounds { low: Fraction.of(0), high: Fraction.of(0) } }
  if (left.axes() + right.axes()).all(axis => box.is_single(axis)) {
    values = box.spans.map(span => span.low)
    gap = (try left.number_at(values)).value.minus((try right.number_at(values)).value)
    return Bounds { low: gap, high: gap }
  }

  var picks = Picks { follow: :bounds }
  plain = try gap_between(left, right, box, edit picks)
  if follows_sides and picks.met_open and plain.has_zero() {
    for follow in [Follow.left_side, Follow.right_side] {
      picks.follow = follow
      if gap_between(left, right, box, edit picks) is some(gap) and not gap.has_zero() {
        return gap
      }
    }
  }

  plain
}

fn gap_between(left: Formula, right: Formula, box: Orders, edit picks: Picks) -> Bounds? {
  (try estimate(left, box, edit picks)).minus(try estimate(right, box, edit picks)).bounds(box)
}

fn estimate(formula: Formula, box: Orders, edit picks: Picks) -> Estimate? {
  var results = List<Stored>()
  for position, kind in formula.step_kinds() {
    results.push(match formula.steps[position] {
      :constant(number) => Stored { estimate: exactly(Polynomial.of(number.value)), kind }
      :input(axis, scale) =>
        try store(exactly(steps_on(axis, box).scaled(scale.exact(1))), kind, box)
      :arithmetic(operator, left, right) =>
        try operate(operator, results[left], results[right], kind, box, edit picks)
      :round(mode, places, at) =>
        try store(results[at].estimate.rounded(mode, places, box), kind, box)
      :convert(_, at) => try store(results[at].estimate, kind, box)
      :decimal_of_str(at) => Stored { ..try store(results[at].estimate, :float, box), kind }
    })
  }

  results[formula.last()].estimate
}

pub fn steps_on(axis: Size, box: Orders) -> Polynomial {
  if box.is_single(axis) { return Polynomial.of(Fraction.of(box.spans[axis].low)) }
  Polynomial.unknown(axis)
}

fn operate(
  operator: Operator,
  left: Stored,
  right: Stored,
  kind: Kind,
  box: Orders,
  edit picks: Picks,
) -> Stored? {
  a = if left.kind == kind { left } else { try store(left.estimate, kind, box) }
  b = if right.kind == kind { right } else { try store(right.estimate, kind, box) }
  result = try combine(operator, a.estimate, b.estimate, box, edit picks)

  // These two only pick one side, so they add no error.
  if operator is :least | :most {
    Stored { estimate: result, kind }
  } else {
    store(result, kind, box)
  }
}

// Adds the error of storing a result. A float's is under one part in 10^15, unless it's so small
// that it underflows, and a Decimal's is in its last digit. Returns none if a float might overflow.
fn store(result: Estimate, kind: Kind, box: Orders) -> Stored? {
  if kind == :whole { return Stored { estimate: result, kind } }

  size = result.size(box)
  is_exact = result.is_rounded(if kind == :decimal { 12 } else { 0 })
    and size.is_below(Fraction.of(1_000_000_000_000_000))
  if is_exact { return Stored { estimate: result, kind } }
  if size.to_float() is none { return none }

  larger = if size.is_below(coarse_size_floor) { coarse_size_floor } else { size }
  error = larger.shifted(if kind == :decimal { 1 - decimal_digits } else { -15 })
  Stored { estimate: result.loosened(error), kind }
}

// An amount's error is never taken as less than this one's, which covers an underflow. That needs
// only precision.smallest_full_float, but so coarse a floor is as safe, and keeps fractions short.
const coarse_size_floor = Fraction.of(1).shifted(-20)

fn combine(
  operator: Operator,
  left: Estimate,
  right: Estimate,
  box: Orders,
  edit picks: Picks,
) -> Estimate? {
  match operator {
    :add => left.plus(right)
    :subtract => left.minus(right)
    :multiply => left.times(right, box)
    :divide => left.over(right, box)
    :floor_divide => (try left.over(right, box)).rounded(:floor, 0, box)
    :remainder => {
      divisor = right.bounds(box)
      if divisor.has_zero() { return none }

      // A limit on a total needs the closer bounds. Without one they could change a table's words.
      if box.total is not none {
        lots = (try left.over(right, box)).rounded(:floor, 0, box)
        if lots.is_rounded(0) { return left.minus(right.times(lots, box)) }
      }

      between(bounds_of([Fraction.of(0), divisor.low, divisor.high]))
    }
    :least | :most => {
      gap = left.minus(right).bounds(box)
      if gap.high.sign() <= 0 {
        return if operator == :least { left } else { right }
      }

      if gap.low.sign() >= 0 {
        return if operator == :least { right } else { left }
      }

      // min(a, b) is a - max(a - b, 0), and also b + min(a - b, 0). It's the other way for max.
      below = between(Bounds { low: gap.low, high: Fraction.of(0) })
      above = between(Bounds { low: Fraction.of(0), high: gap.high })
      picks.met_open = true
      match picks.follow {
        :bounds => between(corners(operator, left.bounds(box), right.bounds(box)))
        :left_side => left.minus(if operator == :least { above } else { below })
        :right_side => right.plus(if operator == :least { below } else { above })
      }
    }
  }
}

fn exactly(center: Polynomial) -> Estimate { Estimate { center, slack: Fraction.of(0) } }

fn between(bounds: Bounds) -> Estimate {
  slack = bounds.high.minus(bounds.low).times(Fraction.of(5).shifted(-1))
  Estimate { center: Polynomial.of(bounds.low.plus(slack)), slack }
}

fn Estimate.loosened(take self, more: Fraction) -> Estimate {
  Estimate { ..self, slack: @slack.plus(more) }
}

fn Estimate.is_rounded(self, places: Int) -> Bool {
  @slack.sign() == 0 and @center.is_rounded(places)
}

fn Estimate.plus(self, other: Estimate) -> Estimate {
  Estimate { center: @center.plus(other.center), slack: @slack.plus(other.slack) }
}

fn Estimate.minus(self, other: Estimate) -> Estimate {
  Estimate { center: @center.minus(other.center), slack: @slack.plus(other.slack) }
}

fn Estimate.times(self, other: Estimate, box: Orders) -> Estimate {
  var product = exactly(@center.times(other.center))
  if @slack.sign() != 0 { product = product.loosened(@slack.times(other.size(box))) }
  if other.slack.sign() != 0 { product = product.loosened(other.slack.times(@size(box))) }
  product
}

fn Estimate.over(self, divisor: Estimate, box: Orders) -> Estimate? {
  if divisor.slack.sign() == 0 and divisor.center.reciprocal() is some(factor) {
    return @times(exactly(Polynomial.of(factor)), box)
  }

  range = divisor.bounds(box)
  if range.has_zero() { return none }
  between(corners(:divide, @bounds(box), range))
}

fn Estimate.rounded(self, mode: Round, places: Int, box: Orders) -> Estimate {
  if @is_rounded(places) { return self }

  // Otherwise `round(each * 100) * quantity` would be in doubt by a whole quantity.
  is_undone = box.total is not none
    and mode is :half_up | :half_down | :half_even
    and @center.is_rounded(places)
    and @slack.is_below(Fraction.of(5).shifted(-places - 1))
  if is_undone { return exactly(@center) }

  range = @bounds(box)
  low = range.low.rounded(mode, places)
  if low == range.high.rounded(mode, places) { return exactly(Polynomial.of(low)) }
  @loosened(Fraction.of(1).shifted(-places))
}

fn Estimate.bounds(self, box: Orders) -> Bounds {
  var total = Bounds { low: @slack.negated(), high: @slack }
  for term in @center.terms {
    var product = Bounds { low: term.coefficient, high: term.coefficient }
    for axis in by_total(term.factors, box) {
      range = Bounds {
        low: Fraction.of(box.spans[axis].low),
        high: Fraction.of(box.spans[axis].high),
      }

      product = corners(:multiply, product, range)
    }

    total = Bounds { low: total.low.plus(product.low), high: total.high.plus(product.high) }
  }

  total
}

// Puts the total's axis in place of its two factors, since its span may be far narrower than
// theirs.
fn by_total(take factors: List<Size>, box: Orders) -> List<Size> {
  total = box.total else return factors
  while factors.find(total.first) is some(first) and factors.find(total.second) is some(second) {
    factors[first] = box.last_axis()
    _ = factors.remove(second)
  }

  factors
}

// Returns the furthest that it can be from zero.
fn Estimate.size(self, box: Orders) -> Fraction {
  range = @bounds(box)
  bounds_of([range.low.negated(), range.high]).high
}

fn Bounds.has_zero(self) -> Bool { @low.sign() <= 0 <= @high.sign() }

// This is only for operators whose extremes are at the corners.
fn corners(operator: Operator, left: Bounds, right: Bounds) -> Bounds {
  bounds_of([
    corner(operator, left.low, right.low),
    corner(operator, left.low, right.high),
    corner(operator, left.high, right.low),
    corner(operator, left.high, right.high),
  ])
}

fn corner(operator: Operator, left: Fraction, right: Fraction) -> Fraction {
  operator.exact(left, right) else panic("the caller has ruled out a divisor of zero")
}

fn bounds_of(values: [Fraction]) -> Bounds {
  var bounds = Bounds { low: values[0], high: values[0] }
  for value in values[1..] {
    if value.is_below(bounds.low) { bounds.low = value }
    if bounds.high.is_below(value) { bounds.high = value }
  }

  bounds
}
