// Finds whether the digits that Python drops can change a price, without trying each order.
//
// Each step of a formula is followed as it's worked by hand, with a bound on how far off Python may
// be. The value is a polynomial, which shows that $17.26 less 10% divides evenly by 6.
import ./boxes { Orders }
import ./formulas { Formula }
import ./fractions { Fraction }
import ./numbers { Kind, Operator, decimal_digits, trusted_float_digits }
import ./polynomials { Polynomial }
import ./recipes { Unit }
import ./regions { Span }
import ./searches { Plan, Search }

type Amount { by_hand: Polynomial, error: Fraction }

// Every unknown is a whole number, and is no further from zero than its size.
type Magnitudes { sizes: List<Fraction> = [] }

// Returns true only if Python's price is the one that's worked by hand for every order in the box.
pub fn keeps_every_cent(formula: Formula, box: Orders, unit: Unit) -> Bool {
  if formula.constant() is not none or formula.step_kinds().all(kind => kind == :whole) {
    return true
  }

  // After an uneven division, almost any one order will end the search.
  var search = Search([box], Plan { axes: formula.axes(), cut: :narrowest, first: :highest_order })
  while search.next() is some(part) {
    if cents_in(formula, part, unit) is none and not search.halve(part) { return false }
  }

  not search.gave_up()
}

// Returns none if it can't rule out that Python's price is another.
fn cents_in(formula: Formula, box: Orders, unit: Unit) -> Amount? {
  kinds = formula.step_kinds()
  var magnitudes = Magnitudes {}, results = List<Amount>()
  for at, step in formula.steps {
    result = match step {
      :constant(number) => {
        written = number.as_written()
        results.push(Amount {
          by_hand: Polynomial.of(written),
          error: written.minus(number.value).abs(),
        })

        continue
      }
      :input(axis, scale) => exactly(magnitudes.steps_in(box.spans[axis]).scaled(scale.exact(1)))
      :arithmetic(operator, left, right) => {
        a = magnitudes.operand(results[left], kinds[left], kinds[at])
        b = magnitudes.operand(results[right], kinds[right], kinds[at])
        try magnitudes.combine(a, operator, b)
      }
      :round(mode, places, operand) => try magnitudes.round(results[operand], mode, places)
      :convert(_, operand) => results[operand]
      :decimal_of_str(operand) => magnitudes.store(results[operand], :float)
    }

    results.push(magnitudes.store(result, kinds[at]))
  }

  // A float that isn't whole is read to 13 digits, which can as much as double its error.
  var price = copy results[formula.last()]
  if formula.kinds.has(:float) and not magnitudes.holds(price, :float) {
    if not magnitudes.fits(price.by_hand, trusted_float_digits) { return none }
    price.error = price.error.times(Fraction.of(2))
  }

  magnitudes.round(price, :half_up, unit.places)
}

fn exactly(take by_hand: Polynomial) -> Amount { Amount { by_hand, error: Fraction.of(0) } }

fn Amount.is_exact(self) -> Bool { @error.sign() == 0 }

// Stands for some whole multiple of `grain` that's no further from zero than `size`.
fn Magnitudes.multiple_of(edit self, grain: Fraction, size: Fraction) -> Polynomial {
  @sizes.push(size.over(grain) else return Polynomial.of(Fraction.of(0)))
  Polynomial.unknown(@sizes.size - 1).scaled(grain)
}

fn Magnitudes.steps_in(edit self, span: Span) -> Polynomial {
  low = Fraction.of(span.low)
  if span.is_single() { return Polynomial.of(low) }
  @multiple_of(Fraction.of(1), larger(low.abs(), Fraction.of(span.high).abs()))
}

// Returns the furthest that it can be from zero.
fn Magnitudes.size(self, value: Polynomial) -> Fraction {
  var total = Fraction.of(0)
  for term in value.terms {
    var product = term.coefficient.abs()
    for factor in term.factors { product = product.times(@sizes[factor]) }
    total = total.plus(product)
  }

  total
}

fn larger(a: Fraction, b: Fraction) -> Fraction {
  if a.is_below(b) { b } else { a }
}

// Returns true if the value never needs more than that many significant digits.
fn Magnitudes.fits(self, value: Polynomial, digits: Int) -> Bool {
  value.is_rounded(digits - @size(value).whole_digits())
}

// Returns true if Python has the value that's worked by hand, and that kind of number can hold it.
fn Magnitudes.holds(self, amount: Amount, kind: Kind) -> Bool {
  amount.is_exact() and match kind {
    :whole | :exact => true
    :float => amount.by_hand.is_rounded(0) and @size(amount.by_hand).is_below(Fraction.of(1 << 53))
    :decimal => @fits(amount.by_hand, decimal_digits)
  }
}

// Adds the error of keeping a result as that kind of number. A float's is under one part in 10^15,
// unless it's so small that it underflows.
fn Magnitudes.store(self, take amount: Amount, kind: Kind) -> Amount {
  if kind == :whole or @holds(amount, kind) { return amount }

  size = @size(amount.by_hand).plus(amount.error)
  dropped = if kind == :float {
    larger(size, smallest_full_float).shifted(-15)
  } else {
    size.shifted(1 - decimal_digits)
  }

  Amount { ..amount, error: amount.error.plus(dropped) }
}

// A float keeps all its digits down to about 10^-308, so no smaller one has a larger error than
// this. A coarser floor could name a row whose tiny amount is later multiplied back up.
const smallest_full_float = Fraction.of(1).shifted(-300)

// Python first makes a float of an int that meets one.
fn Magnitudes.operand(self, amount: Amount, own: Kind, result: Kind) -> Amount {
  if own != :float and result == :float { @store(amount, :float) } else { amount }
}

fn Magnitudes.combine(edit self, left: Amount, operator: Operator, right: Amount) -> Amount? {
  (a, b) = (left.by_hand, right.by_hand)
  error = left.error.plus(right.error)
  match operator {
    :add => Amount { by_hand: a.plus(b), error }
    :subtract => Amount { by_hand: a.minus(b), error }
    :multiply => Amount {
      by_hand: a.times(b),
      error: left.error.times(@size(b).plus(right.error)).plus(right.error.times(@size(a))),
    }
    :least | :most => Amount { by_hand: @pick(a, operator, b), error }
    :divide => @divide(left, right)
    :floor_divide if error.sign() == 0 => exactly(try @whole_quotient(a, b))
    :remainder if error.sign() == 0 => exactly(a.minus(b.times(try @whole_quotient(a, b))))
    :floor_divide | :remainder => none
  }
}

fn Magnitudes.divide(self, left: Amount, right: Amount) -> Amount? {
  // No order on a path divides by zero in Python, but by hand it might if the divisor is inexact.
  // One that isn't zero is at least as large as its grain.
  if not right.is_exact() and right.by_hand.constant() is none { return none }
  least_divisor = right.by_hand.grain().minus(right.error)
  if least_divisor.sign() <= 0 { return none }

  quotient = try left.by_hand.over(right.by_hand)
  error = try left.error.plus(right.error.times(@size(quotient))).over(least_divisor)
  Amount { by_hand: quotient, error }
}

fn Magnitudes.pick(edit self, a: Polynomial, operator: Operator, b: Polynomial) -> Polynomial {
  if a.minus(b).constant() is some(gap) {
    return if (gap.sign() < 0) == (operator == :least) { a } else { b }
  }

  @multiple_of(a.grain().gcd(b.grain()), larger(@size(a), @size(b)))
}

fn Magnitudes.whole_quotient(edit self, a: Polynomial, b: Polynomial) -> Polynomial? {
  if a.over(b) is some(quotient) { return @rounded(quotient, :floor, 0) }
  @multiple_of(Fraction.of(1), (try @size(a).over(b.grain())).rounded(:ceiling))
}

fn Magnitudes.rounded(edit self, value: Polynomial, mode: Round, places: Int) -> Polynomial {
  if value.is_rounded(places) { return value }
  if value.constant() is some(number) { return Polynomial.of(number.rounded(mode, places)) }
  @multiple_of(Fraction.of(1).shifted(-places), @size(value).rounded(:ceiling, places))
}

// Any error may tip a rounding, unless it's small and goes back to an amount that needed none.
fn Magnitudes.round(edit self, amount: Amount, mode: Round, places: Int) -> Amount? {
  is_undone = mode is :half_up | :half_down | :half_even
    and amount.by_hand.is_rounded(places)
    and amount.error.is_below(Fraction.of(5).shifted(-places - 1))
  if not (amount.is_exact() or is_undone) { return none }
  exactly(@rounded(amount.by_hand, mode, places))
}
