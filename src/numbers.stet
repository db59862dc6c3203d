// Python's int, float and Decimal. A branch has to go the way that it does on the register, where
// 0.1 + 0.05 is more than 0.15, so each result is worked out exactly and then rounded as Python
// would.
import ./fractions { Fraction }

// Python has no `exact` kind. It's for a formula that's worked by hand.
pub type Kind = whole | float | decimal | exact
pub type Operator = add | subtract | multiply | divide | floor_divide | remainder | least | most
pub data Number { kind: Kind, value: Fraction }

pub const decimal_digits = 28  // This is the precision of Python's default context.
pub const trusted_float_digits = 13

// Works it out as a person would. Returns none for a division by zero.
pub fn Operator.exact(self, left: Fraction, right: Fraction) -> Fraction? {
  match self {
    :add => left.plus(right)
    :subtract => left.minus(right)
    :multiply => left.times(right)
    :divide => left.over(right)
    :floor_divide => (try left.over(right)).rounded(:floor)
    :remainder => left.minus((try left.over(right)).rounded(:floor).times(right))
    :least => if right.is_below(left) { right } else { left }
    :most => if left.is_below(right) { right } else { left }
  }
}

// Returns none where Python raises a TypeError. It isn't for min and max, which only pick a side.
pub table result_kind(operator: Operator, left: Kind, right: Kind) -> Kind? {
  _       | :float   | :decimal => none
  _       | :decimal | :float   => none
  :divide | :whole   | :whole   => :float
  _       | :whole   | _        => right
  _       | _        | _        => left
}

// Lists the kinds that a result may have, given those that its operands may have.
pub fn result_kinds(operator: Operator, left: [Kind], right: [Kind]) -> List<Kind> {
  Kind.all.filter(kind => if operator is :least | :most {
    left.has(kind) or right.has(kind)
  } else {
    left.any(a => right.any(b => result_kind(operator, a, b) == kind))
  })
}

// Returns the one that keeps the fewest digits, since a bound on its error covers the others too.
pub fn roughest(kinds: [Kind]) -> Kind {
  if kinds.has(:float) { :float } else if kinds.has(:decimal) { :decimal } else { :whole }
}

pub fn Number.of(number: i128) -> Number { Number { kind: :whole, value: Fraction.of(number) } }

// Returns the nearest number of that kind, or none if it's too large for a float.
pub fn Number.nearest(kind: Kind, exact: Fraction) -> Number? {
  value = match kind {
    :whole | :exact => exact
    :float => try Fraction.from_float(try exact.to_float())
    :decimal => exact.to_significant(decimal_digits)
  }

  Number { kind, value }
}

// Returns none where Python would raise an error or reach infinity. A Decimal's // and % only match
// Python's when neither side is negative.
pub fn Number.apply(self, operator: Operator, other: Number) -> Number? {
  if operator is :least | :most {
    return if operator.exact(@value, other.value) == @value { self } else { other }
  }

  kind = try result_kind(operator, @kind, other.kind)
  if @kind == other.kind {
    return Number.nearest(kind, try operator.exact(@value, other.value))
  }

  left = try @converted(kind)
  right = try other.converted(kind)
  Number.nearest(kind, try operator.exact(left.value, right.value))
}

// This is int(), float() or Decimal().
pub fn Number.converted(self, kind: Kind) -> Number? {
  match kind {
    :whole => Number { kind, value: @value.rounded(:down) }
    :float => Number.nearest(kind, @value)
    :decimal | :exact => Number { kind, value: @value }
  }
}

pub fn Number.decimal_of_str(self) -> Number {
  Number { kind: :decimal, value: if @kind == :float { @as_printed() } else { @value } }
}

pub fn Number.rounded(self, mode: Round, places: Int) -> Number? {
  Number.nearest(@kind, @value.rounded(mode, places))
}

// Returns the number that the function's author meant, such as 0.93 for the float 1 - 0.07.
pub fn Number.as_written(self) -> Fraction {
  is_noisy = @kind == :float and not @value.is_whole()
  if is_noisy { @value.to_significant(trusted_float_digits) } else { @value }
}

// Returns what str() shows for a float: the fewest digits that read back as the same one.
pub fn Number.as_printed(self) -> Fraction {
  for digits in 1..17 {
    shown = @value.to_significant(digits)
    if Number.nearest(@kind, shown) == self { return shown }
  }

  @value.to_significant(17)
}
