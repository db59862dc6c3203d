// Arithmetic on an order's amounts, with every intermediate value substituted.
import ./fractions { Fraction }
import ./inputs { Scale }
import ./numbers { Kind, Number, Operator, result_kinds, roughest }
import ./totals { Total }

// A step refers to earlier steps by their positions.
pub type Step =
  | constant(Number)
  | input(Size, Scale)
  | arithmetic(Operator, Size, Size)
  | round(Round, Int, Size)
  | convert(Kind, Size)
  | decimal_of_str(Size)

// The last step is the result. No step appears twice, since as a tree a formula would double in
// size at each `total -= total * rate`.
//
// The result may be of several kinds. The least of a Decimal and an int is whichever one Python
// picks for the order, and dividing that by an int gives a Decimal or a float.
pub type Formula { pub readonly steps: List<Step>, pub readonly kinds: List<Kind> }
  where steps.size > 0

pub fn Formula.of(number: Number) -> Formula {
  Formula { steps: [:constant(number)], kinds: [number.kind] }
}

pub fn Formula.input(axis: Size, scale: Scale) -> Formula {
  Formula { steps: [:input(axis, scale)], kinds: [scale.kind] }
}

pub fn Formula.last(self) -> Size { @steps.size - 1 }

pub fn Formula.constant(self) -> Number? {
  if @steps is [:constant(number)] { number } else { none }
}

// Returns the formula for one of its steps.
pub fn Formula.up_to(self, at: Size) -> Formula {
  Formula { steps: copy @steps[..at + 1], kinds: possible_kinds(@steps)[at] }
}

pub fn Formula.has_floats(self) -> Bool { @constant() is none and @step_kinds().has(:float) }

// Returns the roughest kind that each step may have.
pub fn Formula.step_kinds(self) -> List<Kind> { possible_kinds(@steps).map(each => roughest(each)) }

// Lists the kinds that each step may have.
pub fn possible_kinds(steps: [Step]) -> List<List<Kind>> {
  var kinds = List<List<Kind>>()
  for step in steps {
    kinds.push(match step {
      :constant(number) => [number.kind]
      :input(_, scale) => [scale.kind]
      :arithmetic(operator, left, right) => result_kinds(operator, kinds[left], kinds[right])
      :round(_, _, operand) => kinds[operand]
      :convert(kind, _) => [kind]
      :decimal_of_str(_) => [:decimal]
    })
  }

  kinds
}

// Returns true if the result is a Decimal for some orders, and may not be for others.
pub fn Formula.is_partly_decimal(self) -> Bool { @kinds.has(:decimal) and @kinds.size > 1 }

pub fn Formula.axes(self) -> List<Size> {
  @steps.filter_map(step => if step is :input(axis, _) { some(axis) } else { none })
}

// This and the next two work out constants at once. They return none if Python would raise an
// error for every order.
pub fn Formula.combined(self, operator: Operator, other: Formula) -> Formula? {
  kinds = result_kinds(operator, @kinds, other.kinds)
  if kinds.is_empty() { return none }
  if @constant() is some(left) and other.constant() is some(right) {
    return Formula.of(try left.apply(operator, right))
  }

  // A rate of zero is common. Without these, the price after it couldn't be seen to equal the price
  // before, since each step with floats might add an error.
  if other.constant() is some(number) {
    is_zero = number.value.sign() == 0
    changes_nothing = (is_zero and operator is :add | :subtract)
      or (number.value.to_int() == 1 and operator == :multiply)
    if changes_nothing and number.kind == :whole { return self }

    // Where there are Decimals, the kind that each order gets decides whether it crashes.
    if @kinds.size == 1 or not (@kinds.has(:decimal) or number.kind == :decimal) {
      if is_zero and operator == :multiply { return other.converted(roughest(kinds)) }
      if changes_nothing { return @converted(roughest(kinds)) }
    }
  }

  var steps = copy @steps, moved_to = List<Size>()
  for step in other.steps {
    moved = step.renumbered(moved_to)
    steps.push_unique(moved)
    moved_to.push(steps.find(moved) else panic("it was just added"))
  }

  steps.push(:arithmetic(operator, @last(), moved_to[other.last()]))
  Formula { steps, kinds }
}

pub fn Formula.rounded(self, mode: Round, places: Int) -> Formula? {
  if @constant() is some(number) { return Formula.of(try number.rounded(mode, places)) }
  if @kinds == [:whole] and places >= 0 { return self }
  Formula { steps: @steps + [:round(mode, places, @last())], kinds: @kinds }
}

// To become an int, it has to have been rounded already.
pub fn Formula.converted(self, kind: Kind) -> Formula? {
  if @constant() is some(number) { return Formula.of(try number.converted(kind)) }
  if roughest(@kinds) == kind and not @is_partly_decimal() { return self }
  Formula { steps: (copy @steps) + [:convert(kind, @last())], kinds: [kind] }
}

pub fn Formula.decimal_of_str(self) -> Formula {
  if @constant() is some(number) { return Formula.of(number.decimal_of_str()) }
  Formula { steps: @steps + [:decimal_of_str(@last())], kinds: [:decimal] }
}

// Returns it in exact arithmetic, and of the total's own axis. It has to depend on the total's two
// amounts only through their product, so that one can be the whole total and the other 1.
pub fn Formula.by_hand(self, total: Total, total_axis: Size) -> Formula {
  steps: List<Step> = @steps.map(step => match step {
    :constant(number) => :constant(Number { kind: :exact, value: number.as_written() })
    :input(axis, scale) if axis == total.second =>
      :constant(Number { kind: :exact, value: scale.exact(1) })
    :input(axis, scale) =>
      :input(if axis == total.first { total_axis } else { axis }, Scale { ..scale, kind: :exact })
    :convert(_, operand) | :decimal_of_str(operand) => :convert(:exact, operand)
    :arithmetic(_, _, _) | :round(_, _, _) => step
  })

  Formula { steps, kinds: [:exact] }
}

fn Step.renumbered(self, moved_to: [Size]) -> Step {
  match self {
    :constant(_) | :input(_, _) => self
    :arithmetic(operator, left, right) => :arithmetic(operator, moved_to[left], moved_to[right])
    :round(mode, places, operand) => :round(mode, places, moved_to[operand])
    :convert(kind, operand) => :convert(kind, moved_to[operand])
    :decimal_of_str(operand) => :decimal_of_str(moved_to[operand])
  }
}

// This and the next two work each number as its kind says: as Python would, or by hand if it's
// exact. They return none where that's an error.
pub fn Formula.value_for(self, order: [Int]) -> Fraction? { @number_for(order)?.value }

pub fn Formula.number_for(self, order: [Int]) -> Number? {
  @number_at(order.map(value => i128(value)))
}

pub fn Formula.number_at(self, values: [i128]) -> Number? {
  var results = List<Number>()
  for step in @steps {
    results.push(match step {
      :constant(number) => number
      :input(axis, scale) => scale.number(values[axis])
      :arithmetic(operator, left, right) => try results[left].apply(operator, results[right])
      :round(mode, places, operand) => try results[operand].rounded(mode, places)
      :convert(kind, operand) => try results[operand].converted(kind)
      :decimal_of_str(operand) => results[operand].decimal_of_str()
    })
  }

  results[@last()]
}
