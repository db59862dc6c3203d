// Arithmetic on an order's amounts, with every intermediate value substituted.
import ./fractions { Fraction }
import ./inputs { Scale }
import ./numbers { Kind, Number, Operator, result_kind }

// A step refers to earlier steps by their positions.
pub type Step =
  | constant(Number)
  | input(Size, Scale)
  | arithmetic(Operator, Size, Size)
  | round(Round, Int, Size)
  | convert(Kind, Size)

// The last step is the result. No step appears twice, since as a tree a formula would double in
// size at each `total -= total * rate`.
pub type Formula { pub readonly steps: List<Step>, pub readonly kind: Kind } where steps.size > 0

pub fn Formula.of(number: Number) -> Formula {
  Formula { steps: [:constant(number)], kind: number.kind }
}

pub fn Formula.input(axis: Size, scale: Scale) -> Formula {
  Formula { steps: [:input(axis, scale)], kind: scale.kind }
}

pub fn Formula.last(self) -> Size { @steps.size - 1 }

pub fn Formula.constant(self) -> Number? {
  if @steps is [:constant(number)] { number } else { none }
}

// Returns the formula for one of its steps.
pub fn Formula.up_to(self, at: Size) -> Formula {
  Formula { steps: copy @steps[..at + 1], kind: @kinds()[at] }
}

pub fn Formula.has_floats(self) -> Bool {
  if @constant() is not none { return false }

  ints = @possible_ints()
  @kinds().has(:float)
    or @steps.any(step => step is :arithmetic(:divide, left, right) and ints[left] and ints[right])
}

// Says which steps may be ints for some order. The least of a Decimal and an int counts as a
// Decimal, but Python gives whichever one it picked.
fn Formula.possible_ints(self) -> List<Bool> {
  var ints = List<Bool>()
  for at, kind in @kinds() {
    ints.push(
      kind == :whole or match @steps[at] {
        :arithmetic(:least | :most, left, right) => ints[left] or ints[right]
        :arithmetic(operator, left, right) => operator != :divide and ints[left] and ints[right]
        :round(_, _, operand) => ints[operand]
        :constant(_) | :input(_, _) | :convert(_, _) => false
      }
    )
  }

  ints
}

pub fn Formula.kinds(self) -> List<Kind> {
  var kinds = List<Kind>()
  for step in @steps {
    kinds.push(match step {
      :constant(number) => number.kind
      :input(_, scale) => scale.kind
      :arithmetic(operator, left, right) =>
        result_kind(operator, kinds[left], kinds[right]) else panic("`combined` checks the kinds")
      :round(_, _, operand) => kinds[operand]
      :convert(kind, _) => kind
    })
  }

  kinds
}

pub fn Formula.axes(self) -> List<Size> {
  @steps.filter_map(step => if step is :input(axis, _) { some(axis) } else { none })
}

// This and the next two work out constants at once. They return none if Python would raise an
// error.
pub fn Formula.combined(self, operator: Operator, other: Formula) -> Formula? {
  kind = try result_kind(operator, @kind, other.kind)
  if @constant() is some(left) and other.constant() is some(right) {
    return Formula.of(try left.apply(operator, right))
  }

  // A rate of zero is common. Without these, the price after it couldn't be seen to equal the price
  // before, since each step with floats might add an error.
  if other.constant() is some(number) {
    is_zero = number.value.sign() == 0
    if is_zero and operator == :multiply { return other.converted(kind) }
    changes_nothing = (is_zero and operator is :add | :subtract)
      or (number.value.to_int() == 1 and operator == :multiply)
    if changes_nothing {
      return if other.kind == :whole { self } else { @converted(kind) }
    }
  }

  var steps = copy @steps, moved_to = List<Size>()
  for step in other.steps {
    moved = step.renumbered(moved_to)
    steps.push_unique(moved)
    moved_to.push(steps.find(moved) else panic("it was just added"))
  }

  steps.push(:arithmetic(operator, @last(), moved_to[other.last()]))
  Formula { steps, kind }
}

pub fn Formula.rounded(self, mode: Round, places: Int) -> Formula? {
  if @constant() is some(number) { return Formula.of(try number.rounded(mode, places)) }
  if @kind == :whole and places >= 0 { return self }
  Formula { steps: @steps + [:round(mode, places, @last())], kind: @kind }
}

// To become an int, it has to have been rounded already.
pub fn Formula.converted(self, kind: Kind) -> Formula? {
  if @constant() is some(number) { return Formula.of(try number.converted(kind)) }
  if @kind == kind and not (kind == :decimal and @possible_ints()[@last()]) { return self }
  Formula { steps: (copy @steps) + [:convert(kind, @last())], kind }
}

fn Step.renumbered(self, moved_to: [Size]) -> Step {
  match self {
    :constant(_) | :input(_, _) => self
    :arithmetic(operator, left, right) => :arithmetic(operator, moved_to[left], moved_to[right])
    :round(mode, places, operand) => :round(mode, places, moved_to[operand])
    :convert(kind, operand) => :convert(kind, moved_to[operand])
  }
}

// Returns what Python works out for an order, or none if it would raise an error.
pub fn Formula.python_value(self, order: [Int]) -> Fraction? {
  var results = List<Number>()
  for step in @steps {
    results.push(match step {
      :constant(number) => number
      :input(axis, scale) => scale.number(order[axis])
      :arithmetic(operator, left, right) => try results[left].apply(operator, results[right])
      :round(mode, places, operand) => try results[operand].rounded(mode, places)
      :convert(kind, operand) => try results[operand].converted(kind)
    })
  }

  results[@last()].value
}
