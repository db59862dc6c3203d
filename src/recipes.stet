// A price as staff would work it out: in exact decimals, without the steps that change nothing.
import ./bands
import ./boxes { Orders }
import ./formulas { Formula }
import ./fractions { Fraction }
import ./numbers { Number, Operator }
import ./polynomials { Polynomial }

// What the pricing function's result is counted in, and how many decimal places make a cent.
pub table Unit | places: Size {
  cents        | 0
  dollars      | 2
}

pub type Operation =
  | constant(Fraction)
  | input(Size, Size)  // These are its axis and its decimal places.
  | arithmetic(Operator, Size, Size)
  | round(Round, Int, Size)

// An operation refers to earlier steps by their positions. No two steps have the same meaning.
pub data Step { operation: Operation, meaning: Polynomial }

// Its result is always a whole number of cents.
pub type Recipe {
  pub readonly steps: List<Step>,
  pub readonly result: Size,
  pub readonly unit: Unit,
}

// What a polynomial can't multiply out becomes one of its unknowns.
type Unknown =
  | input(Size)
  | arithmetic(Operator, Polynomial, Polynomial)
  | round(Round, Int, Polynomial)

// Numbers each Unknown. Meanings can only be compared if their recipes were made with the same one.
pub type Vocabulary { numbers: Map<Unknown, Size> = Map(), are_whole: List<Bool> = [] }

pub fn Vocabulary.new() -> Vocabulary { Vocabulary {} }

// If `places` is given, the unknown never has more, and is counted in steps of the last one.
fn Vocabulary.name(edit self, unknown: Unknown, places: Int?) -> Polynomial {
  number = @numbers.get_or_insert(unknown, @are_whole.size)
  if number == @are_whole.size { @are_whole.push(places is not none) }
  Polynomial.unknown(number).scaled(Fraction.of(1).shifted(-(places else 0)))
}

fn Vocabulary.is_rounded(self, meaning: Polynomial, places: Int) -> Bool {
  meaning.is_rounded(places)
    and meaning.terms.all(term => term.factors.all(each => @are_whole[each]))
}

fn Vocabulary.combine(
  edit self,
  left: Polynomial,
  operator: Operator,
  right: Polynomial,
) -> Polynomial {
  if left.constant() is some(a)
      and right.constant() is some(b)
      and operator.exact(a, b) is some(c) {
    return Polynomial.of(c)
  }

  match operator {
    :add => left.plus(right)
    :subtract => left.minus(right)
    :multiply => left.times(right)
    :divide if right.reciprocal() is some(factor) => left.scaled(factor)
    :divide | :floor_divide => @name(:arithmetic(operator, left, right), none)
    :least | :most if left.minus(right).constant() is some(gap) => {
      if (gap.sign() < 0) == (operator == :least) { left } else { right }
    }
    :least | :most | :remainder => {
      places = [0, 1, 2].find_where(each => @is_rounded(left, each) and @is_rounded(right, each))
      @name(:arithmetic(operator, left, right), places)
    }
  }
}

fn Vocabulary.round(edit self, meaning: Polynomial, mode: Round, places: Int) -> Polynomial {
  if meaning.constant() is some(value) { return Polynomial.of(value.rounded(mode, places)) }
  if @is_rounded(meaning, places) { meaning } else { @name(:round(mode, places, meaning), places) }
}

// Returns the position of the first step with this operation's meaning, adding it if it's new.
fn add(edit steps: List<Step>, operation: Operation, edit vocabulary: Vocabulary) -> Size {
  meaning = match operation {
    :constant(value) => Polynomial.of(value)
    :input(axis, places) => vocabulary.name(:input(axis), places)
    :arithmetic(operator, left, right) =>
      vocabulary.combine(steps[left].meaning, operator, steps[right].meaning)
    :round(mode, places, operand) => vocabulary.round(steps[operand].meaning, mode, places)
  }

  if steps.find_where(step => step.meaning == meaning) is some(earlier) { return earlier }
  simplest: Operation = if meaning.constant() is some(value) { :constant(value) } else { operation }
  steps.push(Step { operation: simplest, meaning })
  steps.size - 1
}

// The box holds the orders that the formula is for.
pub fn Recipe.of(formula: Formula, box: Orders, unit: Unit, edit vocabulary: Vocabulary) -> Recipe {
  var steps = List<Step>(), moved_to = List<Size>()
  for step in formula.steps {
    operation: Operation = match step {
      :constant(number) => :constant(number.as_written())
      :input(axis, scale) => :input(axis, scale.places)
      :arithmetic(:floor_divide, left, right) => {
        quotient =
          add(edit steps, :arithmetic(:divide, moved_to[left], moved_to[right]), edit vocabulary)
        is_positive = stays_positive(formula, left, box) and stays_positive(formula, right, box)
        rounding_down(edit steps, quotient, is_positive, edit vocabulary)
      }
      :arithmetic(operator, left, right) => :arithmetic(operator, moved_to[left], moved_to[right])
      :round(:down | :floor, 0, operand) if stays_positive(formula, operand, box) => {
        rounding_down(edit steps, moved_to[operand], true, edit vocabulary)
      }
      :round(:down, places, operand) if bands.is_never_negative(formula.up_to(operand), box) => {
        :round(:floor, places, moved_to[operand])
      }
      :round(:up, places, operand) if bands.is_never_negative(formula.up_to(operand), box) => {
        :round(:ceiling, places, moved_to[operand])
      }
      :round(mode, places, operand) => :round(mode, places, moved_to[operand])
      :convert(_, operand) | :decimal_of_str(operand) => steps[moved_to[operand]].operation
    }

    moved_to.push(add(edit steps, operation, edit vocabulary))
  }

  result = add(edit steps, :round(:half_up, unit.places, moved_to[formula.last()]), edit vocabulary)
  Recipe { steps, result, unit }
}

fn stays_positive(formula: Formula, at: Size, box: Orders) -> Bool {
  bands.compare(formula.up_to(at), :above, Formula.of(Number.of(0)), box.tight()) == :always(true)
}

// Sees that `int(x + 0.5)` and `(x + 50) // 100` round to the nearest. Below zero they don't match
// :half_up, which sends ties away from zero.
fn rounding_down(
  edit steps: List<Step>,
  at: Size,
  is_positive: Bool,
  edit vocabulary: Vocabulary,
) -> Operation {
  plain = Operation.round(:floor, 0, at)
  if not is_positive { return plain }

  rest = match steps[at].operation {
    :arithmetic(:add, left, _) => left
    :arithmetic(:divide, sum, divisor) if steps[sum].operation is :arithmetic(:add, left, _) => {
      add(edit steps, :arithmetic(:divide, left, divisor), edit vocabulary)
    }
    else => return plain
  }

  adds_half = steps[at].meaning.minus(steps[rest].meaning).constant() == Fraction.of(5).shifted(-1)
  if adds_half { :round(:half_up, 0, rest) } else { plain }
}

// Two recipes with the same meaning give the same price for every order.
pub fn Recipe.meaning(self) -> Polynomial { @steps[@result].meaning }

pub fn Recipe.roundings(self) -> List<Round> {
  @steps.filter_map(step => if step.operation is :round(mode, _, _) { some(mode) } else { none })
}

// Returns none if it would divide by zero.
pub fn Recipe.cents(self, order: [Int]) -> Fraction? {
  var results = List<Fraction>()
  for step in @steps {
    results.push(match step.operation {
      :constant(value) => value
      :input(axis, places) => Fraction.of(order[axis]).shifted(-places)
      :arithmetic(operator, left, right) => try operator.exact(results[left], results[right])
      :round(mode, places, operand) => results[operand].rounded(mode, places)
    })
  }

  results[@result].shifted(@unit.places)
}
