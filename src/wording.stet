// Puts a recipe into words that are read from left to right, as in
// "quantity × list_cents, less 15%, rounded, plus 500".
import ./fractions { Fraction }
import ./numbers { Operator }
import ./recipes { Recipe }

// Plain "rounded" stands for `usual`, which a note under the table explains.
pub data Style { names: List<Text>, usual: Round, is_short: Bool = false }

// A short style rounds each number as it's written, and changes no other word.
const short_places = 4

// A step that would be spelled out twice becomes a subtotal, or the words could double at each
// step.
type Writer { recipe: read Recipe, style: read Style, subtotals: List<Size>, spelled: Set<Size> }
type Repeated { step: Size }

// A phrase is a product if it has no clauses.
type Phrase { text: Text, is_product: Bool }

// Inside a clause, "that" is the amount so far, which is the step that the clause applies to.
type Context = whole_price | clause_on(Size)

// Returns a sentence for each subtotal, and then one for the price.
pub fn describe(recipe: Recipe, style: Style) -> List<Text> {
  var subtotals = List<Size>()
  loop {
    var writer = Writer { recipe, style, subtotals: subtotals.sorted(), spelled: Set() }
    return writer.sentences() catch repeated {
      subtotals.push(repeated.step)
      continue
    }
  }
}

fn Writer.sentences(edit self) -> List<Text> {
  var sentences = List<Text>()
  for at, step in copy @subtotals {
    sentences.push("subtotal {at + 1} = {@spell(step, :whole_price).text};")
  }

  sentences + [@phrase(@recipe.result, :whole_price).text]
}

pub table rounding_words(mode: Round) -> Str {
  :floor     => "rounded down"
  :ceiling   => "rounded up"
  :down      => "rounded toward zero"
  :up        => "rounded away from zero"
  :half_up   => "rounded with halves up"
  :half_down => "rounded with halves down"
  :half_even => "rounded with halves to even"
}

table clause_words(operator: Operator) -> Str {
  :add          => "plus"
  :subtract     => "less"
  :multiply     => "times"
  :divide       => "divided by"
  :floor_divide => panic("a recipe divides and then rounds")
  :remainder    => "left over from lots of"
  :least        => "at most"
  :most         => "at least"
}

fn product(take text: Text) -> Phrase { Phrase { text, is_product: true } }

fn Phrase.is_one_amount(self) -> Bool {
  @is_product and not @text.contains(" × ") and not @text.has('/')
}

fn Phrase.then(self, clause: Str) -> Phrase {
  Phrase { text: "{@text}, {clause}", is_product: false }
}

fn Writer.phrase(edit self, at: Size, context: Context) -> Phrase {
  if context is :clause_on(so_far) and not @is_leaf(so_far) and @share(at, so_far) is some(share) {
    return product(if share == Fraction.of(1) { "that" } else { "{@percent(share)} of that" })
  }

  if @subtotals.find(at) is some(position) { return product("subtotal {position + 1}") }
  if @spelled.has(at) { fail Repeated { step: at } }

  phrase = @spell(at, context)
  if not phrase.is_product { @spelled.add(at) }
  phrase
}

fn Writer.spell(edit self, at: Size, context: Context) -> Phrase {
  match @recipe.steps[at].operation {
    :constant(value) => {
      shown = @shown(value)
      has_cents = at == @recipe.result or not shown.is_whole()
      product(shown.text(if has_cents { @recipe.unit.places } else { 0 }))
    }
    :input(axis, _) => product(@style.names[axis])
    :round(mode, places, operand) => @phrase(operand, context).then(@rounding(mode, places))
    :arithmetic(operator, left, right) => {
      if @percent_change(at, context) is some(phrase) { return phrase }

      // "500, plus quantity × each" reads better the other way around.
      is_backward =
        operator is :add | :multiply | :least | :most and @is_leaf(left) and not @is_leaf(right)
      if is_backward {
        @arithmetic(right, operator, left, context)
      } else {
        @arithmetic(left, operator, right, context)
      }
    }
  }
}

fn Writer.arithmetic(
  edit self,
  left: Size,
  operator: Operator,
  right: Size,
  context: Context,
) -> Phrase {
  start = @phrase(left, context)
  if operator == :multiply and start.is_product and @is_leaf(right) {
    return product("{start.text} × {@phrase(right, :whole_price).text}")
  }

  if operator is :add | :subtract and @share(right, left) is some(share) and not @is_leaf(left) {
    return start.then("{clause_words(operator)} {@percent(share)}")
  }

  // Keyed in from left to right, "plus a × b" would multiply the whole sum by b.
  operand = @phrase(right, :clause_on(left))
  is_clear = match operator {
    :multiply => operand.is_product
    :divide | :remainder => operand.is_one_amount() and @is_leaf(right)
    else => operand.is_one_amount()
  }

  start.then("{clause_words(operator)} {if is_clear { operand.text } else { "({operand.text})" }}")
}

// Words `x * 0.85` and `x * 85 / 100` as "x, less 15%".
fn Writer.percent_change(edit self, at: Size, context: Context) -> Phrase? {
  base = try @scaled_step(at)
  factor = try @share(at, base)
  is_modest = Fraction.of(1).shifted(-1).is_below(factor) and factor.is_below(Fraction.of(2))
  if not is_modest { return none }

  // A whole number that nothing has multiplied may be a quantity, with 0.85 as the price of each.
  amount_count = @recipe.steps.count(step => step.operation is :input(_, _))
  if @is_unpriced(base) and (amount_count == 1 or context != :whole_price) { return none }

  change = factor.minus(Fraction.of(1))
  clause = if change.sign() < 0 {
    "less {@percent(change.negated())}"
  } else {
    "plus {@percent(change)}"
  }

  @phrase(base, context).then(clause)
}

// Returns the x in `x * c`, `c * x` or `x * c / d`.
fn Writer.scaled_step(self, at: Size) -> Size? {
  match @recipe.steps[at].operation {
    :arithmetic(:multiply, left, right) if @is_constant(right) => left
    :arithmetic(:multiply, left, right) if @is_constant(left) => right
    :arithmetic(:divide, left, right) if @is_constant(right) and @is_product(left) =>
      @scaled_step(left)
    else => none
  }
}

// Returns what fraction of one step another is, if that's one positive decimal for every order.
fn Writer.share(self, part: Size, whole: Size) -> Fraction? {
  a = @recipe.steps[part].meaning
  b = @recipe.steps[whole].meaning
  ratio = try (try a.terms.first()).coefficient.over((try b.terms.first()).coefficient)
  if ratio.sign() > 0 and b.scaled(ratio) == a and ratio.decimal_places() is not none {
    ratio
  } else {
    none
  }
}

fn Writer.is_unpriced(self, at: Size) -> Bool {
  match @recipe.steps[at].operation {
    :constant(_) => true
    :input(_, places) => places == 0
    :arithmetic(operator, left, _) => operator != :multiply and @is_unpriced(left)
    :round(_, _, operand) => @is_unpriced(operand)
  }
}

fn Writer.is_constant(self, at: Size) -> Bool { @recipe.steps[at].operation is :constant(_) }

fn Writer.is_leaf(self, at: Size) -> Bool {
  @recipe.steps[at].operation is :constant(_) | :input(_, _)
}

fn Writer.is_product(self, at: Size) -> Bool {
  @recipe.steps[at].operation is :arithmetic(:multiply, _, _)
}

fn Writer.rounding(self, mode: Round, places: Int) -> Text {
  verb = if mode == @style.usual { "rounded" } else { rounding_words(mode) }
  if places == @recipe.unit.places { return verb }
  if places == 0 { return "{verb} to a whole number" }
  "{verb} to a multiple of {Fraction.of(1).shifted(-places).text()}"
}

fn Writer.percent(self, share: Fraction) -> Text { "{@shown(share.shifted(2)).text()}%" }

// A number whose digits never end is written as a fraction, which has no places to drop.
fn Writer.shown(self, number: Fraction) -> Fraction {
  is_rounded = @style.is_short and number.decimal_places() is not none
  if is_rounded { number.rounded(:half_up, short_places) } else { number }
}
