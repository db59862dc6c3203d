// Python's operations, on values that stand for a whole box of orders.
//
// An operation whose answer isn't the same all through the box fails with a Split.
part lookups, stretches

import unicode
import ./bands { Obstacle, Test }
import ./boxes { Orders }
import ./crashes { Hazard }
import ./estimates
import ./formulas { Formula }
import ./fractions { Fraction }
import ./inputs { Scalar, Scale }
import ./numbers { Kind, Number, Operator, decimal_digits, result_kinds }
import ./picks
import ./products
import ./recipes { Recipe, Unit, Vocabulary }
import ./regions { Span }
import ./syntax { Builtin, Constant, Refusal, Relation, Shape }
import ./thresholds { Comparison }
import ./totals { Total }

pub type Value =
  | number(Formula)
  | text(Text)
  | flag(Bool)
  | nothing
  | collection(Shape, Frozen<List<Value>>)
  | mapping(Frozen<List<Value>>, Frozen<List<Value>>)  // These are its keys, and their items.

// The box has to be cut into these parts along an axis, and each followed by itself.
pub data Split { axis: Size, spans: List<Span> }

// The comparison depends only on that total, and its answer isn't known for the box.
pub data OnTotal { line: Int, comparison: Comparison, total: Total }

// Python would raise an error here that the function's author didn't write. It would for every
// order in the box, unless one is given.
pub data Crash { line: Int, reason: Text, order: List<Int>? = none }

// An operation is given a kind of value that it can't be followed for, by every order in the box.
// Python would usually crash, as on `None * 2`, but not always, as on `"a" * 2`.
pub data Misfit { line: Int, reason: Text }

// A comparison on the total, and its answer for every order in some box.
pub data Settled { comparison: Comparison, holds: Bool }

// The line that's being followed, and the orders that reach it.
pub data Place { line: Int, box: read Orders, settled: [Settled], lookups: read Lookups }

pub fn Value.of_scalar(scalar: Scalar) -> Value {
  match scalar {
    :number(number) => :number(Formula.of(number))
    :text(text) => :text(text)
    :flag(flag) => :flag(flag)
    :nothing => :nothing
  }
}

pub fn Value.of_constant(constant: Constant) -> Value {
  match constant {
    :number(kind, digits) => {
      value = Fraction.parse(digits) else panic("constants.py writes plain decimals")
      :number(Formula.of(Number { kind, value }))
    }
    :text(text) => :text(text)
    :flag(flag) => :flag(flag)
    :nothing => :nothing
    :collection(shape, items) => :collection(shape, Frozen.of(items.map(Value.of_constant)))
    :mapping(pairs) => :mapping(
      Frozen.of(pairs.map(((key, _)) => Value.of_constant(key))),
      Frozen.of(pairs.map(((_, item)) => Value.of_constant(item))),
    )
  }
}

fn whole(number: i128) -> Formula { Formula.of(Number.of(number)) }

// In Python, True and False are also 1 and 0.
fn Value.as_number(self) -> Formula? {
  match self {
    :number(formula) => formula
    :flag(flag) => whole(if flag { 1 } else { 0 })
    else => none
  }
}

pub fn Place.refusal(self, reason: Str) -> Refusal { Refusal { line: @line, reason } }
pub fn Place.crash(self, reason: Str) -> Crash { Crash { line: @line, reason } }
pub fn Place.misfit(self, reason: Str) -> Misfit { Misfit { line: @line, reason } }

pub table explain(obstacle: Obstacle) -> Str {
  :several_amounts => "this condition depends on two ranges at once, which rows can't show"
  :too_many_bands  => "this condition keeps switching on and off across a range, which rows can't show"
  :unclear         => "this condition is too close to call across the declared ranges"
}

fn Place.holds(self, left: Formula, test: Test, right: Formula) -> Bool {
  if @total_behind(left, right) is some(total) {
    comparison = Comparison { left, test, right }
    known = @settled.first_where(each => each.comparison == comparison)
    return known?.holds else fail OnTotal { line: @line, comparison, total }
  }

  match bands.compare_loosely(left, test, right, @box) {
    :always(answer) => answer
    :bands(axis, spans) => fail Split { axis, spans }
    :unsupported(obstacle) => {
      total = products.total_behind(left, right, @box) else fail @refusal(explain(obstacle))
      fail OnTotal { line: @line, comparison: Comparison { left, test, right }, total }
    }
  }
}

// Returns the box's total, if it has one and that's all that the two sides differ by.
fn Place.total_behind(self, left: Formula, right: Formula) -> Total? {
  if @box.total is none { none } else { products.total_behind(left, right, @box) }
}

pub fn Place.is_true(self, value: Value) -> Bool {
  match value {
    :number(formula) => not @holds(formula, :equal, whole(0))
    :text(text) => not text.is_empty()
    :flag(flag) => flag
    :nothing => false
    :collection(_, items) | :mapping(_, items) => not items.is_empty()
  }
}

pub fn Place.relates(self, left: Value, relation: Relation, right: Value) -> Bool {
  match relation {
    :equal => @are_equal(left, right)
    :unequal => not @are_equal(left, right)
    :below => @holds(@number(left), :below, @number(right))
    :at_most => @holds(@number(left), :at_most, @number(right))
    :above => @holds(@number(left), :above, @number(right))
    :at_least => @holds(@number(left), :at_least, @number(right))
    :inside => @is_inside(left, right)
    :outside => not @is_inside(left, right)
    :same => @are_same(left, right)
    :different => not @are_same(left, right)
  }
}

fn Place.are_equal(self, left: Value, right: Value) -> Bool {
  if left.as_number() is some(a) and right.as_number() is some(b) { return @holds(a, :equal, b) }
  if left is :collection(:set, _) | :mapping(_, _) {
    fail @refusal("comparing sets or dicts isn't supported")
  }

  if left is :collection(shape, items) and right is :collection(other_shape, others) {
    if shape != other_shape or items.size != others.size { return false }
    for at, item in items.value {
      if not @are_equal(item, others[at]) { return false }
    }

    return true
  }

  left == right
}

fn Place.are_same(self, left: Value, right: Value) -> Bool {
  if right is not :nothing | :flag(_) {
    fail @refusal("`is` is only supported with None, True and False")
  }

  left == right
}

fn Place.number(self, value: Value) -> Formula {
  value.as_number() else fail @misfit("this is only supported for numbers")
}

fn Place.checked(self, result: Formula?) -> Formula {
  reason = "a number is too large for a float"
  formula = result else fail @crash(reason)
  if formula.kinds.has(:float) { @rule_out(:overflow, formula, reason) }
  formula
}

// Most of a Decimal's arithmetic drops the digits that it can't keep, but a rounding or a quotient
// raises an error.
fn Place.rule_out_long_decimal(self, formula: Formula, places: Int) {
  if formula.kinds.has(:decimal) {
    @rule_out(:too_long(places), formula, "a Decimal needs more than {decimal_digits} digits")
  }
}

fn Place.rounded(self, number: Formula, mode: Round, places: Int) -> Formula {
  result = @checked(number.rounded(mode, places))
  @rule_out_long_decimal(result, places)
  result
}

pub fn Place.calculate(self, left: Value, operator: Operator, right: Value) -> Value {
  :number(@combine(@number(left), operator, @number(right)))
}

const mixed = "a float is mixed with a Decimal"

fn Place.rule_out(self, hazard: Hazard, formula: Formula, reason: Str) {
  match crashes.find(hazard, formula, @box) {
    :safe => {}
    :crashes(order) => fail Crash { line: @line, reason, order }
    :unclear => {
      advice = if hazard == :kind_other_than(:decimal) {
        ", so try writing `Decimal(0)` for an int such as 0 in a min or max"
      } else {
        ""
      }

      fail @refusal("it's too close to call whether {reason}, for some order{advice}")
    }
  }
}

// Returns a value that Python needs to be of that kind, or else it would crash.
fn Place.number_of(self, kind: Kind, value: Value, reason: Str) -> Formula {
  formula = @number(value)
  @rule_out(:kind_other_than(kind), formula, reason)
  formula
}

fn Place.combine(self, left: Formula, operator: Operator, right: Formula) -> Formula {
  kinds = result_kinds(operator, left.kinds, right.kinds)
  if kinds.is_empty() { fail @crash(mixed) }

  if operator is :divide | :floor_divide | :remainder {
    @rule_out(:zero, right, "it divides by zero")
  }

  result = left.combined(operator, right)
  if (left.kinds.size > 1 or right.kinds.size > 1) and result is some(formula) {
    @rule_out(:mixing, formula, mixed)
  }

  if kinds.has(:decimal) and operator is :floor_divide | :remainder {
    // A Decimal's // rounds toward zero, where an int's and a float's round down.
    if not (bands.is_never_negative(left, @box) and bands.is_never_negative(right, @box)) {
      fail @refusal("// and % aren't supported for a Decimal that may be negative")
    }

    @rule_out_long_decimal(@checked(left.combined(:floor_divide, right)), 0)
  }

  @checked(result)
}

pub fn Place.call(self, builtin: Builtin, arguments: [Value]) -> Value {
  match (builtin, arguments) {
    (:least, _) => :number(@extreme(:least, arguments))
    (:most, _) => :number(@extreme(:most, arguments))
    (:absolute, [value]) =>
      :number(@extreme(:most, [value, @calculate(:number(whole(0)), :subtract, value)]))
    (:round(mode, places), [value, ..]) => :number(@rounded(@number(value), mode, places))
    (:quantize(mode, places), [value, ..]) => {
      number = @number_of(:decimal, value, "`quantize` is called on an int or a float")
      :number(@rounded(number, mode, places))
    }
    (:to_whole(mode), [value]) =>
      :number(@checked(@checked(@number(value).rounded(mode, 0)).converted(:whole)))
    (:convert(:decimal) | :decimal_of_str, [:text(text)]) => {
      value = Fraction.parse(text) else fail @misfit("only a plain decimal can become a Decimal")
      :number(Formula.of(Number { kind: :decimal, value }))
    }
    (:decimal_of_str, [:number(formula)]) => :number(@decimal_of_str(formula))
    (:convert(kind), [value]) => :number(@checked(@number(value).converted(kind)))
    (:subscript, [:mapping(keys, items), key]) =>
      @look_up(keys, items, key) else fail @crash("a key is missing from a dict")
    (:subscript, [:collection(:tuple | :list, items), index]) =>
      @item_at(items, @number_of(:whole, index, "an index isn't an int"))
    (:get, [:mapping(keys, items), key]) => @look_up(keys, items, key) else :nothing
    (:get, [:mapping(keys, items), key, fallback]) => @look_up(keys, items, key) else fallback
    (:in_range, [value, low, high])
        if value.as_number() is some(number) and number.kinds == [:whole] => {
      start = @number_of(:whole, low, "the start of a `range` isn't an int")
      end = @number_of(:whole, high, "the end of a `range` isn't an int")
      :flag(@holds(number, :at_least, start) and @holds(number, :below, end))
    }
    (:lower, [:text(text)]) => :text(unicode.lower(text))
    (:upper, [:text(text)]) => :text(unicode.upper(text))
    (:strip, [:text(text)]) => :text(unicode.trim(text))
    (:starts_with, [:text(text), options]) =>
      :flag(@texts(options).any(each => text.starts_with(each)))
    (:ends_with, [:text(text), options]) => :flag(@texts(options).any(each => text.ends_with(each)))
    else => fail @misfit("this isn't supported for that kind of value")
  }
}

// Python's startswith and endswith take a str or a tuple of them.
fn Place.texts(self, value: Value) -> List<Text> {
  match value {
    :text(text) => [text]
    :collection(:tuple, items) => items.flat_map(item => @texts(item))
    else => fail @crash("it needs a str or a tuple of them")
  }
}

// With more digits than this, str() may not give back the amount that was declared.
const float_digits = 15

fn Place.decimal_of_str(self, formula: Formula) -> Formula {
  if not formula.kinds.has(:float) { return @checked(formula.converted(:decimal)) }
  if formula.constant() is not none or formula.is_partly_decimal() {
    return formula.decimal_of_str()
  }

  match formula.steps {
    [:input(axis, scale)] => {
      limit = 10.pow(float_digits)
      if @box.spans[axis].low < -limit or @box.spans[axis].high > limit {
        fail @refusal("str() of a float with more than {float_digits} digits isn't supported")
      }

      Formula.input(axis, Scale { ..scale, kind: :decimal })
    }
    else => fail @refusal("str() of a float that depends on the order isn't supported")
  }
}

// A cap or a minimum starts a new row where it can, and otherwise stays in the price's formula.
// One of the total always stays, until its row is known.
fn Place.extreme(self, operator: Operator, arguments: [Value]) -> Formula {
  candidates = if arguments is [:collection(_, items)] { items.value[..] } else { arguments }
  var best = @number(candidates.first() else fail @crash("there's nothing to pick from"))
  for candidate in candidates[1..] {
    next = @number(candidate)
    if @total_behind(next, best) is not none {
      best = @combine(best, operator, next)
      continue
    }

    match picks.takes_right(best, operator, next, @box.without_total()) {
      :always(is_better) => if is_better { best = next }
      :bands(axis, spans) => fail Split { axis, spans }
      :unsupported(_) => {
        @lookups.report(:open_pick(next, best), @box)
        best = @combine(best, operator, next)
      }
    }
  }

  best
}
