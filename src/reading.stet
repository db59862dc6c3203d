// What a table's words mean to staff, so that each row can be read back before it's printed.
//
// It must take no words from the modules that write them, or one slip would change both.
// Each function returns none for words that it can't read.
import ./formulas { Formula }
import ./fractions { Fraction }
import ./inputs { Input, Scale }
import ./numbers { Number, Operator }
import ./recipes { Unit }
import ./regions { Region, Span }
import ./totals { Total, any_total }

// What staff know from the heading, the columns' titles and the note on plain "rounded".
pub type Key {
  pub readonly inputs: List<Input>,
  pub readonly columns: List<Text>,
  pub readonly unit: Unit,
  pub readonly plain_rounding: Round?,
  choices: List<Map<Text, Int>>,  // This finds a choice by its label, on each axis.
}

pub fn Key.new(inputs: [Input], columns: [Text], unit: Unit, plain_rounding: Round?) -> Key {
  choices = inputs.map(input => {
    var positions = Map<Text, Int>()
    if input.values is :choices(listed) {
      for at, choice in listed { positions[choice.label] = at }
    }

    positions
  })

  Key { inputs, columns, unit, plain_rounding, choices }
}

// Reads a row's conditions, which are under the columns. An input with no column can be anything.
pub fn Key.region(self, conditions: [Text]) -> Region? {
  var cells = List<List<Span>>()
  for axis, input in @inputs {
    words = if @columns.find(input.name) is some(at) { try conditions.get(at) } else { "any" }
    cells.push(try @cell(axis, words))
  }

  at = @columns.find_where(title => title.contains(" × ")) else return Region { cells }
  (first_name, second_name) = @columns[at].cut_text(" × ")
  (first, first_scale) = try @range_named(first_name)
  (second, second_scale) = try @range_named(try second_name)
  scale = Scale { ..first_scale, places: first_scale.places + second_scale.places }
  cells.push(try bands(try conditions.get(at), scale))
  Region { cells, total: Total { first, second } }
}

fn Key.range_named(self, name: Str) -> (Size, Scale)? {
  axis = try @inputs.find_where(input => input.name == name)
  if @inputs[axis].values is :amounts(scale) { (axis, scale) } else { none }
}

// Reads a cell under a title such as "quantity × each".
fn bands(words: Str, scale: Scale) -> List<Span>? {
  if words == "any" { return [any_total] }

  var spans = List<Span>()
  for part in words.split_text(", ") {
    spans.push(
      try if part.strip_prefix("up to ") is some(high) {
        between(any_total.low, try steps(high, scale))
      } else if part.strip_suffix(" or more") is some(low) {
        between(try steps(low, scale), any_total.high)
      } else {
        stretch(part, scale)
      }
    )
  }

  spans
}

fn Key.cell(self, axis: Size, words: Str) -> List<Span>? {
  input = @inputs[axis]
  if words == "any" { return [input.range] }

  excepted = words.strip_prefix("any but ")
  var spans = List<Span>()
  for part in (excepted else words).split_text(", ") {
    spans.push(match input.values {
      :amounts(scale) => try stretch(part, scale)
      :choices(_) => Span.of(try @choice(axis, part))
    })
  }

  if input.values is :amounts(_) {
    return if excepted is none { spans } else { none }
  }

  listed = spans.map(span => span.low)
  if excepted is none { return runs(listed) }

  left_out = Set.of(listed)
  runs(List.filled_by(@choices[axis].size, at => i128(at)).filter(at => not left_out.has(at)))
}

// A label such as "any" is shown in quotes.
fn Key.choice(self, axis: Size, label: Str) -> Int? {
  if @choices[axis].get(label) is some(at) { return at }
  @choices[axis].get(try (try label.strip_prefix("'")).strip_suffix("'"))
}

fn runs(values: [i128]) -> List<Span> {
  var spans = List<Span>()
  for value in values {
    if edit spans.last() is some(last) and last.high + 1 == value {
      last = Span { low: last.low, high: value }
    } else {
      spans.push(Span.of(value))
    }
  }

  spans
}

fn stretch(words: Str, scale: Scale) -> Span? {
  (first, last) = words.cut_text(" to ")
  between(try steps(first, scale), try steps(last else first, scale))
}

fn between(low: i128, high: i128) -> Span? {
  if low <= high { Span { low, high } } else { none }
}

fn steps(amount: Str, scale: Scale) -> i128? {
  (try Fraction.parse(amount)).shifted(scale.places).to_i128()
}

// Reads an example such as "trade, quantity 20".
pub fn Key.order(self, words: Str) -> List<Int>? {
  parts = if words.is_empty() { List<Str>() } else { words.split_text(", ").list() }
  if parts.size != @inputs.size { return none }

  var order = List<Int>()
  for axis, input in @inputs {
    value = parts[axis].strip_prefix("{input.name} ")
    order.push(try match input.values {
      :amounts(scale) => Int.of(try steps(try value, scale))
      :choices(_) => @choices[axis].get(parts[axis]) else @choices[axis].get(try value)
    })
  }

  order
}

// Reads a cost such as "-$0.05", and returns its cents.
pub fn cost(words: Str) -> Fraction? {
  if words.strip_prefix("-$") is some(dollars) {
    return Fraction.parse(dollars)?.shifted(2).negated()
  }

  Fraction.parse(try words.strip_prefix("$"))?.shifted(2)
}

// The amounts that a price can name: those of the order, and the subtotals so far.
type Named = Map<Text, Formula>

// Works out a price for an order, and returns its cents.
pub fn Key.work_out(self, price: Str, order: [Int]) -> Fraction? {
  amount = try (try @price(price)).number_at(order.map(value => i128(value)))
  amount.value.shifted(@unit.places)
}

// Reads a price as exact arithmetic on an order's amounts.
pub fn Key.price(self, price: Str) -> Formula? {
  var named = Named()
  for axis, input in @inputs {
    if input.values is :amounts(scale) {
      named[input.name] = Formula.input(axis, Scale { ..scale, kind: :exact })
    }
  }

  sentences = price.split_text("; ").list()
  for sentence in sentences[..sentences.size - 1] {
    (subtotal, some(words)) = sentence.cut_text(" = ") else return none
    named[subtotal] = try @amount(words, named, none)
  }

  @amount(try sentences.last(), named, none)
}

fn exactly(take value: Fraction) -> Formula { Formula.of(Number { kind: :exact, value }) }

// `that` is the amount so far, if the words are inside a clause.
fn Key.amount(self, words: Str, named: Named, that: Formula?) -> Formula? {
  parts = clauses(words)
  var so_far = try keyed_in(exactly(Fraction.of(1)), :multiply, parts[0], named, that)
  for clause in parts[1..] { so_far = try @after(clause, named, so_far) }
  so_far
}

// Goes strictly from left to right, as a desk calculator does. So "plus a × b" adds a, and then
// multiplies the sum by b.
fn keyed_in(start: Formula, first: Operator, words: Str, named: Named, that: Formula?) -> Formula? {
  var so_far = copy start, operator = first
  for word in words.split_text(" × ") {
    (above, below) = word.cut('/')
    so_far = try so_far.combined(operator, try factor(above, named, that))
    if below is some(divisor) {
      so_far = try so_far.combined(:divide, try factor(divisor, named, that))
    }

    operator = :multiply
  }

  so_far
}

// Splits at the commas that aren't in brackets.
fn clauses(words: Str) -> List<Str> {
  var parts = List<Str>(), start = 0, depth = 0
  for at, byte in words.bytes {
    match byte {
      '(' => depth += 1
      ')' => depth -= 1
      ',' if depth == 0 => {
        parts.push(words[start..at].trim())
        start = at + 1
      }
      else => {}
    }
  }

  parts.push(words[start..].trim())
  parts
}

fn factor(word: Str, named: Named, that: Formula?) -> Formula? {
  if named.get(word) is some(amount) { return amount }
  if word == "that" { return that }
  if (word.strip_suffix("% of that") else word.strip_suffix("%")) is some(percent) {
    return (try that).combined(:multiply, exactly((try Fraction.parse(percent)).shifted(-2)))
  }

  exactly(try Fraction.parse(word))
}

table Verb  | words: Str                | operator: Operator {
  plus      | "plus "                   | :add
  less      | "less "                   | :subtract
  times     | "times "                  | :multiply
  divided   | "divided by "             | :divide
  left_over | "left over from lots of " | :remainder
  at_most   | "at most "                | :least
  at_least  | "at least "               | :most
}

fn Key.after(self, clause: Str, named: Named, take so_far: Formula) -> Formula? {
  if clause.strip_prefix("rounded") is some(how) { return @rounded(so_far, how) }

  verb = try Verb.all.first_where(each => clause.starts_with(each.words))
  operand = clause[verb.words.size..]
  inside =
    operand.strip_prefix("(") else return keyed_in(so_far, verb.operator, operand, named, so_far)
  so_far.combined(verb.operator, try @amount(try inside.strip_suffix(")"), named, so_far))
}

fn Key.rounded(self, amount: Formula, how: Str) -> Formula? {
  (way, target) = how.cut_text(" to a ")
  mode: Round = match way {
    "" => try @plain_rounding
    " down" => :floor
    " up" => :ceiling
    " toward zero" => :down
    " away from zero" => :up
    " with halves up" => :half_up
    " with halves down" => :half_down
    " with halves to even" => :half_even
    else => return none
  }

  words = target else return amount.rounded(mode, @unit.places)
  if words == "whole number" { return amount.rounded(mode, 0) }

  step = exactly(try Fraction.parse(try words.strip_prefix("multiple of ")))
  count = try (try amount.combined(:divide, step)).rounded(mode, 0)
  count.combined(:multiply, step)
}
