// The declared ranges: which values each of the function's parameters can have.
import ./fractions { Fraction }
import ./numbers { Kind, Number }
import ./regions { Span }
import ./syntax { Function, Parameter }

pub type Scalar = number(Number) | text(Text) | flag(Bool) | nothing
pub data Choice { label: Text, value: Scalar }

// An amount with places is counted in steps of its last place, so 19.99 is 1999 in an order.
pub data Scale { kind: Kind, places: Size }
pub type Values = choices(List<Choice>) | amounts(Scale)
pub data Input { name: Text, written: Text, range: Span, values: Values }

pub data BadDeclaration { message: Text }

pub fn Scale.exact(self, steps: i128) -> Fraction { Fraction.of(steps).shifted(-@places) }

pub fn Scale.number(self, steps: i128) -> Number {
  Number.nearest(@kind, @exact(steps)) else panic("an i128 always fits in a float")
}

// Returns what the function is given for an order's value on this axis.
pub fn Input.argument(self, value: i128) -> Scalar {
  match @values {
    :choices(choices) => choices[Int(value)].value
    :amounts(scale) => :number(scale.number(value))
  }
}

pub fn Input.places(self) -> Size {
  if @values is :amounts(scale) { scale.places } else { 0 }
}

pub fn Input.label(self, value: i128) -> Text {
  match @values {
    :choices(choices) => choices[Int(value)].label
    :amounts(scale) => scale.exact(value).text(scale.places)
  }
}

// Fits the declared inputs to the function's parameters.
pub fn bind(pricing: Function, inputs: [Input]) -> List<Input> {
  var bound = List<Input>()
  for input in inputs {
    parameter = pricing.parameters.first_where(each => each.name == input.name)
      else fail BadDeclaration { message: "the function has no parameter named {input.name}" }
    bound.push(input.passed_to(parameter))
  }

  for parameter in pricing.parameters {
    if parameter.default is none and not inputs.any(input => input.name == parameter.name) {
      fail BadDeclaration { message: "declare the range or the choices of {parameter.name}" }
    }
  }

  bound
}

// Returns the same input with the types of value that the parameter's annotation asks for.
fn Input.passed_to(self, parameter: Parameter) -> Input {
  input = if parameter.allows == :only_text { @as_text() } else { self }
  if input.values is :choices(choices) {
    if Set.of(choices.map(choice => choice.value)).size < choices.size {
      fail BadDeclaration { message: "{@name}={@written}: a choice is listed twice" }
    }

    if parameter.allows == :no_text
        and choices.first_where(choice => choice.value is :text(_)) is some(text) {
      fail BadDeclaration {
        message: "{@name} isn't annotated as text, so it can't be {text.label}",
      }
    }
  }

  if parameter.is_decimal { input.as_decimals() } else { input }
}

fn Input.as_text(self) -> Input {
  var input = copy self
  match edit input.values {
    :amounts(_) => fail BadDeclaration {
      message: "{@name} is annotated as text, so it can't be the range {@written}",
    }
    :choices(choices) => for edit choice in choices {
      if choice.value != :nothing { choice.value = :text(unquoted(choice.label)) }
    }
  }

  input
}

fn Input.as_decimals(self) -> Input {
  var input = copy self
  match edit input.values {
    :amounts(scale) => scale.kind = :decimal
    :choices(choices) => for edit choice in choices {
      if choice.value is :number(_) {
        value = Fraction.parse(choice.label) else panic("a number's label is how it was written")
        choice.value = :number(Number { kind: :decimal, value })
      }
    }
  }

  input
}

// Spells out an order, as in "tier=trade, quantity=12".
pub fn describe_order(inputs: [Input], order: [Int]) -> Text {
  List
    .filled_by(inputs.size, axis => "{inputs[axis].name}={inputs[axis].label(order[axis])}")
    .join(", ")
}

// Reads declarations such as tier=retail,trade and quantity=1..500.
pub fn parse_all(declarations: [Text]) -> List<Input> {
  var inputs = List<Input>()
  for declaration in declarations {
    input = parse(declaration) catch e {
      fail BadDeclaration { message: "{declaration}: {e.message}" }
    }

    if inputs.any(earlier => earlier.name == input.name) {
      fail BadDeclaration { message: "{input.name} is declared twice" }
    }

    inputs.push(input)
  }

  inputs
}

table Mistake  | message: Str {
  no_name      | "expected NAME=LOW..HIGH or NAME=CHOICE,CHOICE"
  not_numbers  | "a range needs a number at each end"
  too_large    | "the range has too many digits"
  backward     | "the range ends before it starts"
  empty_choice | "a choice is empty"
}

fn parse(declaration: Str) -> Input {
  (name, some(values)) = declaration.cut('=') else fail Mistake.no_name
  if name.is_empty() { fail Mistake.no_name }
  if values.cut_text("..") is (low, some(high)) { return parse_range(name, low, high) }

  choices = values.split(',').map(word => parse_choice(word.trim()))
  Input {
    name,
    written: values,
    range: Span { low: 0, high: choices.size - 1 },
    values: :choices(choices),
  }
}

fn parse_range(name: Str, first: Str, last: Str) -> Input {
  places = max(places_in(first), places_in(last))
  low = parse_steps(first, places)
  high = parse_steps(last, places)
  if high < low { fail Mistake.backward }

  scale = Scale { kind: if places == 0 { :whole } else { :float }, places }
  Input { name, written: "{first}..{last}", range: Span { low, high }, values: :amounts(scale) }
}

fn parse_steps(text: Str, places: Size) -> Int {
  amount = Fraction.parse(text) else fail Mistake.not_numbers
  amount.shifted(places).to_int() else fail Mistake.too_large
}

fn places_in(number: Str) -> Size { number.cut('.').1?.size else 0 }

// A word means what it would in Python, except that text needs no quotes.
fn parse_choice(word: Str) -> Choice {
  if word.is_empty() { fail Mistake.empty_choice }
  Choice {
    label: word,
    value: match word {
      "True" => :flag(true)
      "False" => :flag(false)
      "None" => :nothing
      else => if parse_number(word) is some(number) {
        :number(number)
      } else {
        :text(unquoted(word))
      }
    },
  }
}

// A code with a leading zero, such as 007 or 01.10, stays as text.
fn parse_number(word: Str) -> Number? {
  exact = try Fraction.parse(word)
  (whole, places) = word.trim_prefix("-").trim_prefix("+").cut('.')
  if whole.size > 1 and whole.starts_with("0") { return none }
  Number.nearest(if places is none { :whole } else { :float }, exact)
}

fn unquoted(word: Str) -> Str {
  is_quoted = word.size >= 2 and word[0] is '\'' | '"' and word[word.size - 1] == word[0]
  if is_quoted { word[1..word.size - 1] } else { word }
}
