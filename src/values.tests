import ./helpers { amount, apply, box_of, literal, span }

const box = box_of([span(0, 500), span(1, 100_000)])
const lookups = Lookups.by_key

fn here() -> Place { Place { line: 7, box, settled: [], lookups } }
fn number(text: Str) -> Value { :number(literal(text)) }
fn quantity() -> Value { :number(amount(0)) }
fn tuple(take items: List<Value>) -> Value { :collection(:tuple, Frozen.of(items)) }

expect here().relates(number("1.0"), :equal, :flag(true))
expect not here().relates(number("1"), :same, :flag(true))
expect not here().relates(quantity(), :equal, :text("1"))
expect here().relates(:text("pro"), :inside, :text("pro plus"))
expect here().is_true(quantity()) fails Split { axis: 0, spans: [span(0, 0), span(1, 500)] }

test "a pair is only split on if its first half matches" {
  keys = tuple([tuple([:text("pro"), number("500")])])
  expect here().relates(tuple([:text("trade"), quantity()]), :outside, keys)
  expect here().relates(tuple([:text("pro"), quantity()]), :outside, keys) fails Split {
    axis: 0,
    spans: [span(0, 499), span(500, 500)],
  }
}

test "lookups follow Python" {
  rates =
    Value.mapping(Frozen.of([:text("pro"), :text("pro")]), Frozen.of([number("1"), number("2")]))
  expect here().call(:subscript, [rates, :text("pro")]) == number("2")
  expect here().call(:get, [rates, :text("vip")]) == :nothing
  expect here().call(:subscript, [rates, :text("vip")]) fails Crash { line: 7, .. }
  expect here().call(:subscript, [tuple([number("1"), number("2")]), number("-1")]) == number("2")
}

test "a cap on one amount splits the box, and a cap on two stays in the formula" {
  expect here().call(:least, [quantity(), number("100")]) fails Split {
    axis: 0,
    spans: [span(0, 100), span(101, 500)],
  }

  total = apply(amount(0), :multiply, amount(1))
  expect here().call(:least, [:number(total), number("100")])
    == :number(apply(total, :least, literal("100")))
}

test "an order that would divide by zero is found" {
  expect here().calculate(number("1"), :divide, quantity()) fails Crash {
    line: 7,
    reason: "it divides by zero",
    order: [0, 1],
  }

  expect here().calculate(quantity(), :remainder, number("0")) fails Crash { line: 7, .. }
}

test "Decimal(str(x)) is either refused or what Python gives" (steps: Int, places: u8) {
  scale = Scale { kind: :float, places: places % 4 + 1 }
  place = Place { line: 7, box: box_of([span(min(steps, 0), max(steps, 0))]), settled: [], lookups }

  formula = place.decimal_of_str(Formula.input(0, scale)) catch Refusal(_) { return }
  expect formula.value_for([steps]) == scale.number(steps).as_printed()
}
