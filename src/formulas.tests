import ./helpers { amount, apply, exact, formula_of, literal, rounded }
import ./python
import ./syntax { Constant }

expect apply(literal("2"), :multiply, literal("3")) == literal("6")
expect literal("2").combined(:divide, literal("0")) is none
expect apply(amount(1), :multiply, amount(0)).axes() == [1, 0]

test "a formula gives Python's answer, error and all" {
  rate = apply(literal("1"), :subtract, literal("0.07"))
  price = rounded(apply(amount(0), :multiply, rate), :down)
  expect price.value_for([1000]) == exact("929")
  expect apply(literal("1"), :divide, amount(0)).value_for([0]) is none
}

test "a running total isn't copied each time that it's used twice" {
  var total = amount(0)
  for _ in 0..60 { total = apply(total, :add, total) }
  expect total.steps.size == 61 and total.value_for([1]) == Fraction.of(1 << 60)
}

test "a rate of zero leaves a formula as it was" {
  total = apply(amount(0), :multiply, literal("19.99"))
  expect apply(total, :multiply, literal("1.0")) == total
  expect apply(total, :subtract, apply(total, :multiply, literal("0"))) == total
  expect apply(amount(0), :multiply, literal("1.0")).kinds == [:float]
}

test "a formula has floats just if Python makes one for some order" {
  picked = each("min(total, 50)", "max(each, total)", "min(total, Decimal(50))")
  expression = each(
    "{picked} / 4",
    "7 / ({picked} * 1 + quantity)",
    "round({picked}, -1) / 4",
    "Decimal({picked}) / 4",
    "({picked} + Decimal(0)) / 4",
    "{picked} * Decimal(3) / 4",
  ).replace("total", "quantity * each * Decimal('0.5')")

  source = "from decimal import Decimal\ndef price(quantity, each):\n return {expression}"
  calls = ["1", "500"].map(text => List.filled(2, Constant.number(:whole, text)))
  replies = python.call(source, "price", ["quantity", "each"], calls)
  expect formula_of(expression).has_floats()
    == replies.any(reply => reply is :returned(:number(:float, _)))
}

test "a formula gives Python's own number, whichever kind min or max picks" {
  picked = each("min(total, 107)", "max(107, total)", "min(total, 107.0)")
  expression = each(
    "{picked} * 0",
    "{picked} / 40",
    "round({picked} / 40, 2)",
    "Decimal(str({picked} / 40))",
  ).replace("total", "quantity * each * Decimal('0.5')")

  source = "from decimal import Decimal\ndef price(quantity, each):\n return {expression}"
  size = each(1, 500)
  call = List.filled(2, Constant.number(:whole, "{size}"))
  [:returned(:number(kind, digits))] =
    python.call(source, "price", ["quantity", "each"], [call]) else panic("it has no price")
  expect formula_of(expression).number_for([size, size]) == Number { kind, value: exact(digits) }
}
