import ./helpers { exact }
import ./inputs as declared
import ./paths
import ./python

// Makes a table from one price, and checks it against a function that returns another.
fn check_against(tabled: Str, called: Str, range: Str = "1..500") -> Checked {
  inputs = declared.parse_all(["quantity={range}"])
  found = paths.explore(python.read("def price(quantity):\n return {tabled}", "price"), inputs)
  table = Table.of(found, [inputs[0].range], :cents)
  answers = trials.ask("def price(quantity):\n return {called}", "price", inputs, table, :cents)
  check(table, inputs, answers)
}

test "each row gets a round example with the function's own price" {
  price = "quantity * (90 if quantity >= 10 else 100)"
  checked = check_against(price, price)
  expect checked.drifts.is_empty()
  expect checked.examples == [
    Example { order: [3], answer: :cents(exact("300")) },
    Example { order: [60], answer: :cents(exact("5400")) },
  ]
}

test "a threshold that's off by one fails the check, though the examples would agree" {
  reason = "the check failed: for quantity=10, the function gives $0.02 and the table gives $0.01"
  expect check_against("1 if quantity >= 10 else 2", "1 if quantity > 10 else 2") fails Refusal {
    line: 2,
    reason,
  }
}

test "floats don't excuse a price that's a cent out" {
  expect check_against(
    "int(quantity * 0.93)",
    "int(quantity * 0.93) + (quantity == 500)",
  ) fails Refusal { line: 2, .. }
}

test "an order that floats get wrong is reported, and isn't the example" {
  price = "int(quantity * (1 - 0.07))"
  checked = check_against(price, price, "1000..1001")
  expect checked.examples == [Example { order: [1001], answer: :cents(exact("930")) }]
  expect checked.drifts[0].example == Example { order: [1000], answer: :cents(exact("929")) }
  expect check_against(price, price, "1000..1000") fails Refusal { line: 2, .. }
}
