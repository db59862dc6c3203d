import ./helpers { box_of, exact, literal, span }

expect round_number_in(span(1, 500)) == 20 and round_number_in(span(10, 49)) == 20

expect answer_of(:returned(:number(:float, "1.00499999999999989")), :dollars)
  == :cents(exact("101"))

expect Answer.cents(exact("-5")).text() == "-$0.05"
  and Answer.cents(exact("1200")).text() == "$12.00"

test "every order that's tried is on its path, and both ends are tried" (a: Int, b: Int) {
  range = span(min(a, b), max(a, b))
  input = Input {
    name: "quantity",
    written: "{range.low}..{range.high}",
    range,
    values: :amounts(inputs.Scale { kind: :whole, places: 0 }),
  }

  orders = orders_for(Path { box: box_of([range]), line: 1, ending: :price(literal("1")) }, [input])
  expect orders.all(order => range.has(order[0]))
  expect orders.has([a]) and orders.has([b])
}
