import ./helpers { Patch, box_of, exact, literal, span, totaled }

expect round_number_in(span(1, 500)) == 20 and round_number_in(span(10, 49)) == 20

expect answer_of(:returned(:number(:float, "1.00499999999999989")), :dollars)
  == :cents(exact("101"))

expect Answer.cents(exact("-5")).text() == "-$0.05"
  and Answer.cents(exact("1200")).text() == "$12.00"

test "every order that's tried is on its path, and both ends are tried" (a: Int, b: Int) {
  range = span(min(a, b), max(a, b))
  input = Input {
    name: "quantity",
    written: "{range.low}..{range.high}",
    range,
    values: :amounts(inputs.Scale { kind: :whole, places: 0 }),
  }

  orders = orders_for(Path { box: box_of([range]), line: 1, ending: :price(literal("1")) }, [input])
  expect orders.all(order => range.has(order[0]))
  expect orders.has([a]) and orders.has([b])
}

fn two_ranges() -> List<Input> { inputs.parse_all(["quantity=0..500", "each=0..20000"]) }

test "with a total, they're on the path too, and its lowest and highest are tried" (patch: Patch) {
  if patch.orders().is_empty() { return }

  orders =
    orders_for(Path { box: patch.box(), line: 1, ending: :price(literal("1")) }, two_ranges())
  tried = orders.map(order => order[0] * order[1])
  all = patch.orders().map(order => order[0] * order[1])
  expect orders.all(order => patch.orders().has(order))
  expect tried.min() == all.min() and tried.max() == all.max()
}

// Returns the first order that's tried in each row. Each band starts at a total, and has a price.
fn first_tried(bands: [(Int, Int)]) -> List<List<Int>> {
  whole = totaled(span(1, 500), span(1, 20_000))
  paths = List.filled_by(bands.size, at => Path {
    box: whole.part(2, span(bands[at].0, (bands.get(at + 1)?.0 else 10_000_001) - 1)),
    line: 1,
    ending: :price(literal("{bands[at].1}")),
  })

  rows = Table.of(paths, whole.without_total().spans, :cents).rows
  rows.map(row => for_row(row, two_ranges())[0].order)
}

test "a row's first order is the nearest to its first limit, and the lowest of those" {
  // No order has a total of 52631.
  expect first_tried([(1, 1), (52_632, 2), (60_000, 3)]) == [[5, 10_526], [3, 17_544], [3, 20_000]]
}

test "a row with several bands starts near the end of its first" {
  // The highest totals are 500 apart, and the first limit is 9998999.
  expect first_tried([(1, 1), (9_999_000, 2), (9_999_001, 1)])[0] == [500, 19_997]
}

test "a row with no limit starts with its round order, wherever a total cut it" {
  expect first_tried([(1, 1), (each(50, 50_000), 1)]) == [[20, 100]]
}
