import ./helpers { Patch, box_of, span, totaled }

test "a box's orders are the ones that trying each pair finds" (patch: Patch) {
  (box, orders) = (patch.box(), patch.orders())
  expect patch.pairs().filter(order => box.has(order)) == orders
  expect box.is_empty() == orders.is_empty()

  tight = box.tightened() else {
    expect orders.is_empty()
    return
  }

  expect box.lowest() == orders[0]
  expect patch.pairs().filter(order => tight.has(order)) == orders
  for axis in 0..2 {
    values = orders.map(order => i128(order[axis]))
    expect values.min() == tight.spans[axis].low and values.max() == tight.spans[axis].high
  }

  for order in patch.pairs() {
    moved = box.moved_inside(order)
    expect orders.has(moved) and (moved == order or not orders.has(order))
  }
}

test "the nearest order is the one that trying each finds" (patch: Patch, target: u8) {
  orders = patch.orders()
  nearest = orders.min_by(order => (order[0] * order[1] - target).abs()) else return
  found = patch.box().nearest(target, 3)
  expect found[0] == nearest and found.all(order => orders.has(order))
}

test "a total may be as large as two of the largest Ints make it" {
  widest = span(0, Int.max_value())
  box = totaled(widest, widest)
  most = i128(Int.max_value()) * Int.max_value()
  expect box.spans[2] == span(0, most)
  expect box.part(2, Span.of(most)).lowest() == [Int.max_value(), Int.max_value()]
}

test "a prime that's beyond both ranges is no order's total" {
  box = totaled(span(1, 10_000), span(1, 99_990))
  expect box.part(2, Span.of(99_991)).is_empty()
  expect box.part(2, Span.of(99_992)).lowest() == [2, 49_996]
}

expect box_of([span(-3, 4)]).tightened() == box_of([span(-3, 4)])
