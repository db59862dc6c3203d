import ./helpers { Patch, box_of, span, totaled }

// Halves every part that it can, and lists the orders in the others as they come.
fn orders_met(box: Orders, plan: Plan) -> List<List<Int>> {
  var search = Search([box], plan), orders = List<List<Int>>()
  while search.next() is some(part) {
    if not search.halve(part) { orders.push(part.lowest()) }
  }

  if search.gave_up() { panic("there are only a few orders") }
  orders
}

test "a search meets each order once, however it cuts" (patch: Patch) {
  plan = Plan { axes: [0, 1], cut: each(Cut.all), first: each(First.lower_half, First.upper_half) }
  expect orders_met(patch.box(), plan).sorted() == patch.orders()
}

test "the plan says which part comes first" {
  box = box_of([span(1, 3)])
  plan = Plan { axes: [0], cut: :widest }
  expect orders_met(box, plan) == [[1], [2], [3]]
  expect orders_met(box, Plan { ..plan, first: :upper_half }) == [[3], [2], [1]]
  expect orders_met(box, Plan { ..plan, first: :highest_order }) == [[3], [2], [1], [2], [3]]
}

test "each way of cutting has its own axis, and never one that's single" {
  box = box_of([span(7, 7), span(1000, 1100), span(4, 5), span(1, 50)])
  cuts = [Cut.widest, Cut.narrowest, Cut.loosest]
  expect cuts.filter_map(cut => axis_to_cut(cut, [0, 1, 2, 3], box)) == [1, 2, 3]
  expect axis_to_cut(each(cuts), [0], box) is none

  spend = totaled(span(1, 500), span(1, 9))
  expect axis_to_cut(:total, [0, 1], spend) == 2
  expect axis_to_cut(:total, [0, 1], spend.part(2, span(18, 18))) == 1
}

test "a search gives up after 5,000 parts, unless those were all that it had" {
  count = each(5000, 5001)
  var search = Search(List.filled(count, box_of([span(1, 1)])), Plan { axes: [0], cut: :widest })
  while search.next() is not none {}
  expect search.count == 5000 and search.gave_up() == (count > 5000)
}
