import ./helpers { amount, apply, box_of, literal, rounded, span, totaled }

// A stretch of quantities has been joined.
const stretch = box_of([span(10, 49), span(1, 999)])

test "nothing is given up where no stretch was joined, or the keys already go one by one" {
  lookups = each(Lookups.by_stretch([]), Lookups.by_key)
  event = each(Event.stop, Event.open_pick(amount(0), amount(1)), Event.price(amount(0)))
  expect lookups.report(event, stretch) succeeds
}

expect Lookups.by_stretch([0]).report(:stop, stretch) fails Again { lookups: :by_key }

test "an open min or max gives up a stretch just if it depends on several of its keys" {
  total = apply(amount(0), :multiply, amount(1))
  expect gives_up(:open_pick(literal("500"), total), [0], stretch)
  expect not gives_up(:open_pick(literal("500"), amount(1)), [0], stretch)
  expect not gives_up(:open_pick(literal("500"), total), [0], stretch.part(0, span(10, 10)))
}

test "a stretch on one of a total's axes needs a key for each value" {
  expect not gives_up(:join(0, span(10, 49)), [], totaled(span(10, 49), span(1, 999)))
  expect gives_up(:join(0, span(5, 24)), [], totaled(span(10, 49), span(1, 999)))
  expect not gives_up(:join(0, span(5, 24)), [], stretch)
}

test "a stretch is given up if its price has other words at one end" {
  price = rounded(apply(apply(amount(0), :subtract, literal("20")), :divide, literal("3")), :down)
  expect gives_up(:price(price), [0], stretch)
  expect not gives_up(:price(price), [0], stretch.part(0, span(21, 49)))
}
