import ./helpers { amount, apply, box_of, literal, span, totaled }

const box = box_of([span(1, 500), span(1, 100_000)])

expect compare(amount(0), :at_least, literal("10"), box) == :bands(0, [span(1, 9), span(10, 500)])
expect compare(amount(0), :above, literal("500"), box) == :always(false)
expect compare(amount(0), :equal, literal("2.5"), box) == :always(false)
expect compare(literal("1"), :below, literal("2"), box) == :always(true)

expect compare(amount(0), :equal, literal("12"), box)
  == :bands(0, [span(1, 11), span(12, 12), span(13, 500)])

test "a threshold is found in the widest range" {
  expect compare(amount(0), :below, literal("7"), box_of([span(Int.min_value(), Int.max_value())]))
    == :bands(0, [span(Int.min_value(), 6), span(7, Int.max_value())])
}

test "a threshold is found beyond the largest Int" {
  limit = i128(Int.max_value()) * 10
  expect compare(amount(0), :below, literal("{limit}"), box_of([span(0, limit * 1000)]))
    == :bands(0, [span(0, limit - 1), span(limit, limit * 1000)])
}

test "a band ends where Python's floats end it" {
  // In Python, 3 * 0.1 > 0.3.
  expect compare(apply(amount(0), :multiply, literal("0.1")), :above, literal("0.3"), box)
    == :bands(0, [span(1, 2), span(3, 500)])
}

test "a test of two amounts has to be the same for every order" {
  total = apply(amount(0), :multiply, amount(1))
  expect is_never_negative(apply(total, :subtract, apply(total, :multiply, literal("0.99"))), box)
  expect compare(total, :above, literal("50000"), box) == :unsupported(:several_amounts)
  expect compare(total, :above, literal("50000"), box_of([span(1, 500), span(1000, 1000)]))
    == :bands(0, [span(1, 50), span(51, 500)])
}

test "only the orders in a band of totals count" {
  total = apply(amount(0), :multiply, amount(1))
  goods = apply(apply(total, :multiply, literal("90")), :floor_divide, literal("100"))
  wide = totaled(span(1, 10_000), span(1, Int.max_value()))
  high = wide.spans[2].high
  expect compare(goods, :at_least, literal("50000"), wide.part(2, span(55_556, high)))
    == :always(true)
  expect compare(goods, :at_least, literal("50000"), wide.part(2, span(55_555, high)))
    == :unsupported(:several_amounts)
}

test "a test that keeps changing is unsupported" {
  loose = apply(amount(0), :remainder, literal("12"))
  expect compare(loose, :equal, literal("0"), box) == :unsupported(:too_many_bands)
}

test "a test that hangs on floating-point error is unsupported" {
  doubled = apply(apply(amount(1), :multiply, literal("0.1")), :multiply, literal("2"))
  expect compare(doubled, :equal, apply(amount(1), :multiply, literal("0.2")), box)
    == :unsupported(:unclear)
}
