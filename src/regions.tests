type Small = Int where 0 <= it <= 2

fn span(low: Int, high: Int) -> Span { Span { low: min(low, high), high: max(low, high) } }

test "a gap, an overlap and a missing axis are all caught" {
  ranges = [span(0, 1), span(1, 100)]
  few = Region.of([span(0, 1), span(1, 9)])
  expect covers_once([few, Region.of([span(0, 1), span(10, 100)])], ranges)
  expect not covers_once([few, Region.of([span(0, 1), span(11, 100)])], ranges)
  expect not covers_once([few, Region.of([span(0, 1), span(9, 100)])], ranges)
  expect not covers_once([few, Region.of([span(0, 0), span(10, 100)])], ranges)
  expect not covers_once([Region.of([span(0, 1)])], ranges)
  expect not covers_once([], ranges)
}

test "a cell may have several spans, and a range may be as wide as an Int" {
  ends = Region { cells: [[span(Int.min_value(), 4), span(6, Int.max_value())]] }
  expect covers_once([ends, Region.of([Span.of(5)])], [span(Int.min_value(), Int.max_value())])
}

test "the check agrees with trying every order" (corners: [(Small, Small, Small, Small)]) {
  regions = corners.first_items(4).map(((a, b, c, d)) => Region.of([span(a, b), span(c, d)]))
  expected = every x in 0..3 {
    every y in 0..3 { regions.count(region => region.has([x, y])) == 1 }
  }

  expect covers_once(regions, [span(0, 2), span(0, 2)]) == expected
}
