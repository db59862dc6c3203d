import ./helpers { Patch, box_of, span }

type Small = Int where 0 <= it <= 2

fn between(one_end: Int, other: Int) -> Span { span(min(one_end, other), max(one_end, other)) }

fn region_of(spans: [Span]) -> Region { Region.of(box_of(spans)) }

test "a gap, an overlap and a missing axis are all caught" {
  ranges = [span(0, 1), span(1, 100)]
  few = region_of([span(0, 1), span(1, 9)])
  expect covers_once([few, region_of([span(0, 1), span(10, 100)])], ranges)
  expect not covers_once([few, region_of([span(0, 1), span(11, 100)])], ranges)
  expect not covers_once([few, region_of([span(0, 1), span(9, 100)])], ranges)
  expect not covers_once([few, region_of([span(0, 0), span(10, 100)])], ranges)
  expect not covers_once([region_of([span(0, 1)])], ranges)
  expect not covers_once([], ranges)
}

test "a cell may have several spans, and a range may be as wide as an Int" {
  ends = Region { cells: [[span(Int.min_value(), 4), span(6, Int.max_value())]] }
  expect covers_once([ends, region_of([Span.of(5)])], [span(Int.min_value(), Int.max_value())])
}

test "the check agrees with trying every order" (corners: [(Small, Small, Small, Small)]) {
  regions = corners.first_items(4).map(((a, b, c, d)) => region_of([between(a, b), between(c, d)]))
  expected = every x in 0..3 {
    every y in 0..3 { regions.count(region => region.has([x, y])) == 1 }
  }

  expect covers_once(regions, [span(0, 2), span(0, 2)]) == expected
}

test "rows may overlap or leave a gap only at totals that no order has" (patch: Patch) {
  box = patch.box()
  band = patch.band()
  all = Region.of(box.part(2, span(0, 1000)))
  around = Region.of(box.part(2, span(-1, Int(band.low) - 1)))
  beyond = Region.of(box.part(2, span(Int(band.high) + 1, 1000)))
  ranges = box.without_total().spans
  expect covers_once([around, Region.of(box), beyond], ranges)
  expect covers_once([around, beyond], ranges) == patch.orders().is_empty()
  expect covers_once([all, Region.of(box)], ranges) == patch.orders().is_empty()
  expect patch.pairs().filter(order => Region.of(box).has(order)) == patch.orders()
}

test "rows can't go by different totals" {
  ranges = [span(1, 2), span(1, 1), span(2, 2)]
  cells: List<List<Span>> = ranges.map(range => [range])
  low = Region { cells: cells + [[span(1, 1)]], total: Total { first: 0, second: 1 } }
  high = Region { cells: cells + [[span(2, 4)]], total: Total { first: 0, second: 2 } }
  expect not covers_once([low, high], ranges)
  expect covers_once([low, Region { ..high, total: low.total }], ranges)
}
