// Sets of orders, and the check that a table's rows hold each order exactly once.
//
// An order is one whole number for each input: an amount, or the position of a choice. An input's
// place in the order is its axis.

// It's wide enough for the product of two amounts.
pub data Span { low: i128, high: i128 } where low <= high

pub fn Span.of(value: i128) -> Span { Span { low: value, high: value } }
pub fn Span.has(self, value: i128) -> Bool { @low <= value <= @high }
pub fn Span.is_single(self) -> Bool { @low == @high }

// The orders whose value on every axis is in one of that axis's spans.
pub data Region { cells: List<List<Span>> }

pub fn Region.of(spans: [Span]) -> Region { Region { cells: spans.map(span => [span]) } }

pub fn Region.has(self, order: [Int]) -> Bool {
  claim result == matches(self, order)

  order.size == @cells.size and every axis in 0..order.size { @allows(axis, order[axis]) }
}

fn Region.allows(self, axis: Int, value: i128) -> Bool {
  0 <= axis < @cells.size and @cells[axis].any(span => span.has(value))
}

pub spec fn matches(region: Region, order: [Int]) -> Bool { matches_from(region, order, 0) }

spec fn matches_from(region: Region, order: [Int], first: Int) -> Bool {
  order.size == region.cells.size and every axis in 0..order.size {
    if axis >= first {
      any span in region.cells[axis] { span.low <= order[axis] <= span.high }
    }
  }
}

pub spec fn is_within(order: [Int], ranges: [Span]) -> Bool {
  order.size == ranges.size
    and every axis in 0..order.size { ranges[axis].low <= order[axis] <= ranges[axis].high }
}

pub fn is_declared(order: [Int], ranges: [Span]) -> Bool {
  claim result == is_within(order, ranges)

  order.size == ranges.size and every axis in 0..order.size { ranges[axis].has(order[axis]) }
}

pub spec fn matches_exactly_one(regions: [Region], ranges: [Span]) -> Bool {
  every order: List<Int> {
    if is_within(order, ranges) { regions.count(region => matches(region, order)) == 1 }
  }
}

// Checks that the regions leave no gap in the ranges, and don't overlap there. Its time depends on
// the number of spans, and not on their widths.
pub fn covers_once(regions: [Region], ranges: [Span]) -> Bool {
  claim if result { matches_exactly_one(regions, ranges) }

  covers_once_from(regions, ranges, 0)
}

fn covers_once_from(regions: [Region], ranges: [Span], axis: Size) -> Bool {
  claim if result {
    every order: List<Int> {
      if is_within(order, ranges) {
        regions.count(region => matches_from(region, order, axis)) == 1
      }
    }
  }

  if axis >= ranges.size {
    return regions.size == 1 and regions[0].cells.size == ranges.size
  }

  var start = ranges[axis].low
  loop {
    invariant every order: List<Int> {
      if is_within(order, ranges) and order[axis] < start {
        regions.count(region => matches_from(region, order, axis)) == 1
      }
    }

    end = end_of_stretch(regions, axis, start)
    remaining = regions.filter(region => region.allows(axis, start))
    if not covers_once_from(remaining, ranges, axis + 1) { return false }

    prove every order: List<Int> {
      if is_within(order, ranges) and start <= order[axis] <= end {
        regions.count(region => matches_from(region, order, axis)) == 1
      }
    } by {
      count_after_filter(regions, order, axis, start)
    }

    if end >= ranges[axis].high { return true }
    start = end + 1
  }
}

// Returns how far from `start` an axis goes before any span begins or ends.
fn end_of_stretch(regions: [Region], axis: Size, start: i128) -> i128 {
  claim result >= start
  claim every region in regions { is_steady(region, axis, start, result) }

  var end = i128.max_value()
  for region in regions {
    if axis >= region.cells.size { continue }
    for span in region.cells[axis] {
      if span.low > start { end = min(end, span.low - 1) }
      if span.high >= start { end = min(end, span.high) }
    }
  }

  end
}

spec fn is_steady(region: Region, axis: Int, start: i128, end: i128) -> Bool {
  if 0 <= axis < region.cells.size {
    every span in region.cells[axis] {
      span.high < start or span.low > end or (span.low <= start and end <= span.high)
    }
  }
}

proof fn count_after_filter(regions: [Region], order: [Int], axis: Size, start: i128) {
  require axis < order.size and start <= order[axis]
  require every region in regions { is_steady(region, axis, start, order[axis]) }
  claim regions.count(region => matches_from(region, order, axis))
    == regions
      .filter(region => region.allows(axis, start))
      .count(region => matches_from(region, order, axis + 1))
}
