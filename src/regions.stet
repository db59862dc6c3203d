// Sets of orders, and the check that a table's rows hold each order exactly once.
//
// An order is one whole number for each input: an amount, or the position of a choice. An input's
// place in the order is its axis.
import ./boxes { Orders }
import ./totals { Total }

// It's wide enough for the product of two amounts.
pub data Span { low: i128, high: i128 } where low <= high

pub fn Span.of(value: i128) -> Span { Span { low: value, high: value } }
pub fn Span.has(self, value: i128) -> Bool { @low <= value <= @high }
pub fn Span.is_single(self) -> Bool { @low == @high }

pub fn Span.overlap(self, other: Span) -> Span? {
  (low, high) = (max(@low, other.low), min(@high, other.high))
  if low <= high { Span { low, high } } else { none }
}

// Sorts spans that don't overlap, and joins those that touch.
pub fn joined(spans: [Span]) -> List<Span> {
  var result = List<Span>()
  for span in spans.sorted_by(each => each.low) {
    if edit result.last() is some(last) and last.high + 1 == span.low {
      last = Span { low: last.low, high: span.high }
    } else {
      result.push(span)
    }
  }

  result
}

// The orders whose value on every axis is in one of that axis's spans. If there's a total, it has
// the last axis.
pub data Region { cells: List<List<Span>>, total: Total? = none }

pub fn Region.of(box: Orders) -> Region {
  Region { cells: box.spans.map(span => [span]), total: box.total }
}

pub fn Region.has(self, order: [Int]) -> Bool {
  claim result == matches(self, order)

  @cells.size == order.size + (if @total is none { 0 } else { 1 })
    and every axis in 0..@cells.size { @allows(axis, totals.value_on(axis, order, @total)) }
}

fn Region.allows(self, axis: Int, value: i128) -> Bool {
  0 <= axis < @cells.size and @cells[axis].any(span => span.has(value))
}

// Returns true if the other cells allow an order whose total is between these.
pub fn Region.reaches(self, low: i128, high: i128) -> Bool {
  total = @total else panic("the region has a total")
  low <= high and @cells[total.first].any(first => @cells[total.second].any(second => {
    box = Orders {
      spans: [first, second, Span { low, high }],
      total: Total { first: 0, second: 1 },
    }

    not box.is_empty()
  }))
}

pub spec fn matches(region: Region, order: [Int]) -> Bool {
  matches_from(region, order, region.total, 0)
}

spec fn matches_from(region: Region, order: [Int], total: Total?, first: Int) -> Bool {
  region.cells.size == axis_count(order, total) and every axis in 0..region.cells.size {
    if axis >= first {
      any span in region.cells[axis] { span.low <= by_hand(axis, order, total) <= span.high }
    }
  }
}

spec fn axis_count(order: [Int], total: Total?) -> Int {
  if total is none { order.size } else { order.size + 1 }
}

// What staff look for in an axis's column: one of the order's values, or the product of two.
pub spec fn by_hand(axis: Int, order: [Int], total: Total?) -> Int {
  if order.get(axis) is some(value) { return value }
  Total { first, second } = total else return 0
  (order.get(first) else 0) * (order.get(second) else 0)
}

pub spec fn is_inside(order: [Int], box: Orders) -> Bool {
  box.spans.size == axis_count(order, box.total) and every axis in 0..box.spans.size {
    box.spans[axis].low <= by_hand(axis, order, box.total) <= box.spans[axis].high
  }
}

pub spec fn is_within(order: [Int], ranges: [Span]) -> Bool {
  order.size == ranges.size
    and every axis in 0..order.size { ranges[axis].low <= order[axis] <= ranges[axis].high }
}

pub fn is_declared(order: [Int], ranges: [Span]) -> Bool {
  claim result == is_within(order, ranges)

  order.size == ranges.size and every axis in 0..order.size { ranges[axis].has(order[axis]) }
}

pub spec fn matches_exactly_one(regions: [Region], ranges: [Span]) -> Bool {
  every order: List<Int> {
    if is_within(order, ranges) { regions.count(region => matches(region, order)) == 1 }
  }
}

// Checks that the regions leave no gap in the ranges, and don't overlap there. They may do either
// at totals that no order has. Its time depends on the number of spans, and not on their widths,
// except for the narrower of a total's two.
pub fn covers_once(regions: [Region], ranges: [Span]) -> Bool {
  claim if result { matches_exactly_one(regions, ranges) }

  var box = Orders { spans: ranges }
  if regions.first()?.total is some(total) { box = box.with_total(total) }
  regions.all(region => region.total == box.total) and covers_once_from(regions, box, 0)
}

fn covers_once_from(regions: [Region], box: Orders, axis: Size) -> Bool {
  claim if result {
    every order: List<Int> {
      if is_inside(order, box) {
        regions.count(region => matches_from(region, order, box.total, axis)) == 1
      }
    }
  }

  if axis >= box.spans.size {
    return (regions.size == 1 and regions[0].cells.size == box.spans.size) or box.is_empty()
  }

  var start = box.spans[axis].low
  loop {
    invariant every order: List<Int> {
      if is_inside(order, box) and by_hand(axis, order, box.total) < start {
        regions.count(region => matches_from(region, order, box.total, axis)) == 1
      }
    }

    end = min(end_of_stretch(regions, axis, start), box.spans[axis].high)
    remaining = regions.filter(region => region.allows(axis, start))
    stretch = box.part(axis, Span { low: start, high: end })
    if not covers_once_from(remaining, stretch, axis + 1) { return false }

    if end >= box.spans[axis].high { return true }
    start = end + 1
  }
}

// Returns how far from `start` an axis goes before any span begins or ends.
fn end_of_stretch(regions: [Region], axis: Size, start: i128) -> i128 {
  claim result >= start
  claim every region in regions { is_steady(region, axis, start, result) }

  var end = i128.max_value()
  for region in regions {
    if axis >= region.cells.size { continue }
    for span in region.cells[axis] {
      if span.low > start { end = min(end, span.low - 1) }
      if span.high >= start { end = min(end, span.high) }
    }
  }

  end
}

spec fn is_steady(region: Region, axis: Int, start: Int, end: Int) -> Bool {
  if 0 <= axis < region.cells.size {
    every span in region.cells[axis] {
      span.high < start or span.low > end or (span.low <= start and end <= span.high)
    }
  }
}
