// Boxes of orders, which are cut up until every order in one does the same thing.
import ./regions { Span, by_hand, is_inside }
import ./totals { Factors, Total, is_pair }

// The orders whose value on every axis is in that axis's span. If there's a total, it has the last
// axis. Then the box may have corners with no order, or no order at all.
pub data Orders { spans: List<Span>, total: Total? = none }
  where if total is some(pair) { pair.first < pair.second < spans.size - 1 }

pub fn Orders.only(order: [Int]) -> Orders { Orders { spans: order.map(value => Span.of(value)) } }

pub fn Orders.is_single(self, axis: Size) -> Bool { @spans[axis].is_single() }
pub fn Orders.width(self, axis: Size) -> i128 { @spans[axis].high - @spans[axis].low }
pub fn Orders.last_axis(self) -> Size { @spans.size - 1 }

// Returns true if the box has a total, and this is one of its two axes.
pub fn Orders.is_factor(self, axis: Size) -> Bool {
  @total is some(total) and (axis == total.first or axis == total.second)
}

pub fn Orders.part(self, axis: Size, span: Span) -> Orders {
  var part = copy self
  part.spans[axis] = span
  part
}

// Returns none if their spans don't meet on some axis.
pub fn Orders.overlap(self, other: Orders) -> Orders? {
  var both = copy self
  for axis, span in other.spans { both.spans[axis] = try span.overlap(@spans[axis]) }
  both
}

// To find an order with some total, each value of the narrower range may have to be tried.
const max_tried_values = 100_000

pub fn Orders.can_search(self, total: Total) -> Bool {
  min(@width(total.first), @width(total.second)) < max_tried_values
}

// Returns the same orders, with an axis for their total.
pub fn Orders.with_total(take self, total: Total) -> Orders {
  Orders { spans: @spans + [totals.products(@spans[total.first], @spans[total.second])], total }
}

// Returns the orders that it would have if their total could be anything.
pub fn Orders.without_total(self) -> Orders {
  Orders { spans: if @total is none { @spans[..] } else { @spans[..@last_axis()] } }
}

pub fn Orders.has(self, order: [Int]) -> Bool {
  every axis in 0..@spans.size { @spans[axis].has(totals.value_on(axis, order, @total)) }
}

// The total's two axes come with the one that has fewer values first.
fn Orders.factors(self, total: Total) -> (Size, Size, Factors) {
  (few, many) = if @width(total.first) <= @width(total.second) {
    (total.first, total.second)
  } else {
    (total.second, total.first)
  }

  (few, many, Factors { few: @spans[few], many: @spans[many], total: @spans[@last_axis()] })
}

pub fn Orders.is_empty(self) -> Bool {
  claim if result {
    every order: List<Int> { not is_inside(order, self) }
  }

  total = @total else return false
  (few, many, factors) = @factors(total)
  prove every order: List<Int> {
    if is_inside(order, self) { is_pair(order[few], order[many], factors) }
  }

  factors.lowest() is none
}

// Returns the stretches of an axis in which each value has an order. It tries every value.
pub fn Orders.occupied(self, axis: Size) -> List<Span> {
  values = List.filled_by(Int(@width(axis)) + 1, at => Span.of(@spans[axis].low + at))
  regions.joined(values.filter(value => not @part(axis, value).is_empty()))
}

// Returns the same orders, in a box where each end of an input's span is some order's value.
// Returns none if there are no orders.
pub fn Orders.tightened(self) -> Orders? {
  total = @total else return self
  (few, many, factors) = @factors(total)
  tight = try factors.tightened()
  @part(few, tight.few).part(many, tight.many).part(@last_axis(), tight.total)
}

// This is for a box that's known to have an order, as a path's does.
pub fn Orders.tight(self) -> Orders { @tightened() else panic("the box has an order") }

// Returns the order with the earliest choices and the lowest values.
pub fn Orders.lowest(self) -> List<Int> {
  var box = @tight()
  if @total is some(total) {
    box = box.part(total.first, Span.of(box.spans[total.first].low)).tight()
  }

  box.without_total().spans.map(span => Int(span.low))
}

// Returns an order that's at the top of every span, or as near to that as the total allows.
pub fn Orders.highest(self) -> List<Int> {
  @moved_inside(@without_total().spans.map(span => Int(span.high)))
}

// Returns up to `count` orders whose totals are near a target, and at most two for each value of
// the narrower range. The first is the nearest of all, and the lowest of any that tie.
pub fn Orders.nearest(self, target: i128, count: Size) -> List<List<Int>> {
  total = @total else panic("the box has a total")
  (few, many, factors) = @tight().factors(total)
  var order = @lowest(), best = List<(i128, List<Int>)>()
  for value in Int(factors.few.low)..=Int(factors.few.high) {
    partners = factors.partners(value) else continue
    below = if value == 0 { partners.low } else { target / value }
    for partner in [below, below + 1].map(each => each.clamp(partners.low, partners.high)) {
      distance = (value * partner - target).abs()
      if best.size == count and distance > best[count - 1].0 { continue }

      order[few] = value
      order[many] = Int(partner)
      best.push_unique((distance, order))
      best.sort()
      best.truncate(count)
    }
  }

  best.map(((_, each)) => each)
}

// Moves an order that's within the inputs' spans until its total is within the box too.
pub fn Orders.moved_inside(self, take order: List<Int>) -> List<Int> {
  total = @total else return order
  (few, many, factors) = @tight().factors(total)
  start = min(order[few], factors.few.high)
  rest = Factors { ..factors, few: Span { low: start, high: factors.few.high } }
  value = rest.lowest() else panic("a tight span ends at some order's value")
  partners = factors.partners(value) else panic("that value has a partner")
  order[few] = Int(value)
  order[many] = Int(i128(order[many]).clamp(partners.low, partners.high))
  order
}
