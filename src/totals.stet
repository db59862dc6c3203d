// An order's total, and the arithmetic of which totals two ranges can make.
import ./regions { Span }

// The product of the amounts on two axes, neither of which is ever below zero.
pub data Total { first: Size, second: Size }

pub fn Total.in_order(self, order: [Int]) -> i128 { i128(order[@first]) * order[@second] }

// A band that starts or ends as this does has no limit there.
pub const any_total = Span { low: 0, high: i128.max_value() }

// The axis after an order's inputs is its total's.
pub fn value_on(axis: Size, order: [Int], total: Total?) -> i128 {
  if order.get(axis) is some(value) { return value }
  (total else panic("only a total has an axis after the inputs")).in_order(order)
}

// Returns the lowest and the highest total of two spans.
pub fn products(first: Span, second: Span) -> Span {
  require first.low >= 0 and second.low >= 0

  Span { low: first.low * second.low, high: first.high * second.high }
}

// The pairs of values from two spans whose product is in a third. Each value of `few` may have to
// be tried, but `many` can be as wide as an Int.
pub data Factors { few: Span, many: Span, total: Span } where few.low >= 0 and many.low >= 0

pub spec fn is_pair(value: Int, partner: Int, factors: Factors) -> Bool {
  factors.few.low <= value <= factors.few.high
    and factors.many.low <= partner <= factors.many.high
    and factors.total.low <= value * partner <= factors.total.high
}

// Returns the values of `many` that make a pair with this one.
pub fn Factors.partners(self, value: i128) -> Span? {
  claim if result is none {
    every partner: Int { not is_pair(value, partner, self) }
  }

  if value == 0 {
    return if @total.has(0) { @many } else { none }
  }

  low = max(@many.low, (@total.low - 1).floor_div(value) + 1)
  high = min(@many.high, @total.high.floor_div(value))
  if low <= high { Span { low, high } } else { none }
}

// Returns the lowest value of `few` that's in a pair.
pub fn Factors.lowest(self) -> i128? {
  claim if result is none {
    every value: Int {
      every partner: Int { not is_pair(value, partner, self) }
    }
  }

  var value = @few.low
  if @many.high > 0 { value = max(value, @total.low.floor_div(@many.high)) }
  while value <= @few.high and value * @many.low <= @total.high {
    if @partners(value) is not none { return value }
    value += 1
  }

  none
}

// Returns the same pairs, without the values at the ends of `few` and `many` that are in none.
pub fn Factors.tightened(self) -> Factors? {
  low = try @lowest()
  var high = @few.high
  if @many.low > 0 { high = min(high, @total.high / @many.low) }
  while @partners(high) is none { high -= 1 }

  // The larger a value is, the smaller its partners are.
  few = Span { low, high }
  many = Span { low: (try @partners(high)).low, high: (try @partners(low)).high }
  reach = products(few, many)
  total = Span { low: max(reach.low, @total.low), high: min(reach.high, @total.high) }
  Factors { few, many, total }
}
