// Looks through a box of orders without trying each one, by halving what its bounds leave open.
//
// The caller takes each part from `next`, and either settles it or has it halved. Searches differ
// only in their Plan.
import ./boxes { Orders }
import ./regions { Span }

// A threshold takes about 130 boxes in the widest range. This ends a search that's making no
// progress, as when two amounts differ only by floating-point error.
const max_boxes = 5000

// Which axis to cut in two.
pub type Cut =
  | widest     // This settles a size soonest.
  | narrowest  // It may be a divisor, such as a pack size of 4 or 5.
  | total      // The total is cut until it's single, and then the narrowest.
  | loosest    // It's widest for the size of its values, which leaves a product most in doubt.

// Which part of a box comes next, once it's halved.
pub type First =
  | lower_half  // So parts come in order along an axis.
  | upper_half
  | highest_order  // That order comes by itself, and then the lower half.

pub data Plan {
  axes: List<Size>,  // Only these are cut, apart from a total's.
  cut: Cut,
  first: First = :lower_half,
  tightens: Bool = true,  // Each part is narrowed to its orders, and skipped if it has none.
}

// `count` is how many parts it has taken, including any that it skipped.
pub type Search { plan: Plan, pending: List<Orders>, pub readonly count: Int = 0 }

// The boxes come in the order given, and share one limit.
pub fn Search.new(take boxes: List<Orders>, take plan: Plan) -> Search {
  boxes.reverse()
  Search { plan, pending: boxes }
}

// Returns none once every part is settled, or it gives up.
pub fn Search.next(edit self) -> Orders? {
  while @count < max_boxes and @pending.pop() is some(part) {
    @count += 1
    if not @plan.tightens { return part }
    if part.tightened() is some(tight) { return tight }
  }

  none
}

// This is for after `next` has returned none.
pub fn Search.gave_up(self) -> Bool { not @pending.is_empty() }

// Puts a part's halves next. Returns false if it has one value on every axis that may be cut.
pub fn Search.halve(edit self, part: Orders) -> Bool {
  axis = axis_to_cut(@plan.cut, @plan.axes, part) else return false
  span = part.spans[axis]
  middle = span.low + ((span.high - span.low) >> 1)
  lower = part.part(axis, Span { low: span.low, high: middle })
  upper = part.part(axis, Span { low: middle + 1, high: span.high })

  (sooner, later) = if @plan.first == :upper_half { (upper, lower) } else { (lower, upper) }
  @pending.push(later)
  @pending.push(sooner)
  if @plan.first == :highest_order { @pending.push(Orders.only(part.highest())) }
  true
}

fn axis_to_cut(cut: Cut, axes: [Size], box: Orders) -> Size? {
  if cut == :total and not box.is_single(box.last_axis()) { return box.last_axis() }

  open = axes.filter(axis => not box.is_single(axis))
  match cut {
    :widest => open.max_by(axis => box.width(axis))
    :narrowest | :total => open.min_by(axis => box.width(axis))
    :loosest => open.max_by(axis => F64(box.width(axis)) / F64(box.spans[axis].low.abs() + 1))
  }
}
