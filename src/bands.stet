// Finds where in a box of orders a comparison is true, without trying each order.
import ./boxes { Orders }
import ./estimates
import ./formulas { Formula }
import ./numbers { Number }
import ./products
import ./regions { Span }
import ./searches { Plan, Search }

// The columns say whether it holds when the left side is lower, the same or higher.
pub table Test | when_lower: Bool | when_same: Bool | when_higher: Bool {
  equal        | false            | true            | false
  below        | true             | false           | false
  at_most      | true             | true            | false
  above        | false            | false           | true
  at_least     | false            | true            | true
}

pub type Verdict =
  | always(Bool)
  | bands(Size, List<Span>)  // It's the same all through each of these parts of that axis.
  | unsupported(Obstacle)

pub type Obstacle = several_amounts | too_many_bands | unclear

// A test for equality makes three. More come from the likes of `quantity % 12 == 0`.
const max_bands = 3

// Following each side of a min or max takes three times as long, so it's only done for the first
// few boxes, which is where it usually settles a comparison.
const max_followed_boxes = 200

pub data Band { span: Span, holds: Bool }

// Bands are of the axis's whole span, even where a total leaves one with no order.
pub fn compare(left: Formula, test: Test, right: Formula, box: Orders) -> Verdict {
  axes = (left.axes() + right.axes()).filter(axis => not box.is_single(axis)).sorted()
  first_axis = axes.first() else {
    holds = decide(left, test, right, box) else return :unsupported(:unclear)
    return :always(holds)
  }

  has_several = axes.last() != first_axis
  is_on_total =
    has_several and box.total is not none and products.total_behind(left, right, box) is not none
  plan = Plan { axes, cut: if is_on_total { :total } else { :widest }, tightens: has_several }
  var search = Search([box], plan), bands = List<Band>()
  while search.next() is some(part) {
    follows_sides = search.count <= max_followed_boxes
    holds = decide(left, test, right, part, follows_sides) else {
      if search.halve(part) { continue }
      return :unsupported(:unclear)
    }

    if edit bands.last() is some(last) and last.holds == holds {
      if not has_several {
        last.span = Span { low: last.span.low, high: part.spans[first_axis].high }
      }

      continue
    }

    bands.push(Band { span: part.spans[first_axis], holds })
    if has_several and bands.size > 1 { return :unsupported(:several_amounts) }
    if bands.size > max_bands { return :unsupported(:too_many_bands) }
  }

  if search.gave_up() { return :unsupported(:unclear) }
  if bands is [only] {
    :always(only.holds)
  } else {
    :bands(first_axis, bands.map(band => band.span))
  }
}

// Keeps the bands that a total leaves with no order, so that a row's cell has the function's own
// limits. But what happens in those mustn't stand in the way.
pub fn compare_loosely(left: Formula, test: Test, right: Formula, box: Orders) -> Verdict {
  verdict = compare(left, test, right, box)
  if verdict is not :unsupported(_) or box.total is none { return verdict }
  compare(left, test, right, box.tight())
}

pub fn is_never_negative(formula: Formula, box: Orders) -> Bool {
  compare(formula, :at_least, Formula.of(Number.of(0)), box.tight()) == :always(true)
}

// Returns none if the bounds leave it open.
pub fn decide(
  left: Formula,
  test: Test,
  right: Formula,
  box: Orders,
  follows_sides: Bool = true,
) -> Bool? {
  gap = try estimates.difference(left, right, box, follows_sides)
  answers = [test.when_lower, test.when_same, test.when_higher]
  possible = answers[gap.low.sign() + 1..gap.high.sign() + 2]
  if possible.all(answer => answer == possible[0]) { possible[0] } else { none }
}
