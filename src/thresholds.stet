// Finds the limits that a comparison puts on the total, and the orders that Python sends to the
// wrong side of one.
//
// Two orders with one total can differ in floating point, so a limit can't follow Python as a
// range's does. It's put where exact arithmetic puts it, and Python has to agree for every order.
import ./bands { Band, Obstacle, Test }
import ./boxes { Orders }
import ./formulas { Formula }
import ./numbers { Kind }
import ./regions { Span }
import ./searches { Plan, Search }

// It has to depend only on the total of any box that it's used with.
pub data Comparison { left: Formula, test: Test, right: Formula }

pub fn Comparison.kinds(self) -> List<Kind> { @left.step_kinds() + @right.step_kinds() }

// Cuts the box's totals into bands, in each of which it has one answer by hand.
pub fn Comparison.bands(self, box: Orders) -> List<Band> {
  total = box.total else panic("the comparison is on the box's total")
  left = @left.by_hand(total, box.last_axis())
  right = @right.by_hand(total, box.last_axis())
  spans = match bands.compare_loosely(left, @test, right, box) {
    :always(holds) => return [Band { span: box.spans[box.last_axis()], holds }]
    :bands(_, spans) => spans
    :unsupported(obstacle) => fail obstacle
  }

  spans.map(span => Band {
    span,
    holds: bands.decide(left, @test, right, box.part(box.last_axis(), Span.of(span.low)))
      else panic("a band has one answer"),
  })
}

// The box has to have one value of each of the total's ranges.
pub fn Comparison.as_python(self, box: Orders) -> Band {
  holds = bands.decide(@left, @test, @right, box) else panic("its crashes were ruled out")
  Band { span: box.spans[box.last_axis()], holds }
}

// Each box has one value of each of the total's ranges. There may be more if the search gave up.
pub data Strays { boxes: List<Orders>, gave_up: Bool = false }

// Finds the orders for which Python's answer isn't the one by hand, with the lowest first.
pub fn Comparison.strays(self, by_hand: [Band], box: Orders) -> Strays {
  if @kinds().all(kind => kind == :whole) { return Strays { boxes: [] } }

  plan = Plan { axes: @left.axes() + @right.axes(), cut: :total }
  var search = Search(by_hand.map(band => box.part(box.last_axis(), band.span)), plan)
  var boxes = List<Orders>()
  while search.next() is some(part) {
    band = by_hand.first_where(each => each.span.has(part.spans[box.last_axis()].low))
      else panic("each part was cut from a band")
    if bands.decide(@left, @test, @right, part) == band.holds { continue }
    if not search.halve(part) { boxes.push(part) }
  }

  Strays { boxes: boxes.sorted_by(each => each.lowest()), gave_up: search.gave_up() }
}
