import ./helpers { Patch, amount, apply, box_of, exact, literal, rounded, span, totaled }
import ./moves { Menu, Move, number }

type Small = Int where -6 <= it <= 6

// A float that meets a Decimal is refused before any estimate, so a formula has just one of them.
fn menu(as_decimal: Bool) -> Menu {
  texts: List<Text> = ["3", "-2", "0.1", "0.93"]
  operands = if as_decimal {
    [0, 1].map(decimal_amount) + texts.map(text => number(:decimal, text))
  } else {
    [0, 1].map(amount) + texts.map(text => literal(text))
  }

  Menu {
    start: operands[0],
    operands,
    shapes: [:left, :right, :twice, :round],
    places: [0, 1, -1, 2, -2],
    max_moves: 5,
  }
}

fn decimal_amount(axis: Size) -> Formula {
  amount(axis).converted(:decimal) else panic("it's an int")
}

test "every order's value is within the bounds" (moves: [Move], x: Small, y: Small) {
  formula = menu(as_decimal: each(false, true)).built_by(moves) else return
  bounds = difference(formula, literal("0"), box_of([span(x, x + 3), span(y, y + 2)])) else return
  for first in x..=x + 3 {
    for second in y..=y + 2 {
      value = formula.value_for([first, second]) else panic("an error wasn't foreseen")
      expect not value.is_below(bounds.low) and not bounds.high.is_below(value)
    }
  }
}

test "every order's value is within the bounds for its band of totals" (
  moves: [Move],
  patch: Patch,
  as_decimal: Bool,
) {
  share = menu(as_decimal).built_by(moves) else return
  total = apply(menu(as_decimal).start, :multiply, amount(1))
  formula = total.combined(each(Operator.multiply, Operator.remainder), share) else return
  box = each(some(patch.box()), patch.box().tightened()) else return
  bounds = difference(formula, literal("0"), box) else return
  for order in patch.orders() {
    value = formula.value_for(order) else panic("an error wasn't foreseen")
    expect not value.is_below(bounds.low) and not bounds.high.is_below(value)
  }
}

test "a band of totals bounds the product of two wide ranges" {
  box = totaled(span(1, 500), span(1, 100_000)).part(2, span(50_000, 60_000))
  expect difference(apply(amount(0), :multiply, amount(1)), literal("50000"), box)
    == Bounds { low: exact("0"), high: exact("10000") }
}

test "close shares of one total are told apart at once" {
  total = apply(amount(0), :multiply, amount(1))
  price = rounded(apply(total, :multiply, literal("0.81")), :half_even)
  least = apply(total, :multiply, literal("0.8"))
  expect difference(price, least, box_of([span(1, 1000), span(200, 1_000_000)]))?.low.sign() == 1
}

expect difference(apply(literal("1"), :divide, amount(0)), literal("0"), box_of([span(-1, 1)]))
  is none

test "the bounds allow for the digits that str() drops" {
  share = apply(apply(amount(0), :divide, literal("3")), :least, amount(1))
  formula = apply(amount(1), :subtract, share.decimal_of_str())
  bounds = difference(formula, literal("0"), box_of([span(1, 2), span(5, 5)]))
    else panic("it has no error")
  value = formula.value_for([each(1, 2), 5]) else panic("it has no error")
  expect not value.is_below(bounds.low) and not bounds.high.is_below(value)
}

test "a min or max is within its bounds, whichever way it's followed" (
  first: [Move],
  second: [Move],
  x: Small,
  y: Small,
  as_decimal: Bool,
) {
  left = menu(as_decimal).built_by(first) else return
  right = menu(as_decimal).built_by(second) else return
  pick = left.combined(each(Operator.least, Operator.most), right) else return
  other = each(left, right)
  var picks = Picks { follow: each(Follow.all) }
  bounds =
    gap_between(pick, other, box_of([span(x, x + 3), span(y, y + 2)]), edit picks) else return
  for at in 0..12 {
    order: List<Int> = [x + at / 3, y + at % 3]
    (some(a), some(b)) =
      (pick.value_for(order), other.value_for(order)) else panic("an error wasn't foreseen")
    expect not a.minus(b).is_below(bounds.low) and not bounds.high.is_below(a.minus(b))
  }
}

test "the bounds allow for a Decimal's 28th digit" {
  quantity = decimal_amount(0)
  back = apply(apply(quantity, :divide, literal("3")), :multiply, literal("3"))
  bounds = difference(back, quantity, box_of([span(1, 2)])) else panic("it has no error")
  gap = (back.value_for([1]) else panic("it has no error")).minus(exact("1"))
  expect gap.sign() == -1 and not gap.is_below(bounds.low)
}
