import ./helpers { Patch, amount, apply, formula_of, literal, span, totaled }
import ./numbers { Number }

const box = totaled(span(1, 500), span(1, 10_000))

fn comparing(left: Str, test: Test, right: Str) -> Comparison {
  Comparison { left: formula_of(left), test, right: formula_of(right) }
}

// Returns the lowest total at which it's true.
fn limit(left: Str, test: Test, right: Str) -> i128? {
  comparing(left, test, right).bands(box).first_where(band => band.holds)?.span.low
}

test "a limit is on the plain total, where exact arithmetic puts it" {
  expect limit("quantity * each", :above, "50000") == 50_001
  expect limit("quantity * each * 90 // 100", :at_least, "50000") == 55_556
  expect limit("quantity * (each / 100) * (1 - 0.07)", :at_least, "93") == 10_000
  expect limit("round(Decimal(each) * quantity / 3 * 3 * Decimal('0.5'))", :above, "50") == 102
  expect limit("quantity * each - quantity * each % 100000", :above, "250000") == 300_000
  expect limit("7900 / (quantity * each)", :at_most, "0.1") == 79_000
}

test "a test for one total makes three bands, and more are refused" {
  expect comparing("quantity * each", :equal, "600").bands(box).map(band => band.span)
    == [span(1, 599), span(600, 600), span(601, 5_000_000)]
  expect comparing("quantity * each % 100", :equal, "0").bands(box) fails :too_many_bands
}

test "totals that the box's orders can't reach don't count toward the three bands" {
  few = box.part(0, span(1, 2)).part(1, span(1, 40))
  expect comparing("quantity * each % 100", :equal, "0").bands(few).map(band => band.holds)
    == [false]
}

fn strays_of(comparison: Comparison, orders: Orders) -> List<List<Int>> {
  strays = comparison.strays(comparison.bands(orders), orders)
  if strays.gave_up { panic("the search gave up") }
  strays.boxes.map(each => each.lowest())
}

test "45 × 2.20 counts as over 99" {
  over = comparing("quantity * (each / 100)", :above, "99")
  expect strays_of(over, totaled(span(1, 60), span(1, Int.max_value()))) == [[45, 220]]
  expect strays_of(over, totaled(span(1, 44), span(1, Int.max_value()))).is_empty()
}

test "the search finds just the strays that trying each order does" (
  patch: Patch,
  test: Test,
  at: u8,
  as_decimal: Bool,
) {
  if patch.orders().is_empty() { return }

  // By hand, this compares the total with a whole number.
  one = Formula.of(Number { ..Number.of(1), kind: if as_decimal { :decimal } else { :float } })
  third =
    apply(apply(amount(1), :divide, apply(one, :multiply, literal("3"))), :multiply, amount(0))
  total = apply(apply(apply(third, :divide, literal("7")), :multiply, literal("21")), :add, one)
  limit = Int(patch.band().low) + at % 4
  comparison = Comparison { left: total, test, right: literal("{limit + 1}") }

  answers = [test.when_lower, test.when_same, test.when_higher]
  expect strays_of(comparison, patch.box()) == patch.orders().filter(order => {
    gap = (total.value_for(order) else panic("it has no error")).minus(Number.of(limit + 1).value)
    answers[gap.sign() + 1] != answers[(order[0] * order[1] - limit).sign() + 1]
  })
}
