import ./helpers { box_of, formula_of, literal, span, whole_box }

fn is_on_total(expression: Str, box: Orders = whole_box) -> Bool {
  total_behind(formula_of(expression), literal("500"), box) == Total { first: 0, second: 1 }
}

test "a total may be discounted, taxed, added to or rounded" {
  expect is_on_total(
    each(
      "each * quantity",
      "quantity * (each * 0.9) * 1.0825 + 79",
      "quantity * each * 90 // 100",
      "quantity * each - quantity * each % 100",
      "round(Decimal(each) / 100 * quantity * Decimal('0.95'), 2)",
      "quantity * each - min(quantity * each / 10, 250)",
      "50000 / (quantity * each)",
      "quantity * (each + 5) - 5 * quantity",
      "quantity * round(each / 100, 2)",
      "quantity * (each * 100 // 100)",
    )
  )
}

test "a sum, a fee for each item or a rounded unit price is no total" {
  expect not is_on_total(
    each(
      "quantity + each",
      "quantity * 7",
      "quantity * (each + 5)",
      "quantity * quantity * each",
      "quantity * (each * 90 // 100)",
      "quantity * round(each / 100, 1)",
      "min(quantity * each, quantity * 500)",
      "quantity * each / quantity",
      "(quantity * each // 7 - quantity * each // 9) * quantity",
      "round(each * (500 / (quantity * each))) * quantity",
    )
  )
}

test "neither of a total's ranges goes below zero" {
  expect is_on_total("quantity * each", box_of([span(0, 9), span(0, 9)]))
  expect not is_on_total("quantity * each", box_of([span(-1, 9), span(0, 9)]))
  expect not is_on_total("quantity * each", box_of([span(0, 9), span(-1, 9)]))
}

test "a total counts even where there's one quantity, but not if the box has another" {
  one = box_of([span(3, 3), span(1, 9), span(1, 9)])
  expect is_on_total("quantity * each", one)
  expect is_on_total("quantity * each", one.with_total(Total { first: 0, second: 1 }))

  other = box_of([span(1, 9), span(1, 9), span(1, 9)]).with_total(Total { first: 0, second: 2 })
  expect total_behind(formula_of("quantity * each"), literal("5"), other) is none
}
