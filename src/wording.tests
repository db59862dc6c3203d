import ./helpers { formula_of, whole_box }
import ./recipes { Unit, Unknowns }

fn words(expression: Str, unit: Unit = :cents) -> Text {
  var unknowns = Unknowns.new()
  recipe = Recipe.of(formula_of(expression), whole_box, unit, edit unknowns)
  describe(recipe, Style { names: ["quantity", "each"], usual: :half_even }).join(" ")
}

test "discounts and surcharges are percentages" {
  expect words("round(quantity * each * (1 - 0.15))") == "quantity × each, less 15%, rounded"
  expect words("round(0.9 * (quantity * each) * 0.95 * 1.0825)")
    == "quantity × each, less 10%, less 5%, plus 8.25%, rounded"
  expect words("quantity * each * 85 // 100") == "quantity × each, less 15%, rounded down"
  expect words("round(each * 0.85) * quantity") == "each, less 15%, rounded, times quantity"
  expect words("round(quantity * each - quantity * each * 0.03)")
    == "quantity × each, less 3%, rounded"
  expect words("(quantity * each * 85 + 50) // 100")
    == "quantity × each, less 15%, rounded with halves up"
}

test "a clause can refer to the amount so far" {
  expect words("quantity * each - min(quantity * each * 15 // 100, 5000)")
    == "quantity × each, less (15% of that, rounded down, at most 5000)"
}

test "steps that change nothing are left out" {
  expect words("round(quantity * each * (1 - 0.0)) + 0") == "quantity × each"
  expect words("quantity * 0 + 5", :dollars) == "5.00"
}

test "a price for each item isn't taken for a percentage" {
  expect words("0.85 * quantity", :dollars) == "0.85 × quantity"
}

test "other arithmetic reads from left to right" {
  expect words("500 + quantity * each") == "quantity × each, plus 500"
  expect words("quantity // 12 * 10 + quantity % 12 * 0.95", :dollars)
    == "quantity, divided by 12, rounded down to a whole number, times 10, plus (quantity, left over from lots of 12, times 0.95)"
  expect words("round(each, -1)") == "each, rounded to a multiple of 10"
  expect words("each * 2 / 3") == "each × 2, divided by 3, rounded with halves up"
}

test "an amount that's needed twice is a subtotal" {
  expect words("min(quantity * each // 2 * 9 // 10, quantity * each // 2 - 500)")
    == "subtotal 1 = quantity × each, divided by 2, rounded down; "
      + "subtotal 1, less 10%, rounded down, at most (subtotal 1, less 500)"
}

expect words("900 // (quantity * each)") == "900, divided by (quantity × each), rounded down"
