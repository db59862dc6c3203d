import ./helpers { exact, formula_of, whole_box }

fn are_alike(first: Str, second: Str, unit: Unit = :cents) -> Bool {
  var vocabulary = Vocabulary.new()
  a = Recipe.of(formula_of(first), whole_box, unit, edit vocabulary)
  b = Recipe.of(formula_of(second), whole_box, unit, edit vocabulary)
  a.meaning() == b.meaning()
}

fn cents_of(expression: Str, order: [Int], unit: Unit = :cents) -> Fraction? {
  var vocabulary = Vocabulary.new()
  Recipe.of(formula_of(expression), whole_box, unit, edit vocabulary).cents(order)
}

test "one price has one meaning, however it's written" {
  expect are_alike(
    "round(each * quantity * (1 - (0.1 + 0.05)))",
    "round(quantity * 85 * each / 100)",
  )
  expect are_alike("each * quantity", "round(each * quantity * (1 - 0.0))")
  expect are_alike("each * quantity", "(each * quantity * 100 + 50) // 100")
  expect are_alike("int(each * 0.9)", "each * 9 // 10")
  expect are_alike("int(each * 0.9 + 0.5)", "(each * 90 + 50) // 100")
  expect are_alike("each / 100", "round(each / 100, 2)", :dollars)
}

test "prices that differ for any order have different meanings" {
  expect not are_alike("round(each * 0.9)", "int(each * 0.9 + 0.5)")
  expect not are_alike("round(each * 0.9) * quantity", "round(each * 0.9 * quantity)")
  expect not are_alike("int(each * 0.9 - 50)", "math.floor(each * 0.9 - 50)")
  expect not are_alike("math.floor(each * 0.5 - 1 + 0.5 - 1)", "each * 0.5 - 2")
  expect not are_alike("round(each / quantity) * 2", "each / quantity * 2")
}

// Python gives 929 for this, since 1 - 0.07 is a little below 0.93.
expect cents_of("int(each * (1 - 0.07))", [1, 1000]) == exact("930")
expect cents_of("each * 0.125", [1, 1], :dollars) == exact("13")
