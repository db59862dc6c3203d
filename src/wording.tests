import ./formulas { Formula }
import ./helpers { amount, box_of, formula_of, literal, span, whole_box }
import ./inputs
import ./moves { Menu, Move }
import ./reading { Key }
import ./recipes { Unit, Vocabulary }

fn words(expression: Str, unit: Unit = :cents, is_short: Bool = false) -> Text {
  var vocabulary = Vocabulary.new()
  recipe = Recipe.of(formula_of(expression), whole_box, unit, edit vocabulary)
  describe(recipe, Style { names: ["quantity", "each"], usual: :half_even, is_short }).join(" ")
}

test "discounts and surcharges are percentages" {
  expect words("round(quantity * each * (1 - 0.15))") == "quantity × each, less 15%, rounded"
  expect words("round(0.9 * (quantity * each) * 0.95 * 1.0825)")
    == "quantity × each, less 10%, less 5%, plus 8.25%, rounded"
  expect words("quantity * each * 85 // 100") == "quantity × each, less 15%, rounded down"
  expect words("round(each * 0.85) * quantity") == "each, less 15%, rounded, times quantity"
  expect words("round(quantity * each - quantity * each * 0.03)")
    == "quantity × each, less 3%, rounded"
  expect words("(quantity * each * 85 + 50) // 100")
    == "quantity × each, less 15%, rounded with halves up"
}

test "a clause can refer to the amount so far" {
  expect words("quantity * each - min(quantity * each * 15 // 100, 5000)")
    == "quantity × each, less (15% of that, rounded down, at most 5000)"
}

test "steps that change nothing are left out" {
  expect words("round(quantity * each * (1 - 0.0)) + 0") == "quantity × each"
  expect words("quantity * 0 + 5", :dollars) == "5.00"
}

test "a price for each item isn't taken for a percentage" {
  expect words("0.85 * quantity", :dollars) == "0.85 × quantity"
}

test "other arithmetic reads from left to right" {
  expect words("500 + quantity * each") == "quantity × each, plus 500"
  expect words("quantity // 12 * 10 + quantity % 12 * 0.95", :dollars)
    == "quantity, divided by 12, rounded down to a whole number, times 10, plus (quantity, left over from lots of 12, times 0.95)"
  expect words("round(each, -1)") == "each, rounded to a multiple of 10"
  expect words("each * 2 / 3") == "each × 2, divided by 3, rounded with halves up"
}

test "an amount that's needed twice is a subtotal" {
  expect words("min(quantity * each // 2 * 9 // 10, quantity * each // 2 - 500)")
    == "subtotal 1 = quantity × each, divided by 2, rounded down; "
      + "subtotal 1, less 10%, rounded down, at most (subtotal 1, less 500)"
}

test "a product or a fraction is in brackets wherever it would be keyed in wrongly" {
  expect words("quantity * each - quantity * 5") == "quantity × each, less (quantity × 5)"
  expect words("min(quantity * 7, each * 9)") == "quantity × 7, at most (each × 9)"
  expect words("(quantity + 2) * (each * 30)") == "quantity, plus 2, times each × 30"
  expect words("round(quantity * each + (quantity + 2 - quantity) / 3)")
    == "quantity × each, plus (2/3), rounded"
}

expect words("900 // (quantity * each)") == "900, divided by (quantity × each), rounded down"

fn short(expression: Str) -> Text { words("round({expression}, 2)", :dollars, is_short: true) }

test "a short number has four places at most, with halves going up" {
  expect short("1.23445 * 2 * quantity") == "2.4689 × quantity, rounded"
  expect short("2.23445 * quantity") == "2.2345 × quantity, rounded"
  expect short("2.234449 * quantity") == "2.2344 × quantity, rounded"
  expect short("-2.23445 * quantity") == "-2.2345 × quantity, rounded"
  expect short("2.499996 * quantity") == "2.50 × quantity, rounded"
  expect short("9.99999 * quantity") == "10 × quantity, rounded"
  expect short("-0.00004 * quantity") == "0 × quantity, rounded"
  expect words("round(2.499996 * quantity)", is_short: true) == "2.5 × quantity, rounded"
}

test "a short percentage is rounded as it's written" {
  expect short("quantity * each * (1 / 0.65)") == "quantity × each, plus 53.8462%, rounded"
  expect short("quantity * each * 0.8765435") == "quantity × each, less 12.3457%, rounded"
  expect short("quantity * each + quantity * each * 0.0123456")
    == "quantity × each, plus 1.2346%, rounded"
  expect short("quantity * each - min(quantity * each * 0.1234567, 50)")
    == "quantity × each, less (12.3457% of that, at most 50), rounded"
}

test "a short price keeps its other words" {
  expect short("quantity * each * 1.0000001") == "quantity × each, plus 0%, rounded"
  expect short("1.00001 * quantity") == "1 × quantity, rounded"
  expect short("round(2.1234567 * quantity, 5)")
    == "2.1235 × quantity, rounded to a multiple of 0.00001, rounded"
  expect short("(quantity + 2 - quantity) / 3 * each") == "2/3 × each, rounded"
}

const constants: List<Text> = ["3", "-2", "50", "90", "100", "0.5", "0.05", "0.85", "1.0825"]

fn menu() -> Menu {
  in_dollars = Formula.input(1, inputs.Scale { kind: :float, places: 2 })
  Menu {
    start: amount(0),
    operands: [amount(0), in_dollars] + constants.map(text => literal(text)),
    shapes: [:left, :right, :before_earlier, :after_earlier, :with_own_share, :round],
    places: [0, 1, 2, -1],
    max_moves: 7,
  }
}

test "the words work out to the recipe's price for every order" (
  moves: [Move],
  unit: Unit,
  usual: Round,
) {
  formula = menu().built_by(moves) else return
  var vocabulary = Vocabulary.new()
  recipe = Recipe.of(formula, box_of([span(1, 7), span(1234, 1236)]), unit, edit vocabulary)
  price = describe(recipe, Style { names: ["quantity", "each"], usual }).join(" ")

  key = Key(inputs.parse_all(["quantity=1..7", "each=12.34..12.36"]), [], unit, usual)
  for quantity in 1..=7 {
    for cents in 1234..=1236 {
      // An order that divides by zero is refused before it's in a row.
      expected = recipe.cents([quantity, cents]) else continue
      expect (price, key.work_out(price, [quantity, cents])) == (price, some(expected))
    }
  }
}
