import ./helpers { amount, box_of, formula_of, span, totaled, whole_box }
import ./moves { Menu, Move, number }
import ./recipes { Recipe }
import ./trials

fn is_safe(expression: Str, box: Orders = whole_box) -> Bool {
  keeps_every_cent(formula_of(expression), box, :dollars)
}

test "arithmetic that always fits is safe, even if it divides by 6 or by a range" {
  expect is_safe(
    each(
      "Decimal('17.26') * quantity * each / 8 * Decimal('1.0825') * Decimal('0.987654321') / 100",
      "Decimal('17.25') * quantity * each / 6",
      "(Decimal('17.26') * each - Decimal('17.26') * each / 10) * quantity / 6",
      "Decimal('17.26') * quantity * each / quantity",
      "Decimal(each - each % 6) / 6 * quantity * Decimal('17.265')",
      "Decimal(each) // 7 * Decimal('17.265') + Decimal(each) % 7 / 8",
      "round(Decimal('30.01') / 6, 2) * quantity * Decimal('0.95')",
      "min(Decimal('0.125') * quantity * each, Decimal(500)) / 4",
    )
  )
}

test "the declared ranges decide whether it fits" {
  expect is_safe("Decimal('17.26') * each / quantity", box_of([span(4, 5), span(1, 1_000_000)]))
  expect not is_safe("Decimal('17.26') * each / quantity", box_of([span(4, 6), span(1, 1_000_000)]))
  expect is_safe("Decimal('17.26') * quantity / 6", box_of([span(12, 12), span(1, 9)]))

  // The price has ten digits, so it takes a quantity of more than 18 to reach 29.
  expect is_safe("Decimal('99999999.99') * each", box_of([span(1, 1), span(1, 10.pow(18))]))
  expect not is_safe("Decimal('99999999.99') * each", box_of([span(1, 1), span(1, 10.pow(18) * 2)]))
}

test "a band of totals decides whether it fits" {
  box = totaled(span(1, 500), span(1, 10.pow(15)))
  expect not is_safe("quantity * each * 0.01", box)
  expect is_safe("quantity * each * 0.01", box.part(2, span(1, 50_000)))
}

test "dropped digits only matter if they can tip a rounding" {
  expect is_safe("Decimal(quantity) / 12 * 45")
  expect not is_safe(
    each(
      "int(Decimal(quantity) / 12 * 48)",
      "Decimal(quantity) / 12 * 48 // 1",
      "Decimal(quantity) / 12 * 48 % 1",
      "Decimal(quantity) / 12 * Decimal('45.06')",
    )
  )
}

test "a float is safe while its cents are within 13 digits, or it's a whole number that fits" {
  expect is_safe(
    each("each * 19.99 + quantity / 0.1", "each * 100 / 2.5"),
    box_of([span(1, 9), span(1, 10.pow(9))]),
  )
  expect is_safe("each * 100.0", box_of([span(1, 1), span(1, 10.pow(13))]))
  expect not is_safe("each * 19.99", box_of([span(1, 1), span(1, 10.pow(10))]))
  expect not is_safe("each * 0.01 + 1e15 - 1e15")
}

type Start = Int where 1 <= it <= 12

const constants: List<Text> = [
  "3", "4", "6", "-9", "0.9", "0.005", "5.001666666666666666666666667", "1234567890123.45",
  "300000000000000000000000001",
]

fn menu(kind: Kind) -> Menu {
  Menu {
    start: amount(0).converted(kind) else panic("it's an int"),
    operands: [amount(0), amount(1)] + constants.map(text => number(kind, text)),
    shapes: [:left, :right, :there_and_back, :round],
    places: [0, 1, 2, 3, -1],
    max_moves: 5,
  }
}

test "where every cent is kept, each order works out by hand to Python's price" (
  moves: [Move],
  x: Start,
  y: Start,
  unit: Unit,
  has_floats: Bool,
) {
  formula = menu(if has_floats { :float } else { :decimal }).built_by(moves) else return
  box = box_of([span(x, x + 5), span(y, y + 2)])
  if not keeps_every_cent(formula, box, unit) { return }

  var vocabulary = recipes.Vocabulary.new()
  recipe = Recipe.of(formula, box, unit, edit vocabulary)
  for first in x..=x + 5 {
    for second in y..=y + 2 {
      // An order that divides by zero is refused before it's on a path.
      charged = formula.number_for([first, second]) else continue
      expect recipe.cents([first, second]) == trials.whole_cents(charged, unit)
    }
  }
}
