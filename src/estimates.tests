import ./helpers { amount, apply, literal, rounded, span }

type Small = Int where -6 <= it <= 6

table Operand | text: Str {
  first       | ""
  second      | ""
  three       | "3"
  minus_two   | "-2"
  tenth       | "0.1"
  most_of     | "0.93"
}

type Move =
  | left(Operator, Operand)
  | right(Operator, Operand)
  | twice(Operator)
  | round(Round, Small)

fn Operand.formula(self) -> Formula {
  match self {
    :first => amount(0)
    :second => amount(1)
    else => literal(@text)
  }
}

fn built_by(moves: [Move]) -> Formula? {
  var formula = amount(0)
  for move in moves.first_items(5) {
    formula = try match move {
      :left(operator, operand) => operand.formula().combined(operator, formula)
      :right(operator, operand) => formula.combined(operator, operand.formula())
      :twice(operator) => formula.combined(operator, formula)
      :round(mode, places) => formula.rounded(mode, places / 3)
    }
  }

  formula
}

test "every order's value is within the bounds" (moves: [Move], x: Small, y: Small) {
  formula = built_by(moves) else return
  bounds = difference(formula, literal("0"), [span(x, x + 3), span(y, y + 2)]) else return
  for first in x..=x + 3 {
    for second in y..=y + 2 {
      value = formula.python_value([first, second]) else panic("an error wasn't foreseen")
      expect not value.is_below(bounds.low) and not bounds.high.is_below(value)
    }
  }
}

test "close shares of one total are told apart at once" {
  total = apply(amount(0), :multiply, amount(1))
  price = rounded(apply(total, :multiply, literal("0.81")), :half_even)
  least = apply(total, :multiply, literal("0.8"))
  expect difference(price, least, [span(1, 1000), span(200, 1_000_000)])?.low.sign() == 1
}

expect difference(apply(literal("1"), :divide, amount(0)), literal("0"), [span(-1, 1)]) is none

test "the bounds allow for the digits that str() drops" {
  share = apply(apply(amount(0), :divide, literal("3")), :least, amount(1))
  formula = apply(amount(1), :subtract, share.decimal_of_str())
  bounds = difference(formula, literal("0"), [span(1, 2), span(5, 5)]) else panic("it has no error")
  value = formula.python_value([each(1, 2), 5]) else panic("it has no error")
  expect not value.is_below(bounds.low) and not bounds.high.is_below(value)
}
