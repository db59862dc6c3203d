import ./helpers { Patch, amount, apply, box_of, literal, span }
import ./inputs as declared
import ./moves { Menu, Move, number }
import ./paths
import ./python
import ./syntax { Refusal }

// Says why a function that returns the expression is refused. For one item, `floored` is the int 0
// from a coupon of 5, and `capped` is the int 12 up to a coupon of 7.
fn refusal_of(expression: Str, ranges: [Text] = ["quantity=1..500", "coupon=0..20"]) -> Text {
  source = """
    from decimal import Decimal
    CENT = Decimal("0.01")
    def price(quantity, coupon):
        floored = max(Decimal("4.99") * quantity - coupon, 0)
        capped = min(Decimal("19.99") * quantity - coupon, 12)
        return {expression}
    """
  _ = paths.explore(python.read(source, "price"), declared.parse_all(ranges)) catch Refusal(e) {
    return "{e.line}: {e.reason}"
  }

  "accepted"
}

test "a float that only some orders make is refused where it meets a Decimal" {
  expect refusal_of(
    each("floored / 2 * CENT", "floored * 0 / 100 + CENT", "floored / 2 * Decimal(0)")
  ) == "6: a float is mixed with a Decimal, for the order quantity=1, coupon=5"
}

test "the order that's named is one that crashes" {
  expect refusal_of("capped * 0.5")
    == "6: a float is mixed with a Decimal, for the order quantity=1, coupon=8"
}

test "kinds that never meet in one order aren't refused" {
  expect refusal_of(
    each("floored - floored * 10 / 100", "floored * CENT / 2", "min(floored, 9.5)"),
    [
      "quantity=1..1000000",
      "coupon=0..1000000",
    ],
  ) == "accepted"

  // The second part is a float for just those orders that make the first part one.
  expect refusal_of("floored / 2 + min(Decimal(200), 1e9 * float(floored) + 0.5)") == "accepted"
}

test "a condition goes the way that the float from a picked int sends it" {
  // As a Decimal, 3 / 10 would be above the float 0.3, and every order would get the first price.
  expect refusal_of("5 if max(floored, 3) / 10 > 0.3 else 7")
    == "6: this condition depends on two ranges at once, which rows can't show"
}

test "quantize is refused if some order gives it an int or a float" {
  reason = "6: `quantize` is called on an int or a float, for the order"
  expect refusal_of(
    "{each("floored", "(floored * 0)", "(floored / 4)", "abs(floored)")}.quantize(CENT)"
  ) == "{reason} quantity=1, coupon=5"
  expect refusal_of("quantity.quantize(CENT)") == "{reason} quantity=1, coupon=0"
  expect refusal_of("floored.quantize(CENT)", [
    "quantity=1..1000000000000", "coupon=0..1000000000000",
  ]) == "{reason} quantity=1, coupon=5"
}

test "a crash counts even if the price doesn't use its result" {
  expect refusal_of("(floored.quantize(CENT), 5)[1]").starts_with("6: `quantize` is called")
}

test "quantize isn't refused if no order that reaches it gives it an int" {
  expect refusal_of("floored.quantize(CENT)", ["quantity=1..500", "coupon=0..4"]) == "accepted"
  expect refusal_of(
    each(
      "floored.quantize(CENT) if quantity > 4 else 0",
      "Decimal(floored).quantize(CENT)",
      "(floored * Decimal(1)).quantize(CENT)",
      "(floored + min(Decimal(coupon) * quantity, 1000)).quantize(CENT)",
    )
  ) == "accepted"
}

test "picks that are ints at opposite ends of two wide ranges aren't refused" {
  total = "CENT * quantity * coupon"
  expect refusal_of("(max({total} - 5, 0) + min({total} / 10, 20)).quantize(CENT)", [
    "quantity=1..500",
    "coupon=0..99999",
  ]) == "accepted"
}

test "a crash that the search can't rule out is refused" {
  // Both parts are never ints at once, but they change over all along one line.
  expect refusal_of(
    "(max(Decimal(quantity - coupon), 0) + max(Decimal(coupon - quantity), 0)).quantize(CENT)",
    ["quantity=1..100000", "coupon=1..100000"],
  )
    == "6: it's too close to call whether `quantize` is called on an int or a float, for some order"
      + ", so try writing `Decimal(0)` for an int such as 0 in a min or max"
}

test "writing Decimal(0) mends a quantize that's too close to call" {
  price = "max(CENT * quantity - min(coupon, CENT * quantity), ZERO).quantize(CENT)"
  ranges: List<Text> = ["quantity=1..10000000", "coupon=0..100000"]
  expect refusal_of(price.replace("ZERO", "0"), ranges).contains("try writing `Decimal(0)`")
  expect refusal_of(price.replace("ZERO", "Decimal(0)"), ranges) == "accepted"
}

test "a crash is found, or ruled out, behind more picks than are taken in turn" {
  picks = List.filled_by(12, at => "min(CENT * {at + 1} * quantity * coupon, 9)").join(" + ")
  expect refusal_of("({picks}).quantize(CENT)")
    == "6: `quantize` is called on an int or a float, for the order quantity=451, coupon=2"

  shares = List.filled_by(8, at => "max(CENT * 50 * quantity - coupon, {at})").join(" + ")
  expect refusal_of("({shares}) - ({shares}) / 10", ["quantity=1..50", "coupon=0..2"]) == "accepted"
}

test "an index and the ends of a range have to be ints" {
  // This is always 0, but it's only the int from a coupon of 5.
  zero = "floored * 0"
  order = "for the order quantity=1, coupon=0"
  expect refusal_of("(5, 6)[{zero}]") == "6: an index isn't an int, {order}"
  expect refusal_of("5 if quantity in range({zero}, 9) else 6")
    == "6: the start of a `range` isn't an int, {order}"
  expect refusal_of("5 if quantity in range(600, {zero}) else 6")
    == "6: the end of a `range` isn't an int, {order}"
  expect refusal_of("(5, 6)[int({zero})] + (5, 6)[quantity > 9]") == "accepted"
}

test "a Decimal that's too long to round or to divide is refused" {
  large = "(Decimal('1e25') * coupon / quantity)"
  expect refusal_of(
    each("{large}.quantize(CENT)", "round({large}, 2)", "{large} // CENT", "{large} % CENT")
  ) == "6: a Decimal needs more than 28 digits, for the order quantity=1, coupon=10"
  expect refusal_of("{large}.quantize(CENT)", ["quantity=1..500", "coupon=0..9"]) == "accepted"
  expect refusal_of("round({large} * 100000)") == "accepted"
}

test "a number that's too large for a float is refused" {
  expect refusal_of(
    each("int(1e307 * (coupon / quantity)) * 0", "1{"0".repeat(307)} * coupon / quantity")
  ) == "6: a number is too large for a float, for the order quantity=1, coupon=18"
  expect refusal_of("1e307 * (coupon / quantity)", ["quantity=1..500", "coupon=0..17"])
    == "accepted"
}

test "a divisor that changes sign between two orders isn't taken for a crash" {
  ranges: List<Text> = ["quantity=1..500", "coupon=0..1000000"]
  expect refusal_of(
    each("coupon / (quantity - 7.5)", "round(coupon / (quantity - 750 * CENT), 2)"),
    ranges,
  ) == "accepted"
}

type Small = Int where -4 <= it <= 4

fn mixed_kinds() -> Menu {
  Menu {
    start: amount(0).converted(:decimal) else panic("an int can be a Decimal"),
    operands: [
      amount(0),
      amount(1),
      number(:whole, "0"),
      number(:whole, "3"),
      number(:float, "0.5"),
      number(:float, "1{"0".repeat(307)}"),
      number(:decimal, "1.25"),
      number(:decimal, "1{"0".repeat(25)}"),
    ],
    shapes: [:right, :before_step, :floor, :cap],
    max_moves: 6,
  }
}

fn ends_by_dividing_by_zero(formula: Formula, order: [Int]) -> Bool {
  formula.steps[formula.last()] is :arithmetic(:divide | :floor_divide | :remainder, _, divisor)
    and formula.up_to(divisor).value_for(order)?.sign() == 0
}

test "the search agrees with trying every order" (moves: [Move], x: Small, y: Small, needed: Kind) {
  box = box_of([span(x, x + 3), span(y, y + 2)])
  orders: List<List<Int>> = List.filled_by(12, at => [x + at / 3, y + at % 3])
  menu = mixed_kinds()
  var formula = menu.start
  for move in moves.first_items(menu.max_moves) {
    next = menu.after([formula], move) else continue

    // A division by zero is ruled out before the search.
    if orders.any(order => ends_by_dividing_by_zero(next, order)) { continue }

    verdicts = [find(:mixing, next, box), find(:overflow, next, box)]
    crashing = orders.filter(order => next.number_for(order) is none)
    expect verdicts.all(verdict => verdict == :safe) == crashing.is_empty()
    expect verdicts.all(
      verdict => verdict == :safe or (verdict is :crashes(order) and crashing.has(order))
    )
    if not crashing.is_empty() { continue }

    formula = next
    results = orders.filter_map(order => next.number_for(order))
    expect (find(:kind_other_than(needed), next, box) == :safe)
      == results.all(each => each.kind == needed)
    expect (find(:too_long(2), next, box) == :safe)
      == results.all(each => each.kind != :decimal or each.value.whole_digits() <= 26)
  }
}

test "a division by zero names its order, even if rows couldn't show where it happens" {
  expect refusal_of("500 // (quantity * coupon)")
    == "6: it divides by zero, for the order quantity=1, coupon=0"
  expect refusal_of("500 // (quantity % 12)")
    == "6: it divides by zero, for the order quantity=12, coupon=0"
}

test "a division by zero at one total is found among wide ranges, if some order has it" {
  ranges: List<Text> = ["quantity=2..10000", "coupon=2..9000000000000000000"]
  expect refusal_of("500 // (quantity * coupon - 99460729)", ranges)
    == "6: it divides by zero, for the order quantity=9973, coupon=9973"

  // This one is a prime.
  expect refusal_of("500 // (quantity * coupon - 99999989)", ranges) == "accepted"
}

test "only an order in the box's band of totals is named" (patch: Patch, at: u8) {
  if patch.orders().is_empty() { return }

  amount_of = each(apply(amount(0), :multiply, amount(1)), amount(0), amount(1))
  divisor = apply(amount_of, :subtract, literal("{at % 40}"))
  crashing = patch.orders().filter(order => divisor.value_for(order)?.sign() == 0)
  match find(:zero, divisor, patch.box()) {
    :crashes(order) => expect crashing.has(order)
    :safe => expect crashing.is_empty()
    :unclear => panic("there are only a few orders")
  }
}

test "a missing rate that's used as a number names its order" {
  expect refusal_of("quantity * (100 - \{0: 0, 1: 5}.get(coupon))")
    == "6: this is only supported for numbers, for the order quantity=1, coupon=2"
}

test "an operation names an order that gives it a value which Python can't use" {
  operation = each(
    "x = value + 1",
    "x = 2 * value",
    "x = -value",
    "x = value < 5",
    "x = max(value, 5)",
    "x = round(value)",
    "x = value[0]",
    "x = (1, 2)[value]",
    "x = value.get(1)",
    "x = value.lower()",
    "x = 'a'.startswith(value)",
    "x = 1 in value",
    "x = value in 'abc'",
    "x = 1 in range(value)",
    "x, y = value",
    "x = Decimal(value)",
    "x = Decimal(str(value))",
    "x = value.quantize(Decimal(1))",
  )
  source = """
    from decimal import Decimal
    def price(quantity):
        if quantity == 7:
            value = {each("None", "'ask'", "5", "(1, 2, 3)", "\{1: 2}")}
            {operation}
        return 1
    """
  if python.call(source, "price", ["quantity"], [[:number(:whole, "7")]]) is not [:raised(_)] {
    return
  }

  _ = paths.explore(
    python.read(source, "price"),
    declared.parse_all(["quantity=1..9"]),
  ) catch Refusal(e) {
    expect e.line == 5 and e.reason.ends_with(", for the order quantity=7")
    return
  }

  panic("the crash wasn't refused")
}
