import ./inputs as declared
import ./paths
import ./python
import ./syntax { Refusal }

// Says why a function that returns the expression is refused. For one item, `floored` is the int 0
// from a coupon of 5, and `capped` is the int 12 up to a coupon of 7.
fn refusal_of(expression: Str, ranges: [Text] = ["quantity=1..500", "coupon=0..20"]) -> Text {
  source = """
    from decimal import Decimal
    CENT = Decimal("0.01")
    def price(quantity, coupon):
        floored = max(Decimal("4.99") * quantity - coupon, 0)
        capped = min(Decimal("19.99") * quantity - coupon, 12)
        return {expression}
    """
  _ = paths.explore(python.read(source, "price"), declared.parse_all(ranges)) catch Refusal(e) {
    return "{e.line}: {e.reason}"
  }

  "accepted"
}

test "a float that only some orders make is refused where it meets a Decimal" {
  expect refusal_of(
    each("floored / 2 * CENT", "floored * 0 / 100 + CENT", "floored / 2 * Decimal(0)")
  ) == "6: a float is mixed with a Decimal, for the order quantity=1, coupon=5"
}

test "the order that's named is one that crashes" {
  expect refusal_of("capped * 0.5")
    == "6: a float is mixed with a Decimal, for the order quantity=1, coupon=8"
}

test "kinds that never meet in one order aren't refused" {
  expect refusal_of(
    each("floored - floored * 10 / 100", "floored * CENT / 2", "min(floored, 9.5)"),
    [
      "quantity=1..1000000",
      "coupon=0..1000000",
    ],
  ) == "accepted"

  // The second part is a float for just those orders that make the first part one.
  expect refusal_of("floored / 2 + min(Decimal(200), 1e9 * float(floored) + 0.5)") == "accepted"
}

test "a condition goes the way that the float from a picked int sends it" {
  // As a Decimal, 3 / 10 would be above the float 0.3, and every order would get the first price.
  expect refusal_of("5 if max(floored, 3) / 10 > 0.3 else 7")
    == "6: this condition depends on two ranges at once, which rows can't show"
}
