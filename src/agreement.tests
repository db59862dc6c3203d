import ./helpers { Patch, box_of, span, totaled }
import ./inputs
import ./reading { Key }

fn key() -> Key {
  Key(inputs.parse_all(["quantity=0..9", "each=0.00..9.99"]), [], :dollars, :half_up)
}

fn price(words: Str) -> Formula { key().price(words) else panic("can't read {words}") }

// Compares the price with each of two numbers in place of N.
fn agree(words: Str, long: Str, short: Str, box: Orders) -> Bool {
  always_agree(price(words.replace("N", long)), price(words.replace("N", short)), box)
}

fn up_to(quantity: Int, cents: Int) -> Orders { box_of([span(1, quantity), span(1, cents)]) }

const widest = up_to(Int.max_value(), Int.max_value())

test "two rates agree until the first order that they part on" {
  expect agree("N × quantity, rounded", "1.23445", "1.2345", up_to(9, 1))
  expect not agree("N × quantity, rounded", "1.23445", "1.2345", up_to(10, 1))

  // They part at 10, but not at either end.
  expect not agree("N × quantity, rounded", "1.23445", "1.2345", up_to(11, 1))
}

test "prices can agree for far more orders than could be tried" {
  expect agree("quantity × each, rounded, plus N, rounded", "3.33333", "3.3333", widest)
  expect agree(
    "quantity × each, less 10%, at least 5, plus N, rounded",
    "3.33333",
    "3.3333",
    widest,
  )
  expect agree("quantity × each, less N%, rounded", "33.333333", "33.3333", up_to(50, 9999))
  expect not agree("quantity × each, less N%, rounded", "33.333333", "33.3333", up_to(52, 9999))

  any_quantity = up_to(Int.max_value(), 99_999)
  expect agree("each, less N%, rounded, times quantity", "33.333333", "33.3333", any_quantity)
}

test "only the totals in a box's band count" {
  box = totaled(span(1, 500), span(1, 99_999))
  words = "quantity × each, less N%, rounded"
  expect not agree(words, "33.333333", "33.3333", box)
  expect agree(words, "33.333333", "33.3333", box.part(2, span(1, 499_999)))
}

test "a cap, a second term or a range as a divisor takes some cutting" {
  box = up_to(500, 99_999)
  capped = "quantity × each, less (10% of that, at most N), rounded"
  expect agree(capped, "12.34567", "12.3457", box)
  expect not agree(capped, "12.34504", "12.345", box)
  expect agree("quantity × each, plus (N × quantity), rounded", "0.1000001", "0.10", box)
  expect agree("each, divided by quantity, rounded, plus N, rounded", "3.33333", "3.3333", box)
}

test "a number that has become zero" {
  expect agree("N × quantity, rounded", "0.0000001", "0", up_to(49_999, 1))
  expect not agree("N × quantity, rounded", "0.0000001", "0", up_to(50_000, 1))
  expect not agree("quantity, divided by N, rounded", "0.00001", "0", up_to(9, 1))
}

table Clause  | words: Str {
  plus        | "plus N"
  less        | "less N"
  times       | "times N"
  divided     | "divided by N"
  left_over   | "left over from lots of N"
  at_most     | "at most N"
  at_least    | "at least N"
  discount    | "less N%"
  capped      | "less (50% of that, at most N)"
  handling    | "plus (N × quantity)"
  by_quantity | "times quantity"
  shared      | "divided by (quantity, plus 1)"
  rounded     | "rounded"
  to_even     | "rounded with halves to even"
  down        | "rounded down"
  away        | "rounded away from zero to a multiple of 0.1"
}

table Digits | long: Str   | short: Str {
  same       | "0.5"       | "0.5"
  tie        | "0.12345"   | "0.1235"
  under      | "0.004999"  | "0.005"
  over       | "2.500004"  | "2.50"
  third      | "33.333333" | "33.3333"
  negative   | "-0.254996" | "-0.255"
  gone       | "0.00004"   | "0"
}

// These boxes are small enough that a search never gives up.
test "it agrees with trying each order" (clauses: [(Clause, Digits)], patch: Patch) {
  var long = "quantity × each", short = "quantity × each"
  for (clause, digits) in clauses.first_items(5) {
    long.add(", {clause.words.replace("N", digits.long)}")
    short.add(", {clause.words.replace("N", digits.short)}")
  }

  a = price("{long}, rounded")
  b = key().price("{short}, rounded") else return  // It would divide 0 by 0 for every order.
  expect always_agree(a, b, patch.box().without_total())
    == patch.pairs().all(order => a.value_for(order) == b.value_for(order))
  expect always_agree(a, b, patch.box())
    == patch.orders().all(order => a.value_for(order) == b.value_for(order))
}
