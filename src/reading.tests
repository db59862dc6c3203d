import ./helpers { exact, span }
import ./inputs as declared

fn key(plain_rounding: Round? = :half_even) -> Key {
  ranges: List<Text> = [
    "tier=retail,trade,any,pro", "quantity=-5..500", "each=0.01..99.99", "fee=0,2.5",
  ]
  Key(declared.parse_all(ranges), ["each", "tier"], :dollars, plain_rounding)
}

fn tiers(words: Str) -> List<Span>? { key().region(["any", words])?.cells[0] }

test "conditions are found by their columns' titles" {
  expect key().region(["0.05, 1.00 to 2.50", "trade"])?.cells
    == [[span(1, 1)], [span(-5, 500)], [span(5, 5), span(100, 250)], [span(0, 1)]]
  expect key().region([each("2.50 to 1.00", "0.005", "any but 0.05", ""), "any"]) is none
}

fn totals_in(words: Str, title: Str = "length × each") -> Region? {
  ranges = declared.parse_all(["tier=a,b", "length=0.1..9.9", "each=0.01..99.99"])
  Key(ranges, ["tier", title], :dollars, none).region(["a", words])
}

test "a total has the places of both its ranges" {
  expect totals_in("any")?.total == Total { first: 1, second: 2 }
  expect totals_in("any")?.cells[3] == [any_total]
  expect totals_in("up to 0.500, 0.700, 1.000 to 2.000, 5.001 or more")?.cells[3]
    == [span(0, 500), span(700, 700), span(1000, 2000), span(5001, any_total.high)]
  expect totals_in(each("up to 0.0005", "up to -1", "over 5", "any but 5", "")) is none
  expect totals_in("any", each("tier × each", "length × cost")) is none
}

expect tiers("any") == [span(0, 3)]
expect tiers("retail, trade, pro") == [span(0, 1), span(3, 3)]
expect tiers("any but 'any'") == [span(0, 1), span(3, 3)]
expect tiers(each("vip", "any but vip", "retail to pro")) is none

expect key().order("any, quantity -2, each 3.00, fee 2.5") == [2, -2, 300, 1]
expect key().order(each("pro, quantity 2, each 3.00", "pro, each 3.00, quantity 2, fee 0")) is none

expect cost("$12.00") == exact("1200") and cost("-$0.05") == exact("-5") and cost("-") is none

// Returns the dollars for 7 items at $3.55, which come to $24.85.
fn dollars(price: Str) -> Text {
  key().work_out(price, [0, 7, 355, 0])?.shifted(-2).text() else "?"
}

test dollars {
  "quantity × each, less 10%"          => "22.365"
  "quantity × each, less 10%, rounded" => "22.36"
  "quantity × each, less 10%, rounded with halves up" => "22.37"
  "each, plus 10%, rounded with halves down, times quantity" => "27.3"
  "each, less 10, rounded down to a whole number" => "-7"
  "each, less 10, rounded toward zero to a multiple of 0.1" => "-6.4"
  "each, less 10, rounded up to a multiple of 10" => "0"
  "each, less 10, rounded away from zero to a multiple of 10" => "-10"
  "quantity × each, less (20% of that, at most 4), at least 21" => "21"
  "quantity, left over from lots of 4, divided by (that, plus 1)" => "0.75"
  "each, plus quantity × 2"            => "21.1"
  "each, plus (quantity × 2)"          => "17.55"
  "quantity, plus 1/4"                 => "2"
  "quantity, times 1/3"                => "7/3"
  "subtotal 1 = each, plus 1; subtotal 1, at most (subtotal 1, less 2)" => "2.55"
  "quantity, divided by 0"             => "?"
  "10% of that"                        => "?"
  "fee"                                => "?"
  "each, minus 1"                      => "?"
}

// Without the note, staff couldn't know what it means.
expect key(none).work_out("each, rounded", [0, 7, 355, 0]) is none

test "a price is read once, for any order" {
  price = key().price("each, less 10%, rounded, times quantity") else panic("it can be read")
  expect price.number_at([0, 7, 355, 0])?.value == exact("22.40")
  expect price.number_at([0, -2, 5, 0])?.value == exact("-0.08")
}
