import ./inputs as declared
import ./paths
import ./python
import ./tables { Table }
import ./trials

fn sheet_of(parameters: Str, expression: Str, ranges: [Text]) -> Sheet {
  source = "def price({parameters}):\n return {expression}"
  inputs = declared.parse_all(ranges)
  found = paths.explore(python.read(source, "price"), inputs)
  table = Table.of(found, inputs.map(input => input.range), :cents)
  answers = trials.ask(source, "price", inputs, table, :cents)
  Sheet.of(examples.check(table, inputs, answers), inputs, :cents)
}

test "a row doesn't read back if any of its cells is wrong" {
  sheet = sheet_of("tier, quantity", "quantity * 90 if tier != 'a' and quantity >= 10 else None", [
    "tier=a,b,c,d",
    "quantity=1..99",
  ])
  right = Entry {
    conditions: [["any but a"], ["10 to 99"]],
    price: ["quantity × 90"],
    example: ["b, quantity 20"],
    cost: "$18.00",
  }

  expect sheet.entries[2] == right

  wrong = each(
    Entry { ..right, conditions: [["any"], ["10 to 99"]] },
    Entry { ..right, conditions: [["any but a"], ["11 to 99"]] },
    Entry { ..right, conditions: [["10 to 99"], ["any but a"]] },
    Entry { ..right, price: ["quantity × 90,", "less 10%"] },
    Entry { ..right, price: ["no price: None"] },
    Entry { ..right, example: ["c, quantity 20"] },
    Entry { ..right, cost: "$1800.00" },
  )
  rows = sheet.checked.table.rows
  expect not reads_back(wrong, sheet.key, rows[2].region, sheet.checked.examples[2])

  priced = Entry { ..sheet.entries[0], price: right.price }
  expect not reads_back(priced, sheet.key, rows[0].region, sheet.checked.examples[0])
}

test "choices that look like a table's own words read back" {
  labels = "tier=any,any but b,b,1 to 5,tier 5,'5',6,(,×,-,tier,\"'b'\",naïve,a  b"
  picked = each("'any'", "'any but b'", "'1 to 5'", "'tier 5'", "'5'", "6", "'('", "'tier'")
  expect sheet_of("tier", "1 if tier == {picked} else 2", [labels]).entries.size == 2
}

test "a function with no ranges, or with a long list of them, reads back" {
  expect sheet_of("fee=5", "fee", []).entries[0].cost == "$0.05"

  sheet = sheet_of("n", "1 if n in (-7, 1, 5, 6, 300, 4000, 50000) else 2", ["n=-9..99999"])
  expect sheet.entries[1].conditions == [["-7, 1, 5 to 6, 300,", "4000, 50000"]]
}

test "a band of totals shows just the limits that it has" {
  expect band(any_total, 2) == "any"
  expect band(Span { ..any_total, high: 50_000 }, 2) == "up to 500.00"
  expect band(Span { ..any_total, low: 50_001 }, 2) == "500.01 or more"
  expect band(Span { low: 50_000, high: 149_999 }, 0) == "50000 to 149999"
  expect band(Span.of(50), 3) == "0.050"
}

test "words that would be misread are refused" {
  // This would be "that × each, less (that, left over from lots of 7)".
  expect sheet_of("that, each", "that * each - that * each % 7", [
    "that=1..90",
    "each=1..900",
  ]) fails Refusal { line: 2, reason: "the check failed: row 1 would be misread" }
}

test "wrapping a cell keeps its words" (text: Text, width: u8) {
  expect wrap(text, width).join(" ") == text
}
