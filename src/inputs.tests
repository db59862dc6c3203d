import ./python

test "choices are read as Python would read them" {
  input = parse("tier=pro plus, 2,'2',007,True,None")
  expected: List<Scalar> = [
    :text("pro plus"),
    :number(Number.of(2)),
    :text("2"),
    :text("007"),
    :flag(true),
    :nothing,
  ]
  expect input.range == Span { low: 0, high: 5 }
  expect List.filled_by(6, at => input.argument(at)) == expected
}

test "a choice that Python reads as a plain decimal is that number" {
  word =
    "{each("", "-", "+")}{each("0", "5", "50", "0.", "5.", ".0", ".5", ".050", "0.5", "10.50")}"
  program = python.read("VALUE = {word}\ndef price(): return VALUE", "price")
  expect program.constants is [:number(kind, digits)]
    and Fraction.parse(digits) is some(value)
    and parse("size={word}").argument(0) == :number(Number { kind, value })
}

test "a code that only looks like a number stays as text" {
  word = each("00", "007", "01.10", "-01", "2E4", "1_000", "1.2.3", "1/2", ".", "-", "+.")
  expect parse("group={word}").argument(0) == :text(word)
}

test "a range with a decimal point goes in steps of its last place" {
  input = parse("price=0.5..19.99")
  expect input.range == Span { low: 50, high: 1999 } and input.label(50) == "0.50"
  expect input.argument(1999) is :number(number)
    and number.kind == :float
    and number.value.to_float() == 19.99
}

test "a choice for a Decimal keeps every digit that was declared" {
  written = each("19.99", "123456789012345678901", "0.12499999999999999999")
  expect parse("each={written}").as_decimals().argument(0) is :number(number)
    and number.kind == :decimal
    and number.value.text() == written
}

expect describe_order(parse_all(["tier=a,b", "quantity=-5..5"]), [1, -2]) == "tier=b, quantity=-2"

expect parse(each("tier", "=a")) fails :no_name
expect parse(each("n=1..", "n=a..z", "n=1..2..3", "n=1..5,9")) fails :not_numbers
expect parse("n=1..9223372036854775808") fails :too_large
expect parse("n=2..1") fails :backward
expect parse(each("tier=", "tier=a,,b")) fails :empty_choice
expect parse_all(["n=1..2", "n=3"]) fails BadDeclaration { message: "n is declared twice" }

test "any declaration is read or rejected" (values: Text) {
  input = parse("x={values}") catch _ { return }
  expect not input.label(input.range.high).is_empty()
}

test "the declarations have to fit the parameters" {
  program = python.read("def price(tier, fee=7): return fee", "price")
  expect bind(program.pricing, parse_all(["fee=1..2"])) fails BadDeclaration {
    message: "declare the range or the choices of tier",
  }

  expect bind(program.pricing, parse_all(["tier=a", "teir=b"])) fails BadDeclaration {
    message: "the function has no parameter named teir",
  }
}
