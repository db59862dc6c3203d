fn number(kind: Kind, text: Str) -> Number {
  exact = Fraction.parse(text) else panic("not a decimal")
  Number.nearest(kind, exact) else panic("too large")
}

test "a float keeps its error, but is written without it" {
  rate = Number.of(1).apply(:subtract, number(:float, "0.07")) else panic("no result")
  expect rate.value.is_below(number(:float, "0.93").value)
  expect rate.as_written().text() == "0.93"
}

// The expected values are what Python gives.
expect Number.of(-7).apply(:floor_divide, Number.of(2)) == Number.of(-4)
expect Number.of(-7).apply(:remainder, Number.of(2)) == Number.of(1)
expect Number.of(1).apply(:divide, Number.of(10)) == number(:float, "0.1")
expect Number.of(1).apply(:floor_divide, number(:float, "0.1")) == number(:float, "9")
expect number(:float, "2.675").rounded(:half_even, 2) == number(:float, "2.67")
expect number(:decimal, "2.675").rounded(:half_even, 2) == number(:decimal, "2.68")
expect number(:float, "-2.7").converted(:whole) == Number.of(-2)

expect number(:decimal, "2").apply(:divide, Number.of(3))
  == number(:decimal, "0.6666666666666666666666666667")

expect Number.of(1).apply(each(:divide, :floor_divide, :remainder), Number.of(0)) is none
expect number(:decimal, "1").apply(:add, number(:float, "1")) is none

test "float arithmetic agrees with the processor's" (a: F64, b: F64) {
  x = Number { kind: :float, value: Fraction.from_float(a) else return }
  y = Number { kind: :float, value: Fraction.from_float(b) else return }
  expect x.apply(:add, y)?.value == Fraction.from_float(a + b)
  expect x.apply(:multiply, y)?.value == Fraction.from_float(a * b)
  expect x.apply(:divide, y)?.value == Fraction.from_float(a / b)
}
