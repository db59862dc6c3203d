fn read(text: Str) -> Fraction { Fraction.parse(text) else panic("not a decimal") }

expect read("0.1").plus(read("0.2")) == read("0.30")
expect read("-0.05").text() == "-0.05" and read("12").text(2) == "12.00"
expect Fraction.of(2).over(Fraction.of(-3))?.text() == "-2/3"
expect Fraction.of(2).over(Fraction.of(0)) is none
expect Fraction.parse(each("", ".", "-", ".-5", "1.2.3", "1e5", " 1")) is none

expect read("2.5").rounded(:half_even) == read("2") and read("2.5").rounded(:half_up) == read("3")
expect read("-1.234").rounded(:floor, 2) == read("-1.24")
expect read("1250").rounded(:half_even, -2) == read("1200")
expect read("0.0999951").to_significant(4) == read("0.1")
expect read("-1000.6").to_significant(4) == read("-1001")
expect read("0").to_significant(4) == read("0")

expect Fraction.from_float(0.1)?.text()
  == "0.1000000000000000055511151231257827021181583404541015625"

test "a finite float converts exactly" (number: F64) {
  match Fraction.from_float(number) {
    some(fraction) => expect fraction.to_float() == number
    none => expect not number.is_finite()
  }
}

test "arithmetic agrees with Ints" (a: i32, b: i32, places: u8) {
  x = Fraction.of(a).shifted(-Int(places))
  y = Fraction.of(b).shifted(-Int(places))
  expect x.minus(y).shifted(places).to_int() == Int(a) - b
  expect x.times(y).shifted(2 * Int(places)).to_int() == Int(a) * b
  expect x.is_below(y) == (a < b)
  expect Fraction.parse(x.text()) == x
}

expect read("0.75").gcd(read("-0.1")) == read("0.05") and read("0").gcd(read("4")) == read("4")

expect ["0.05", "0.5", "1", "-999.9", "1000"].map(text => read(text).whole_digits())
  == [-1, 0, 1, 3, 4]
