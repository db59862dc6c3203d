import ./helpers { exact }

expect exact("0.1").plus(exact("0.2")) == exact("0.30")
expect exact("-0.05").text() == "-0.05" and exact("12").text(2) == "12.00"
expect Fraction.of(2).over(Fraction.of(-3))?.text() == "-2/3"
expect Fraction.of(2).over(Fraction.of(0)) is none
expect Fraction.parse(each("", ".", "-", ".-5", "1.2.3", "1e5", " 1")) is none

expect exact("2.5").rounded(:half_even) == exact("2")
  and exact("2.5").rounded(:half_up) == exact("3")

expect exact("-1.234").rounded(:floor, 2) == exact("-1.24")
expect exact("1250").rounded(:half_even, -2) == exact("1200")
expect exact("0.0999951").to_significant(4) == exact("0.1")
expect exact("-1000.6").to_significant(4) == exact("-1001")
expect exact("0").to_significant(4) == exact("0")

expect Fraction.from_float(0.1)?.text()
  == "0.1000000000000000055511151231257827021181583404541015625"

test "a finite float converts exactly" (number: F64) {
  match Fraction.from_float(number) {
    some(fraction) => expect fraction.to_float() == number
    none => expect not number.is_finite()
  }
}

test "arithmetic agrees with Ints" (a: i32, b: i32, places: u8) {
  x = Fraction.of(a).shifted(-Int(places))
  y = Fraction.of(b).shifted(-Int(places))
  expect x.minus(y).shifted(places).to_int() == Int(a) - b
  expect x.times(y).shifted(2 * Int(places)).to_int() == Int(a) * b
  expect x.is_below(y) == (a < b)
  expect Fraction.parse(x.text()) == x
}

expect exact("0.75").gcd(exact("-0.1")) == exact("0.05")
  and exact("0").gcd(exact("4")) == exact("4")

expect ["0.05", "0.5", "1", "-999.9", "1000"].map(text => exact(text).whole_digits())
  == [-1, 0, 1, 3, 4]
