// Exact fractions of any size, since Python's ints have no limit and staff don't work in binary.
import big { Integer }

// It's kept in lowest terms with a positive denominator, so `==` compares values.
pub type Fraction { numerator: Integer, denominator: Integer }

pub fn Fraction.of(number: i128) -> Fraction { Fraction.whole(Integer.from_i128(number)) }

fn Fraction.whole(take numerator: Integer) -> Fraction {
  Fraction { numerator, denominator: Integer.from_int(1) }
}

fn reduced(numerator: Integer, denominator: Integer) -> Fraction {
  common = Integer.from_sign_and_magnitude(
    denominator.negative,
    numerator.magnitude.gcd(denominator.magnitude),
  )
  Fraction {
    numerator: quotient(numerator, common, :down),
    denominator: quotient(denominator, common, :down),
  }
}

fn quotient(dividend: Integer, divisor: Integer, mode: Round) -> Integer {
  dividend.div_rounded(divisor, mode) else panic("a denominator is never zero")
}

fn power(base: Int, exponent: Int) -> Fraction {
  size = Integer.from_int(base).pow(exponent.abs())
  if exponent >= 0 { return Fraction.whole(size) }
  Fraction { numerator: Integer.from_int(1), denominator: size }
}

// Reads a plain decimal, such as 12, -0.5 or 19.99.
pub fn Fraction.parse(text: Str) -> Fraction? {
  (whole, rest) = text.cut('.')
  places = rest else ""
  if not places.bytes.all(byte => byte.is_digit()) { return none }
  Fraction.whole(try Integer.parse_decimal("{whole}{places}")).shifted(-places.size)
}

// Returns the float's exact value, or none for an infinity or a NaN.
pub fn Fraction.from_float(number: F64) -> Fraction? {
  (mantissa, exponent) = number.frexp()
  Fraction.whole(try Integer.from_float(mantissa * F64(1 << 53))).times(power(2, exponent - 53))
}

// Returns the nearest float, or none if that's infinite.
pub fn Fraction.to_float(self) -> F64? { @numerator.divide_to_float(@denominator) }

pub fn Fraction.sign(self) -> Int { @numerator.sign() }
pub fn Fraction.is_whole(self) -> Bool { @denominator.to_int() == 1 }

pub fn Fraction.to_int(self) -> Int? {
  if @is_whole() { @numerator.to_int() } else { none }
}

pub fn Fraction.to_i128(self) -> i128? {
  if @is_whole() { @numerator.to_i128() } else { none }
}

pub fn Fraction.is_below(self, other: Fraction) -> Bool {
  @numerator.mul(other.denominator).compare(other.numerator.mul(@denominator)) < 0
}

pub fn Fraction.negated(self) -> Fraction { Fraction { ..self, numerator: @numerator.neg() } }

pub fn Fraction.abs(self) -> Fraction { Fraction { ..self, numerator: @numerator.abs() } }

pub fn Fraction.plus(self, other: Fraction) -> Fraction {
  reduced(
    @numerator.mul(other.denominator).add(other.numerator.mul(@denominator)),
    @denominator.mul(other.denominator),
  )
}

pub fn Fraction.minus(self, other: Fraction) -> Fraction { @plus(other.negated()) }

pub fn Fraction.times(self, other: Fraction) -> Fraction {
  reduced(@numerator.mul(other.numerator), @denominator.mul(other.denominator))
}

pub fn Fraction.over(self, divisor: Fraction) -> Fraction? {
  if divisor.sign() == 0 { return none }
  reduced(@numerator.mul(divisor.denominator), @denominator.mul(divisor.numerator))
}

// Returns the largest fraction that both are whole multiples of, or zero if both are zero.
pub fn Fraction.gcd(self, other: Fraction) -> Fraction {
  left = @numerator.mul(other.denominator).magnitude
  right = other.numerator.mul(@denominator).magnitude
  reduced(left.gcd(right).to_integer(), @denominator.mul(other.denominator))
}

// Moves the decimal point to the right.
pub fn Fraction.shifted(self, places: Int) -> Fraction {
  if places == 0 { self } else { @times(power(10, places)) }
}

pub fn Fraction.rounded(self, mode: Round, places: Int = 0) -> Fraction {
  scaled = @shifted(places)
  Fraction.whole(quotient(scaled.numerator, scaled.denominator, mode)).shifted(-places)
}

// Rounds to a number of significant digits, with ties going to the even one.
pub fn Fraction.to_significant(self, digits: Int) -> Fraction {
  @rounded(:half_even, digits - @whole_digits())
}

// Returns how many digits come before the point. That's 0 for 0.5, and -1 for 0.05.
pub fn Fraction.whole_digits(self) -> Int {
  size = @abs()
  estimate = size.numerator.decimal().size - @denominator.decimal().size
  if size.is_below(power(10, estimate)) { estimate } else { estimate + 1 }
}

// Returns how many places it takes to write as a decimal, or none if the digits never end.
pub fn Fraction.decimal_places(self) -> Int? {
  for places in 0..@denominator.magnitude.bit_length() {
    if @shifted(places).is_whole() { return places }
  }

  none
}

// Writes it as a decimal with at least `min_places`, or as in 2/3 if the digits never end.
pub fn Fraction.text(self, min_places: Int = 0) -> Text {
  needed = @decimal_places() else return "{@numerator}/{@denominator}"
  places = max(needed, min_places)
  if places == 0 { return "{@numerator}" }

  digits = @shifted(places).numerator.abs().decimal().pad_start(places + 1, '0')
  sign = if @sign() < 0 { "-" } else { "" }
  "{sign}{digits[..digits.size - places]}.{digits[digits.size - places..]}"
}
