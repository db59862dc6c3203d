import ./helpers { exact }

fn times(slope: Str) -> Line { Line { start: Fraction.of(0), slope: exact(slope) } }

test "two lines round alike until the first step that parts them" {
  // After 10 steps they're at 1234.45 and 1234.5.
  expect round_alike(times("123.445"), times("123.45"), :half_up, exact("10"))
  expect not round_alike(times("123.445"), times("123.45"), :half_up, exact("11"))
}

test "a range may be far too long to try" {
  (third, two_more) = (times("0.{"3".repeat(30)}"), times("0.{"3".repeat(32)}"))
  expect round_alike(third, two_more, :half_even, Fraction.of(1).shifted(29))
  expect not round_alike(third, two_more, :half_even, Fraction.of(1).shifted(30))
}

type Twelfths = Int where -60 <= it <= 60
type Nudge = Int where -6 <= it <= 6
type Count = Int where 0 <= it <= 40

// These make many ties.
fn twelfths(count: Int) -> Fraction {
  Fraction.of(count).over(Fraction.of(12)) else panic("12 isn't zero")
}

test "it agrees with rounding each step" (
  start: Twelfths,
  slope: Twelfths,
  start_nudge: Nudge,
  slope_nudge: Nudge,
  mode: Round,
  count: Count,
) {
  a = Line { start: twelfths(start), slope: twelfths(slope) }
  b = Line {
    start: a.start.plus(Fraction.of(start_nudge).shifted(-2)),
    slope: a.slope.plus(Fraction.of(slope_nudge).shifted(-3)),
  }

  steps = List.filled_by(count, step => Fraction.of(step))
  expect round_alike(a, b, mode, Fraction.of(count))
    == steps.all(step => a.at(step).rounded(mode) == b.at(step).rounded(mode))
}
