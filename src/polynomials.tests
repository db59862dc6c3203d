import ./helpers { exact }

test "the same sum is equal however it's written" {
  x = Polynomial.unknown(0)
  y = Polynomial.unknown(1)
  expect x.plus(y).times(x.minus(y)) == x.times(x).minus(y.times(y))
  expect x.minus(x.scaled(exact("0.15"))) == x.scaled(exact("0.85"))
  expect x.times(y).minus(y.times(x)).constant() == exact("0")
  expect x.constant() is none and x != y
}

expect Polynomial.unknown(0).scaled(exact("0.85")).is_rounded(2)
expect not Polynomial.unknown(0).scaled(exact("0.85")).is_rounded(1)
expect Polynomial.of(exact("4")).reciprocal() == exact("0.25")
expect Polynomial.of(exact("0")).reciprocal() is none

test "a sum is divided only by a term that cancels out of it" {
  x = Polynomial.unknown(0)
  y = Polynomial.unknown(1)
  expect x.times(y.plus(x)).over(x.scaled(exact("4"))) == y.plus(x).scaled(exact("0.25"))
  expect x.plus(y).over(each(x, x.plus(y), x.minus(x))) is none
}

expect Polynomial.unknown(0).scaled(exact("0.75")).plus(Polynomial.of(exact("2"))).grain()
  == exact("0.25")
