// Sums of products, multiplied out, so that equal ones are `==` however they were written.
import ./fractions { Fraction }

// The factors are numbered unknowns, in order. A constant has none.
pub data Term { factors: List<Size>, coefficient: Fraction }

// Its terms are in the order of their factors, and none is zero.
pub type Polynomial { pub readonly terms: List<Term> }

pub fn Polynomial.of(value: Fraction) -> Polynomial {
  collected([Term { factors: [], coefficient: value }])
}

pub fn Polynomial.unknown(number: Size) -> Polynomial {
  Polynomial { terms: [Term { factors: [number], coefficient: Fraction.of(1) }] }
}

fn collected(take terms: List<Term>) -> Polynomial {
  terms.sort_with((a, b) => a.factors < b.factors)
  var sums = List<Term>()
  for term in take terms {
    if edit sums.last() is some(sum) and sum.factors == term.factors {
      sum.coefficient = sum.coefficient.plus(term.coefficient)
    } else {
      sums.push(term)
    }
  }

  sums.retain(term => term.coefficient.sign() != 0)
  Polynomial { terms: sums }
}

pub fn Polynomial.plus(self, other: Polynomial) -> Polynomial { collected(@terms + other.terms) }

pub fn Polynomial.minus(self, other: Polynomial) -> Polynomial {
  @plus(other.scaled(Fraction.of(-1)))
}

pub fn Polynomial.scaled(self, factor: Fraction) -> Polynomial { @times(Polynomial.of(factor)) }

pub fn Polynomial.times(self, other: Polynomial) -> Polynomial {
  collected(@terms.flat_map(a => other.terms.map(b => Term {
    factors: (a.factors + b.factors).sorted(),
    coefficient: a.coefficient.times(b.coefficient),
  })))
}

// Returns none unless the divisor is one term, whose unknowns all cancel out.
pub fn Polynomial.over(self, divisor: Polynomial) -> Polynomial? {
  [only] = divisor.terms else return none
  var terms = copy @terms
  for edit term in terms {
    term.coefficient = try term.coefficient.over(only.coefficient)
    for factor in only.factors { _ = term.factors.remove(try term.factors.find(factor)) }
  }

  collected(terms)
}

pub fn Polynomial.constant(self) -> Fraction? {
  match @terms {
    [] => Fraction.of(0)
    [term] if term.factors.is_empty() => term.coefficient
    else => none
  }
}

// Returns its value when every unknown is zero.
pub fn Polynomial.offset(self) -> Fraction {
  @terms.first_where(term => term.factors.is_empty())?.coefficient else Fraction.of(0)
}

// Returns 1 over it, if it's a constant other than zero.
pub fn Polynomial.reciprocal(self) -> Fraction? { Fraction.of(1).over(try @constant()) }

// Whenever the unknowns are whole, its value is a whole multiple of this.
pub fn Polynomial.grain(self) -> Fraction {
  var grain = Fraction.of(0)
  for term in @terms { grain = grain.gcd(term.coefficient) }
  grain
}

// Returns true if it needs no rounding to that many places whenever the unknowns are whole.
pub fn Polynomial.is_rounded(self, places: Int) -> Bool {
  @terms.all(term => term.coefficient.shifted(places).is_whole())
}
