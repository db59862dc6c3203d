// Finds whether two amounts that grow by even steps always round alike, without trying each step.
//
// While one is never below the other, neither is its rounding. So they round alike at every step if
// their roundings add up to the same, and Euclid's algorithm finds such a sum however long it is.
import ./fractions { Fraction }

// Its value after n steps is start + slope × n.
pub data Line { start: Fraction, slope: Fraction }

const one = Fraction.of(1)
const half = Fraction.of(5).shifted(-1)

fn Line.at(self, steps: Fraction) -> Fraction { @start.plus(@slope.times(steps)) }

pub fn Line.after(self, steps: Fraction) -> Line { Line { ..self, start: @at(steps) } }
fn Line.moved(self, by: Fraction) -> Line { Line { ..self, start: @start.plus(by) } }

pub fn Line.scaled(self, factor: Fraction) -> Line {
  Line { start: @start.times(factor), slope: @slope.times(factor) }
}

fn Line.negated(self) -> Line { @scaled(one.negated()) }

// Compares their first `count` values, each rounded to a whole number.
pub fn round_alike(a: Line, b: Line, mode: Round, count: Fraction) -> Bool {
  if count.sign() <= 0 { return true }

  gap = Line { start: a.start.minus(b.start), slope: a.slope.minus(b.slope) }
  if a.keeps_its_sign(count) and b.keeps_its_sign(count) and gap.keeps_its_sign(count) {
    return a.rounded_sum(mode, count) == b.rounded_sum(mode, count)
  }

  middle = count.times(half).rounded(:floor)
  round_alike(a, b, mode, middle)
    and round_alike(a.after(middle), b.after(middle), mode, count.minus(middle))
}

fn Line.keeps_its_sign(self, count: Fraction) -> Bool {
  @start.sign() * @at(count.minus(one)).sign() >= 0
}

// The line has to keep its sign.
fn Line.rounded_sum(self, mode: Round, count: Fraction) -> Fraction {
  if mode is not :floor | :ceiling and @start.plus(@at(count.minus(one))).sign() < 0 {
    return @negated().rounded_sum(mode, count).negated()
  }

  match mode {
    :floor | :down => @floor_sum(count)
    :ceiling | :up => @ceiling_sum(count)
    :half_up => @moved(half).floor_sum(count)
    :half_down => @moved(half.negated()).ceiling_sum(count)

    // It goes up by one at 1.5, 3.5 and so on, and also just after 0.5, 2.5 and so on.
    :half_even => {
      to_even = @moved(half).scaled(half).floor_sum(count)
      to_even.plus(@moved(half.negated()).scaled(half).ceiling_sum(count))
    }
  }
}

fn Line.ceiling_sum(self, count: Fraction) -> Fraction { @negated().floor_sum(count).negated() }

// The sum is the number of whole points under the line. Once its whole part is taken out, it's
// flatter than 1, so the points that are left make fewer rows than columns, and are counted by row.
fn Line.floor_sum(self, count: Fraction) -> Fraction {
  whole = Line { start: @start.rounded(:floor), slope: @slope.rounded(:floor) }
  sum = whole.start.plus(whole.at(count.minus(one))).times(count).times(half)

  rest = Line { start: @start.minus(whole.start), slope: @slope.minus(whole.slope) }
  top = rest.at(count)
  rows = top.rounded(:floor)
  if rows.sign() == 0 { return sum }

  slope = one.over(rest.slope) else panic("a level line under 1 has no rows")
  sum.plus(Line { start: top.minus(rows).times(slope), slope }.floor_sum(rows))
}
