// Short ways to write numbers and formulas in tests.
import ./boxes { Orders }
import ./formulas { Formula }
import ./fractions { Fraction }
import ./inputs { Scale }
import ./numbers { Number, Operator }
import ./paths
import ./python
import ./regions { Span }
import ./totals { Total }

pub fn span(low: i128, high: i128) -> Span { Span { low, high } }
pub fn box_of(spans: [Span]) -> Orders { Orders { spans } }
pub fn exact(text: Str) -> Fraction { Fraction.parse(text) else panic("not a decimal") }
pub fn amount(axis: Size) -> Formula { Formula.input(axis, Scale { kind: :whole, places: 0 }) }

// It's a float if it has a decimal point.
pub fn literal(text: Str) -> Formula {
  number = Number.nearest(if text.has('.') { :float } else { :whole }, exact(text))
  Formula.of(number else panic("too large"))
}

pub fn apply(left: Formula, operator: Operator, right: Formula) -> Formula {
  left.combined(operator, right) else panic("Python would raise an error")
}

pub fn rounded(formula: Formula, mode: Round, places: Int = 0) -> Formula {
  formula.rounded(mode, places) else panic("Python would raise an error")
}

// Returns the formula for a Python expression that has no branches.
pub fn formula_of(expression: Str) -> Formula {
  imports = "import math\nfrom decimal import Decimal"
  program = python.read("{imports}\ndef price(quantity, each):\n return {expression}", "price")
  found = paths.explore(program, inputs.parse_all(["quantity=1..500", "each=1..10000"]))
  if found[0].ending is :price(formula) { formula } else { panic("it has no price") }
}

pub const whole_box = box_of([span(1, 500), span(1, 10_000)])

pub fn totaled(first: Span, second: Span) -> Orders {
  box_of([first, second]).with_total(Total { first: 0, second: 1 })
}

pub type Few = Int where 0 <= it <= 6
pub type Percent = Int where 0 <= it <= 100

// Two short ranges, and a band that's some way along their totals.
pub data Patch { x: Few, x_width: Few, y: Few, y_width: Few, start: Percent, width: Few }

pub fn Patch.band(self) -> Span {
  low = @x * @y + ((@x + @x_width) * (@y + @y_width) - @x * @y) * @start / 100
  span(low, low + @width * @width)
}

pub fn Patch.box(self) -> Orders {
  totaled(span(@x, @x + @x_width), span(@y, @y + @y_width)).part(2, @band())
}

pub fn Patch.pairs(self) -> List<List<Int>> {
  count = @y_width + 1
  List.filled_by((@x_width + 1) * count, at => [@x + at / count, @y + at % count])
}

// Returns the pairs whose total is in the band.
pub fn Patch.orders(self) -> List<List<Int>> {
  @pairs().filter(order => @band().has(order[0] * order[1]))
}
