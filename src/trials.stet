// Picks orders from each path, and asks the original function what they cost.
import random
import ./fractions { Fraction }
import ./inputs { Input, Scalar }
import ./numbers { Number }
import ./paths { Path }
import ./python { Reply }
import ./recipes { Unit }
import ./regions { Span }
import ./syntax { Constant }
import ./tables { Table }

pub type Answer = cents(Fraction) | no_price(Text) | other(Text)

// The original function's answer for each order that was tried.
pub type Answers = Map<List<Int>, Answer>

const scattered_orders = 5

// The first is the easiest to work by hand. The ends are where a wrong threshold would show, and
// the rest are seldom round numbers, so that they try the rounding.
pub fn orders_for(path: Path, inputs: [Input]) -> List<List<Int>> {
  var orders: List<List<Int>> = [
    List.filled_by(inputs.size, axis => match inputs[axis].values {
      :choices(_) => Int(path.box.spans[axis].low)
      :amounts(_) => round_number_in(path.box.spans[axis])
    }),
    path.box.spans.map(span => Int(span.low)),
    path.box.spans.map(span => Int(span.high)),
  ]

  var generator = random.new(1)
  for _ in 0..scattered_orders {
    orders.push_unique(path.box.spans.map(span => {
      Int(span.low + (span.high - span.low) * generator.below(1_000_001) / 1_000_000)
    }))
  }

  orders
}

// Aims for a typical size, such as 20 in 1..500, where the middle would be a huge order.
fn round_number_in(span: Span) -> Int {
  (low, high) = (Int(span.low), Int(span.high))
  if high < 1 { return high }

  typical = max(low, 1).isqrt() * high.isqrt()
  unit = 10.pow("{typical}".size - 1)
  candidate = typical - typical % unit
  if span.has(candidate) { candidate } else { low }
}

pub fn ask(source: [u8], function: Str, inputs: [Input], table: Table, unit: Unit) -> Answers {
  paths = table.rows.flat_map(row => row.paths)
  orders = Set.of(paths.flat_map(path => orders_for(path, inputs))).keys()
  calls = orders.map(
    order => List.filled_by(inputs.size, axis => constant_of(inputs[axis].argument(order[axis])))
  )
  replies = python.call(source, function, inputs.map(input => input.name), calls)

  var answers = Answers()
  for at, order in orders { answers[order] = answer_of(replies[at], unit) }
  answers
}

fn constant_of(argument: Scalar) -> Constant {
  match argument {
    :number(number) => :number(number.kind, number.value.text())
    :text(text) => :text(text)
    :flag(flag) => :flag(flag)
    :nothing => :nothing
  }
}

fn answer_of(reply: Reply, unit: Unit) -> Answer {
  match reply {
    :returned(:number(kind, digits)) => {
      value = Fraction.parse(digits) else panic("python.py writes plain decimals")
      :cents(whole_cents(Number { kind, value }, unit))
    }
    :returned(:nothing) => :no_price("None")
    :returned(_) => :other("something that isn't a number")
    :raised(error) => :no_price(error)
    :other(result) => :other(result)
  }
}

// A function that leaves a fraction of a cent is taken to mean the nearest, with halves going up.
pub fn whole_cents(result: Number, unit: Unit) -> Fraction {
  result.as_written().shifted(unit.places).rounded(:half_up)
}

pub fn Answer.text(self) -> Text {
  match self {
    :cents(cents) if cents.sign() < 0 => "-${cents.negated().shifted(-2).text(2)}"
    :cents(cents) => "${cents.shifted(-2).text(2)}"
    :no_price(text) | :other(text) => text
  }
}
