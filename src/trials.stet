// Picks orders from each path, and asks the original function what they cost.
import random
import ./fractions { Fraction }
import ./inputs { Input, Scalar }
import ./numbers { Number }
import ./paths { Path }
import ./python { Reply }
import ./recipes { Unit }
import ./regions { Span }
import ./syntax { Constant }
import ./tables { Row, Table }
import ./totals { any_total }

pub type Answer = cents(Fraction) | no_price(Text) | other(Text)

// The original function's answer for each order that was tried.
pub type Answers = Map<List<Int>, Answer>

// An order to try, and the position in its row of the path that it takes.
pub data Trial { path: Size, order: List<Int> }

const scattered_orders = 5
const orders_near_a_limit = 5

// They come in the order in which they'd make good examples.
pub fn for_row(row: Row, inputs: [Input]) -> List<Trial> {
  var trials = favorites(row, inputs).map(order => Trial {
    path: row.paths.find_where(path => path.box.has(order)) else panic("a row has a stray order"),
    order,
  })

  for at, path in row.paths {
    for order in orders_for(path, inputs) { trials.push(Trial { path: at, order }) }
  }

  trials
}

// Disputes arise near a limit on the total. With no limit, a total may still have cut up the row,
// and left its round order on a later path.
fn favorites(row: Row, inputs: [Input]) -> List<List<Int>> {
  total = row.paths[0].box.total else return []
  band = row.region.cells.get(inputs.size)?.first() else any_total
  if band == any_total { return [round_order(row.paths[0], inputs)] }

  limit = if band.low == any_total.low { band.high } else { band.low }
  var orders = row.paths.flat_map(path => path.box.nearest(limit, orders_near_a_limit)).sorted()
  orders.sort_by(order => (total.in_order(order) - limit).abs())
  orders.truncate(orders_near_a_limit)
  orders
}

// The first is the easiest to work by hand. The ends are where a wrong threshold would show, and
// the rest are seldom round numbers, so that they try the rounding.
fn orders_for(path: Path, inputs: [Input]) -> List<List<Int>> {
  box = path.box.tight()
  var orders: List<List<Int>> = [
    box.moved_inside(round_order(path, inputs)),
    box.lowest(),
    box.highest(),
  ]
  if box.total is not none {
    band = box.spans[box.last_axis()]
    orders.extend(box.nearest(band.low, 1) + box.nearest(band.high, 1))
  }

  var generator = random.new(1)
  for _ in 0..scattered_orders {
    orders.push_unique(box.moved_inside(box.without_total().spans.map(span => {
      Int(span.low + (span.high - span.low) * generator.below(1_000_001) / 1_000_000)
    })))
  }

  orders
}

fn round_order(path: Path, inputs: [Input]) -> List<Int> {
  List.filled_by(inputs.size, axis => match inputs[axis].values {
    :choices(_) => Int(path.box.spans[axis].low)
    :amounts(_) => round_number_in(path.box.spans[axis])
  })
}

// Aims for a typical size, such as 20 in 1..500, where the middle would be a huge order.
fn round_number_in(span: Span) -> Int {
  (low, high) = (Int(span.low), Int(span.high))
  if high < 1 { return high }

  typical = max(low, 1).isqrt() * high.isqrt()
  unit = 10.pow("{typical}".size - 1)
  candidate = typical - typical % unit
  if span.has(candidate) { candidate } else { low }
}

pub fn ask(source: [u8], function: Str, inputs: [Input], table: Table, unit: Unit) -> Answers {
  tried = table.rows.flat_map(row => for_row(row, inputs))
  orders = Set.of(tried.map(trial => trial.order)).keys()
  calls = orders.map(
    order => List.filled_by(inputs.size, axis => constant_of(inputs[axis].argument(order[axis])))
  )
  replies = python.call(source, function, inputs.map(input => input.name), calls)

  var answers = Answers()
  for at, order in orders { answers[order] = answer_of(replies[at], unit) }
  answers
}

fn constant_of(argument: Scalar) -> Constant {
  match argument {
    :number(number) => :number(number.kind, number.value.text())
    :text(text) => :text(text)
    :flag(flag) => :flag(flag)
    :nothing => :nothing
  }
}

fn answer_of(reply: Reply, unit: Unit) -> Answer {
  match reply {
    :returned(:number(kind, digits)) => {
      value = Fraction.parse(digits) else panic("constants.py writes plain decimals")
      :cents(whole_cents(Number { kind, value }, unit))
    }
    :returned(:nothing) => :no_price("None")
    :returned(_) => :other("something that isn't a number")
    :raised(error) => :no_price(error)
    :other(result) => :other(result)
  }
}

// A function that leaves a fraction of a cent is taken to mean the nearest, with halves going up.
pub fn whole_cents(result: Number, unit: Unit) -> Fraction {
  result.as_written().shifted(unit.places).rounded(:half_up)
}

pub fn Answer.text(self) -> Text {
  match self {
    :cents(cents) if cents.sign() < 0 => "-${cents.negated().shifted(-2).text(2)}"
    :cents(cents) => "${cents.shifted(-2).text(2)}"
    :no_price(text) | :other(text) => text
  }
}
