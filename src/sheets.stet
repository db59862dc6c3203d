// Puts a checked table into words, and reads them back.
import unicode
import ./agreement
import ./examples { Checked, Example }
import ./fractions { Fraction }
import ./inputs { Input }
import ./reading { Key }
import ./recipes { Unit }
import ./regions { Region, Span, is_within, matches }
import ./syntax { Refusal }
import ./tables { Outcome, Row }
import ./totals { any_total }
import ./wording { Style }

// A cell wraps at its commas to stay within these widths.
const condition_width = 20
const price_width = 46
const example_width = 32

// The lines of one cell.
pub type Cell = List<Text>

// A row as it's printed. It has a condition for each of the key's columns.
pub data Entry { conditions: List<Cell>, price: Cell, example: Cell, cost: Text }

pub type Sheet {
  pub readonly checked: Checked,
  pub readonly key: Key,
  pub readonly entries: List<Entry>,
}
  claim @entries.size == @checked.table.rows.size
  // Every order within the ranges matches exactly one row's conditions, as they're worded.
  claim every order: List<Int> {
    if is_within(order, @checked.table.ranges) {
      @entries.count(entry => is_for(entry, order, @key)) == 1
    }
  }
  // The order that a row shows is its checked example, which is within the ranges.
  claim every at, entry in @entries { shows(entry, @checked.examples[at], @key) }

spec fn is_for(entry: Entry, order: [Int], key: Key) -> Bool {
  entry.orders(key) is some(region) and matches(region, order)
}

// The example matches the row's conditions. Its answer is both the cost that's shown and what the
// price's words work out to, or else the row has neither a price nor a cost.
spec fn shows(entry: Entry, example: Example, key: Key) -> Bool {
  entry.order(key) == example.order and is_for(entry, example.order, key) and match example.answer {
    :cents(cents) =>
      entry.worked_out(example.order, key) == cents and reading.cost(entry.cost) == cents
    :no_price(_) | :other(_) => entry.has_no_price()
  }
}

// These read a cell from one line to the next.
fn Entry.orders(self, key: Key) -> Region? { key.region(@conditions.map(cell => cell.join(" "))) }
fn Entry.order(self, key: Key) -> List<Int>? { key.order(@example.join(" ")) }
fn Entry.has_no_price(self) -> Bool { @price.join(" ").starts_with("no price") and @cost == "-" }

fn Entry.worked_out(self, order: [Int], key: Key) -> Fraction? {
  key.work_out(@price.join(" "), order)
}

pub fn Sheet.of(
  take checked: Checked,
  inputs: [Input],
  unit: Unit,
  is_short: Bool = false,
) -> Sheet {
  claim if succeeds { identical(result.checked, old checked) }
  claim if succeeds { result.key.inputs == inputs and result.key.unit == unit }

  rows = checked.table.rows
  style = Style { names: inputs.map(input => input.name), usual: usual_rounding(rows) }
  axes = deciding_axes(rows, inputs)
  is_explained = rows.any(row => row.outcome.roundings().has(style.usual))
  key = Key(inputs, titles(rows, inputs, axes), unit, if is_explained { style.usual } else { none })

  var entries = List<Entry>()
  for at, row in rows {
    invariant entries.size == at

    invariant every order: List<Int> {
      entries.count(entry => is_for(entry, order, key))
        == rows[..at].count(each => matches(each.region, order))
    }

    example = checked.examples[at]
    entry = write(row, example, inputs, axes, style)
    if not reads_back(entry, key, row.region, example) {
      fail Refusal {
        line: row.paths[0].line,
        reason: "the check failed: row {at + 1} would be misread",
      }
    }

    entries.push(if is_short { shortened(entry, row, example, key, style) } else { entry })
  }

  Sheet { checked, key, entries }
}

fn reads_back(entry: Entry, key: Key, region: Region, example: Example) -> Bool {
  claim if result { entry.orders(key) == region }
  claim if result and matches(region, example.order) { shows(entry, example, key) }

  entry.orders(key) == region and entry.order(key) == example.order and match example.answer {
    :cents(cents) =>
      entry.worked_out(example.order, key) == cents and reading.cost(entry.cost) == cents
    :no_price(_) | :other(_) => entry.has_no_price()
  }
}

// A row keeps its digits unless the short ones are sure to give each of its orders the same cost.
fn shortened(full: Entry, row: Row, example: Example, key: Key, style: Style) -> Entry {
  claim identical(result, full) or reads_back(result, key, row.region, example)

  short = Entry { ..full, price: price_cell(row.outcome, Style { ..style, is_short: true }) }
  if short == full or not reads_back(short, key, row.region, example) { return full }
  if costs_the_same(full, short, row, key) { short } else { full }
}

fn costs_the_same(full: Entry, short: Entry, row: Row, key: Key) -> Bool {
  [some(a), some(b)] = [full, short].map(entry => key.price(entry.price.join(" "))) else {
    panic("both prices were read back")
  }

  row.paths.all(path => agreement.always_agree(a, b, path.box))
}

// An input that never picks the row, such as a list price, needs no column.
fn deciding_axes(rows: [Row], inputs: [Input]) -> List<Size> {
  var axes = List<Size>()
  for axis, input in inputs {
    if rows.any(row => row.region.cells[axis] != [input.range]) { axes.push(axis) }
  }

  axes
}

fn titles(rows: [Row], inputs: [Input], axes: [Size]) -> List<Text> {
  names = axes.map(axis => inputs[axis].name)
  total = rows[0].region.total else return names
  names + ["{inputs[total.first].name} × {inputs[total.second].name}"]
}

fn write(row: Row, example: Example, inputs: [Input], axes: [Size], style: Style) -> Entry {
  var conditions = axes.map(axis => condition(inputs[axis], row.region.cells[axis]))
  if row.region.total is some(total) {
    places = inputs[total.first].places() + inputs[total.second].places()
    conditions.push(row.region.cells[inputs.size].map(each => band(each, places)).join(", "))
  }

  Entry {
    conditions: conditions.map(words => wrap(words, condition_width)),
    price: price_cell(row.outcome, style),
    example: wrap(example_order(inputs, example.order), example_width),
    cost: if example.answer is :cents(_) { example.answer.text() } else { "-" },
  }
}

fn price_cell(outcome: Outcome, style: Style) -> Cell {
  price(outcome, style).flat_map(sentence => wrap(sentence, price_width))
}

fn price(outcome: Outcome, style: Style) -> List<Text> {
  match outcome {
    :price(recipe) => wording.describe(recipe, style)
    :no_price(reason) => {
      message = unicode.words(reason.message).join(" ")
      ["no price: {if message.is_empty() { reason.error } else { message }}"]
    }
  }
}

fn condition(input: Input, cell: [Span]) -> Text {
  if cell == [input.range] { return "any" }
  if input.values is :amounts(_) { return listed(input, cell) }

  left_out = List
    .filled_by(Int(input.range.high) + 1, at => Span.of(at))
    .filter(choice => not cell.any(span => span.has(choice.low)))
  if 3 * left_out.size <= input.range.high {
    "any but {listed(input, left_out)}"
  } else {
    listed(input, cell)
  }
}

fn band(span: Span, places: Size) -> Text {
  low = Fraction.of(span.low).shifted(-places).text(places)
  high = Fraction.of(span.high).shifted(-places).text(places)
  match (span.low != any_total.low, span.high != any_total.high) {
    (false, false) => "any"
    (false, true) => "up to {high}"
    (true, false) => "{low} or more"
    (true, true) => if span.is_single() { low } else { "{low} to {high}" }
  }
}

pub fn listed(input: Input, spans: [Span]) -> Text {
  var parts = List<Text>()
  for span in spans {
    if input.values is :amounts(_) and not span.is_single() {
      parts.push("{input.label(span.low)} to {input.label(span.high)}")
      continue
    }

    for value in span.low..=span.high {
      label = input.label(value)
      parts.push(if label.words().first() == "any" { "'{label}'" } else { label })
    }
  }

  parts.join(", ")
}

// A word such as "lumber" speaks for itself, but 20 or True needs its name.
fn example_order(inputs: [Input], order: [Int]) -> Text {
  var parts = List<Text>()
  for axis, input in inputs {
    label = input.label(order[axis])
    parts.push(if input.argument(order[axis]) is :text(_) { label } else { "{input.name} {label}" })
  }

  parts.join(", ")
}

// The first way of rounding to the nearest that the table uses.
fn usual_rounding(rows: [Row]) -> Round {
  modes = rows.flat_map(row => row.outcome.roundings())
  modes.first_where(mode => mode is :half_even | :half_up | :half_down) else :half_up
}

pub fn wrap(text: Str, width: Int) -> Cell {
  var lines = List<Text>()
  for piece in text.split_text(", ") {
    if edit lines.last() is some(line) {
      line.add(",")
      if unicode.display_width(line) + 1 + unicode.display_width(piece) < width {
        line.add(" {piece}")
        continue
      }
    }

    lines.push(piece)
  }

  lines
}
