// Lays out a checked table as plain text.
import unicode
import unicode/wrapping
import ./examples { Checked }
import ./inputs { Input }
import ./numbers { decimal_digits }
import ./recipes { Unit }
import ./regions { Span }
import ./tables { Outcome, Row }
import ./wording { Style }

// A cell wraps at its commas to stay within these widths.
const condition_width = 20
const price_width = 46
const example_width = 32
const note_width = 80

pub fn render(checked: Checked, function: Str, inputs: [Input], unit: Unit) -> Text {
  rows = checked.table.rows
  style = Style { names: inputs.map(input => input.name), usual: usual_rounding(rows) }
  sections = [
    heading(function, inputs),
    grid(checked, inputs, style, unit),
    notes(checked, inputs, style),
  ]
  sections.join("\n")
}

fn heading(function: Str, inputs: [Input]) -> Text {
  var lines = List<List<Text>>()
  for input in inputs {
    lines.extend(stacked([[""], [input.name], wrap(listed(input, [input.range]), note_width)]))
  }

  "Prices from {function}, for orders within these ranges:\n{unicode.format_table(lines, [])}"
}

fn grid(checked: Checked, inputs: [Input], style: Style, unit: Unit) -> Text {
  rows = checked.table.rows

  // An input that never picks the row, such as a list price, needs no column.
  var axes = List<Size>()
  for axis, input in inputs {
    if rows.any(row => row.region.cells[axis] != [input.range]) { axes.push(axis) }
  }

  var titles: List<Text> = ["Row"]
  titles.extend(axes.map(axis => inputs[axis].name))
  titles.extend(["Price in {unit.name}", "Example order", "Costs"])

  var body = List<List<Text>>()
  for at, row in rows {
    example = checked.examples[at]
    var cells: List<List<Text>> = [["{at + 1}"]]
    for axis in axes {
      cells.push(wrap(condition(inputs[axis], row.region.cells[axis]), condition_width))
    }

    cells.push(price(row.outcome, style).flat_map(sentence => wrap(sentence, price_width)))
    cells.push(wrap(example_order(inputs, example.order), example_width))
    cells.push([if example.answer is :cents(_) { example.answer.text() } else { "-" }])
    body.extend(stacked(cells))
  }

  rule = List.filled_by(titles.size, column => {
    var width = unicode.display_width(titles[column])
    for line in body { width = max(width, unicode.display_width(line[column])) }
    "-".repeat(width)
  })

  alignments = List.filled(titles.size - 1, unicode.Align.left) + [unicode.Align.right]
  unicode.format_table([titles, rule] + body, alignments)
}

fn price(outcome: Outcome, style: Style) -> List<Text> {
  match outcome {
    :price(recipe) => wording.describe(recipe, style)
    :no_price(reason) => [
      "no price: {if reason.message.is_empty() { reason.error } else { reason.message }}",
    ]
  }
}

fn condition(input: Input, cell: [Span]) -> Text {
  if cell == [input.range] { return "any" }
  if input.values is :amounts(_) { return listed(input, cell) }

  left_out = List.filled_by(input.range.high + 1, Span.of)
    .filter(choice => not cell.any(span => span.has(choice.low)))
  if 3 * left_out.size <= input.range.high {
    "any but {listed(input, left_out)}"
  } else {
    listed(input, cell)
  }
}

fn listed(input: Input, spans: [Span]) -> Text {
  var parts = List<Text>()
  for span in spans {
    if input.values is :amounts(_) and not span.is_single() {
      parts.push("{input.label(span.low)} to {input.label(span.high)}")
      continue
    }

    for value in span.low..=span.high {
      label = input.label(value)
      parts.push(if label.words().first() == "any" { "'{label}'" } else { label })
    }
  }

  parts.join(", ")
}

// A word such as "lumber" speaks for itself, but 20 or True needs its name.
fn example_order(inputs: [Input], order: [Int]) -> Text {
  var parts = List<Text>()
  for axis, input in inputs {
    label = input.label(order[axis])
    parts.push(if input.argument(order[axis]) is :text(_) { label } else { "{input.name} {label}" })
  }

  parts.join(", ")
}

fn notes(checked: Checked, inputs: [Input], style: Style) -> Text {
  rows = checked.table.rows
  prices = rows.flat_map(row => price(row.outcome, style))

  var notes: List<Text> = [
    "Each order matches exactly one row. Work a price from left to right.",
    "Every example was checked by calling the original function.",
  ]
  if prices.any(words => words.contains("% of that") or words.contains("(that")) {
    notes.push("\"That\" is the amount so far, just before the clause that it's in.")
  }

  if rows.any(row => not row.outcome.roundings().is_empty()) {
    notes.push("Rounding is to the cent unless a row says otherwise.")
  }

  if rows.any(row => row.outcome.roundings().has(style.usual)) {
    notes.push("Plain \"rounded\" means {wording.rounding_words(style.usual)}.")
  }

  notes.extend(warnings(rows))
  if checked.drifts.first() is some(drift) {
    notes.push("In row {drift.row + 1}, {examples.contrast(drift.example, drift.by_hand, inputs)}.")
  }

  lines = notes.flat_map(
    note => wrapping.at_spaces(note, F64(note_width), word => F64(unicode.display_width(word)))
  )
  unicode.format_table(lines.map(line => [line]), [])
}

// A row that's at risk both ways is only named for its floats.
fn warnings(rows: [Row]) -> List<Text> {
  var floats = List<Text>(), decimals = List<Text>()
  for at, row in rows {
    risks = row.paths.filter_map(path => examples.risk_of(path, row))
    if risks.has(:float_rounding) or risks.has(:long_float) {
      floats.push("{at + 1}")
    } else if risks.has(:long_decimal) {
      decimals.push("{at + 1}")
    }
  }

  warning("uses floating point", floats) + warning("keeps only {decimal_digits} digits", decimals)
}

fn warning(cause: Str, row_numbers: [Text]) -> List<Text> {
  if row_numbers.is_empty() { return [] }

  noun = if row_numbers.size == 1 { "row" } else { "rows" }
  [
    "The register {cause} in {noun} {row_numbers.join(", ")}, so an amount that "
      + "falls exactly on a rounding boundary may go the other way there.",
  ]
}

// The first way of rounding to the nearest that the table uses.
fn usual_rounding(rows: [Row]) -> Round {
  modes = rows.flat_map(row => row.outcome.roundings())
  modes.first_where(mode => mode is :half_even | :half_up | :half_down) else :half_up
}

fn wrap(text: Str, width: Int) -> List<Text> {
  var lines = List<Text>()
  for piece in text.split_text(", ") {
    if edit lines.last() is some(line) {
      line.add(",")
      if unicode.display_width(line) + 1 + unicode.display_width(piece) < width {
        line.add(" {piece}")
        continue
      }
    }

    lines.push(piece)
  }

  lines
}

// Turns cells of several lines into lines of several cells.
fn stacked(cells: [List<Text>]) -> List<List<Text>> {
  height = cells.map(cell => cell.size).max() else 0
  List.filled_by(height, line => cells.map(cell => cell.get(line) else ""))
}
