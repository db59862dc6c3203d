// Lays out a sheet as plain text, under its ranges and above its notes.
import unicode
import unicode/wrapping
import ./examples
import ./inputs { Input }
import ./numbers { decimal_digits }
import ./recipes { Unit }
import ./sheets { Cell, Entry, Sheet, listed, wrap }
import ./tables { Row }
import ./wording

const note_width = 80

pub fn render(sheet: Sheet, function: Str) -> Text {
  [heading(function, sheet.key.inputs), grid(sheet), notes(sheet)].join("\n")
}

fn heading(function: Str, inputs: [Input]) -> Text {
  var lines = List<List<Text>>()
  for input in inputs {
    lines.extend(stacked([[""], [input.name], wrap(listed(input, [input.range]), note_width)]))
  }

  "Prices from {function}, for orders within these ranges:\n{unicode.format_table(lines, [])}"
}

fn grid(sheet: Sheet) -> Text {
  var titles: List<Text> = ["Row"]
  titles.extend(sheet.key.columns)
  titles.extend(["Price in {sheet.key.unit.name}", "Example order", "Costs"])

  var body = List<List<Text>>()
  for at, entry in sheet.entries {
    var cells: List<Cell> = [["{at + 1}"]]
    cells.extend(entry.conditions)
    cells.extend([entry.price, entry.example, [entry.cost]])
    body.extend(stacked(cells))
  }

  // A column is measured as it's printed, since format_table replaces control characters.
  rule = List.filled_by(titles.size, column => {
    printed = unicode.format_table(body.map(line => [line[column]]), [])
    var width = unicode.display_width(titles[column])
    for line in printed.lines() { width = max(width, unicode.display_width(line)) }
    "-".repeat(width)
  })

  alignments = List.filled(titles.size - 1, unicode.Align.left) + [unicode.Align.right]
  unicode.format_table([titles, rule] + body, alignments)
}

fn notes(sheet: Sheet) -> Text {
  rows = sheet.checked.table.rows

  var notes: List<Text> = [
    "Each order matches exactly one row. Work a price from left to right.",
    "Every example was checked by calling the original function.",
  ]
  if sheet.entries.any(says_that) {
    notes.push("\"That\" is the amount so far, just before the clause that it's in.")
  }

  if rows.any(row => not row.outcome.roundings().is_empty()) {
    notes.push("Rounding is to {plain_step(sheet.key.unit)} unless a row says otherwise.")
  }

  if sheet.key.plain_rounding is some(mode) {
    notes.push("Plain \"rounded\" means {wording.rounding_words(mode)}.")
  }

  notes.extend(warnings(rows))
  if sheet.checked.drifts.first() is some(drift) {
    contrast = examples.contrast(drift.example, drift.by_hand, sheet.key.inputs)
    notes.push("In row {drift.row + 1}, {contrast}.")
  }

  lines = notes.flat_map(
    note => wrapping.at_spaces(note, F64(note_width), word => F64(unicode.display_width(word)))
  )
  unicode.format_table(lines.map(line => [line]), [])
}

// A row in cents may round a count of boxes, and "to the cent" would leave that two decimal places.
table plain_step(unit: Unit) -> Str {
  :cents   => "a whole number"
  :dollars => "the cent"
}

const between_words = ascii_set(" ,;()")

fn says_that(entry: Entry) -> Bool {
  entry.cost != "-" and entry.price.any(line => line.split_in(between_words).has("that"))
}

// A row that's at risk both ways is only named for its floats.
fn warnings(rows: [Row]) -> List<Text> {
  var floats = List<Text>(), decimals = List<Text>()
  for at, row in rows {
    risks = row.paths.filter_map(path => examples.risk_of(path, row))
    if risks.has(:float_rounding) or risks.has(:long_float) {
      floats.push("{at + 1}")
    } else if risks.has(:long_decimal) {
      decimals.push("{at + 1}")
    }
  }

  warning("uses floating point", floats) + warning("keeps only {decimal_digits} digits", decimals)
}

fn warning(cause: Str, row_numbers: [Text]) -> List<Text> {
  if row_numbers.is_empty() { return [] }

  noun = if row_numbers.size == 1 { "row" } else { "rows" }
  [
    "The register {cause} in {noun} {row_numbers.join(", ")}, so an amount that "
      + "falls exactly on a rounding boundary may go the other way there.",
  ]
}

// Turns cells of several lines into lines of several cells.
fn stacked(cells: [Cell]) -> List<List<Text>> {
  height = cells.map(cell => cell.size).max() else 0
  List.filled_by(height, line => cells.map(cell => cell.get(line) else ""))
}
