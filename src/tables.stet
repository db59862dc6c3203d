// Merges paths with the same outcome into the rows of a table.
import ./paths { Path }
import ./polynomials { Polynomial }
import ./recipes { Recipe, Unit, Unknowns }
import ./regions { Region, Span, covers_once, matches, matches_exactly_one }

pub data Row { region: Region, recipe: Recipe, paths: List<Path> }

pub type Table { pub readonly ranges: List<Span>, pub readonly rows: List<Row> }
  // Every order within the declared ranges matches exactly one row.
  claim every order: List<Int> {
    if regions.is_within(order, @ranges) { @rows.count(row => matches(row.region, order)) == 1 }
  }

// Some paths, by their positions, and the orders that take them.
type Part { region: Region, members: List<Size> }

pub fn Table.of(paths: [Path], ranges: [Span], unit: Unit) -> Table {
  claim result.ranges == ranges

  var unknowns = Unknowns.new()
  recipes = paths.map(path => Recipe.of(path.price, path.box, unit, edit unknowns))

  var alike = Map<Polynomial, List<Part>>()
  for at, path in paths {
    alike.get_or_insert(recipes[at].meaning(), [])
      .push(Part { region: Region.of(path.box), members: [at] })
  }

  var rows = alike.values().flat_map(parts => fewest(parts, ranges.size)).map(part => Row {
    region: part.region,
    recipe: recipes[part.members[0]],
    paths: part.members.map(at => paths[at]),
  })

  rows.sort_by(row => row.region.cells.map(cell => cell.map(span => (span.low, span.high))))

  if not covers_once(rows.map(row => row.region), ranges) {
    panic("the rows overlap or leave a gap")
  }

  Table { ranges, rows }
}

// How far parts merge depends on which axis goes first, so each gets a turn. The last axis is tried
// first, and wins a tie, which keeps a customer's rows together.
fn fewest(parts: [Part], axis_count: Size) -> List<Part> {
  var best = copy parts
  for first in reverse 0..axis_count {
    merged = merge_fully(parts, first, axis_count)
    if merged.size < best.size { best = merged }
  }

  best
}

fn merge_fully(parts: [Part], first: Size, axis_count: Size) -> List<Part> {
  var merged = copy parts
  loop {
    before = merged.size
    for turn in 0..axis_count {
      merged = merge_along((first - turn).floor_mod(axis_count), merged)
    }

    if merged.size == before { return merged }
  }
}

// Merges the parts that differ on no other axis.
fn merge_along(axis: Size, take parts: List<Part>) -> List<Part> {
  var by_other_cells = Map<Region, Part>()
  for part in take parts {
    var others = copy part.region
    others.cells[axis] = []
    edit merged = by_other_cells.get_or_insert(others, Part { region: others, members: [] })
    merged.region.cells[axis].extend(part.region.cells[axis])
    merged.members.extend(part.members)
  }

  var result = by_other_cells.values()
  for edit part in result { part.region.cells[axis] = joined(part.region.cells[axis]) }
  result
}

// Sorts spans that don't overlap, and joins those that touch.
fn joined(spans: [Span]) -> List<Span> {
  var result = List<Span>()
  for span in spans.sorted_by(each => each.low) {
    if edit result.last() is some(last) and last.high + 1 == span.low {
      last = Span { low: last.low, high: span.high }
    } else {
      result.push(span)
    }
  }

  result
}
