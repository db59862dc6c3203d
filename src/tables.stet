// Merges paths with the same outcome into the rows of a table.
import ./boxes { Orders }
import ./paths { Path }
import ./polynomials { Polynomial }
import ./recipes { Recipe, Unit, Unknowns }
import ./regions { Region, Span, covers_once, matches, matches_exactly_one }
import ./syntax { NoPrice }

pub data Row { region: Region, outcome: Outcome, paths: List<Path> }
pub type Outcome = price(Recipe) | no_price(NoPrice)

// Outcomes are the same if their meanings are.
type Meaning = price(Polynomial) | no_price(NoPrice)

fn Outcome.meaning(self) -> Meaning {
  match self {
    :price(recipe) => :price(recipe.meaning())
    :no_price(reason) => :no_price(reason)
  }
}

pub fn Outcome.roundings(self) -> List<Round> {
  if self is :price(recipe) { recipe.roundings() } else { [] }
}

pub type Table { pub readonly ranges: List<Span>, pub readonly rows: List<Row> }
  // Every order within the declared ranges matches exactly one row.
  claim every order: List<Int> {
    if regions.is_within(order, @ranges) { @rows.count(row => matches(row.region, order)) == 1 }
  }

// Some or all of the orders that take a path, which goes by its position.
type Piece { path: Size, box: Orders }

// Pieces that have been merged.
type Part { region: Region, members: List<Piece> }

pub fn Table.of(paths: [Path], ranges: [Span], unit: Unit) -> Table {
  claim result.ranges == ranges

  var unknowns = Unknowns.new()
  outcomes = paths.map(path => match path.ending {
    :price(formula) => Outcome.price(Recipe.of(formula, path.box, unit, edit unknowns))
    :no_price(reason) => Outcome.no_price(reason)
  })

  var alike = Map<Meaning, List<Piece>>()
  for at, path in paths {
    alike.get_or_insert(outcomes[at].meaning(), []).push(Piece { path: at, box: path.box })
  }

  var rows = alike.values().flat_map(pieces => fewest(pieces, ranges.size)).map(part => Row {
    region: part.region,
    outcome: outcomes[part.members[0].path],
    paths: part.members.map(piece => Path { ..paths[piece.path], box: piece.box }),
  })

  rows.sort_by(row => row.region.cells.map(cell => cell.map(span => (span.low, span.high))))

  if not covers_once(rows.map(row => row.region), ranges) {
    panic("the rows overlap or leave a gap")
  }

  Table { ranges, rows }
}

// How far pieces merge depends on how they're cut and which axis goes first, so each way gets a
// turn. The last axis is tried first, and wins a tie, which keeps a customer's rows together.
fn fewest(pieces: [Piece], axis_count: Size) -> List<Part> {
  grid = as_parts(cut_to_grid(pieces, axis_count))
  var best = copy grid
  for parts in [grid, as_parts(pieces)] {
    for first in reverse 0..axis_count {
      merged = merge_fully(parts, first, axis_count)
      if merged.size < best.size { best = merged }
    }
  }

  best
}

fn as_parts(pieces: [Piece]) -> List<Part> {
  pieces.map(piece => Part { region: Region.of(piece.box), members: [piece] })
}

// Cuts each piece wherever another starts or ends, so that the order of the function's tests
// doesn't shape the rows. A full grid can be huge, so it stops cutting once it has grown several
// times over.
fn cut_to_grid(pieces: [Piece], axis_count: Size) -> List<Piece> {
  budget = 4 * pieces.size + 100
  var grid = copy pieces
  for axis in 0..axis_count {
    var ends = Set<i128>()
    for piece in pieces {
      span = piece.box.spans[axis]
      ends.add(span.high)
      ends.add(span.low - 1)
    }

    cuts = ends.keys().sorted()
    var finer = List<Piece>()
    for piece in grid {
      finer.extend(piece.cut_after(cuts, axis))
      if finer.size > budget { return grid }
    }

    grid = finer
  }

  grid
}

fn Piece.cut_after(self, cuts: [i128], axis: Size) -> List<Piece> {
  var pieces = List<Piece>(), rest = copy self
  span = @box.spans[axis]
  for cut in cuts[cuts.partition_point(each => each < span.low)..] {
    if cut >= span.high { break }
    var front = copy rest
    front.box.spans[axis] = Span { low: rest.box.spans[axis].low, high: cut }
    rest.box.spans[axis] = Span { low: cut + 1, high: span.high }
    pieces.push(front)
  }

  pieces + [rest]
}

fn merge_fully(parts: [Part], first: Size, axis_count: Size) -> List<Part> {
  var merged = copy parts
  loop {
    before = merged.size
    for turn in 0..axis_count {
      merged = merge_along((first - turn).floor_mod(axis_count), merged)
    }

    if merged.size == before { return merged }
  }
}

// Merges the parts that differ on no other axis.
fn merge_along(axis: Size, take parts: List<Part>) -> List<Part> {
  var by_other_cells = Map<Region, Part>()
  for part in take parts {
    var others = copy part.region
    others.cells[axis] = []
    edit merged = by_other_cells.get_or_insert(others, Part { region: others, members: [] })
    merged.region.cells[axis].extend(part.region.cells[axis])
    merged.members.extend(part.members)
  }

  var result = by_other_cells.values()
  for edit part in result { part.region.cells[axis] = joined(part.region.cells[axis]) }
  result
}

// Sorts spans that don't overlap, and joins those that touch.
fn joined(spans: [Span]) -> List<Span> {
  var result = List<Span>()
  for span in spans.sorted_by(each => each.low) {
    if edit result.last() is some(last) and last.high + 1 == span.low {
      last = Span { low: last.low, high: span.high }
    } else {
      result.push(span)
    }
  }

  result
}
