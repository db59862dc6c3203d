// Merges paths with the same outcome into the rows of a table.
import ./boxes { Orders }
import ./paths { Path }
import ./picks
import ./polynomials { Polynomial }
import ./recipes { Recipe, Unit, Vocabulary }
import ./regions { Region, Span, covers_once, joined, matches, matches_exactly_one }
import ./syntax { NoPrice }
import ./totals { any_total }

pub data Row { region: Region, outcome: Outcome, paths: List<Path> }
pub type Outcome = price(Recipe) | no_price(NoPrice)

// Outcomes are the same if their meanings are.
type Meaning = price(Polynomial) | no_price(NoPrice)

fn Outcome.of(path: Path, unit: Unit, edit vocabulary: Vocabulary) -> Outcome {
  match path.ending {
    :price(formula) => :price(Recipe.of(formula, path.box, unit, edit vocabulary))
    :no_price(reason) => :no_price(reason)
  }
}

fn Outcome.meaning(self) -> Meaning {
  match self {
    :price(recipe) => :price(recipe.meaning())
    :no_price(reason) => :no_price(reason)
  }
}

pub fn Outcome.roundings(self) -> List<Round> {
  if self is :price(recipe) { recipe.roundings() } else { [] }
}

pub type Table { pub readonly ranges: List<Span>, pub readonly rows: List<Row> }
  // Every order within the declared ranges matches exactly one row.
  claim every order: List<Int> {
    if regions.is_within(order, @ranges) { @rows.count(row => matches(row.region, order)) == 1 }
  }

// Some or all of the orders that take a path, which goes by its position.
type Piece { path: Size, box: Orders }

// Pieces or rows that have been merged.
type Part<T> { region: Region, members: List<T> }

pub fn Table.of(paths: [Path], ranges: [Span], unit: Unit) -> Table {
  claim result.ranges == ranges

  var vocabulary = Vocabulary.new()
  outcomes = paths.map(path => Outcome.of(path, unit, edit vocabulary))

  var alike = Map<Meaning, List<Piece>>()
  for at, path in paths {
    alike.get_or_insert(outcomes[at].meaning(), []).push(Piece { path: at, box: path.box })
  }

  axis_count = paths[0].box.spans.size
  var rows = alike.values().flat_map(pieces => fewest(pieces, axis_count)).map(part => Row {
    region: part.region,
    outcome: outcomes[part.members[0].path],
    paths: part.members.map(piece => Path { ..paths[piece.path], box: piece.box }),
  })

  if paths[0].box.total is not none {
    rows = with_fewest_limits(
      rows.filter_map(occupied).map(row => with_picks_made(row, unit, edit vocabulary))
    )
  }

  rows.sort_by(row => row.region.cells.map(cell => cell.map(span => (span.low, span.high))))

  if not covers_once(rows.map(row => row.region), ranges) {
    panic("the rows overlap or leave a gap")
  }

  Table { ranges, rows }
}

// Cutting a path can leave a piece with no order. Returns none if a row has no other kind.
fn occupied(row: Row) -> Row? {
  paths = row.paths.filter(path => not path.box.is_empty())
  if paths.is_empty() { none } else { Row { ..row, paths } }
}

// Leaves out a cap or a floor that the row's totals settle. That's not done for each path, since
// then a min or max of the total would make rows.
fn with_picks_made(row: Row, unit: Unit, edit vocabulary: Vocabulary) -> Row {
  spans = row.region.cells.map(cell => Span { low: cell[0].low, high: cell[cell.size - 1].high })
  box = Orders { spans, total: row.region.total }.tight()
  var paths = copy row.paths
  for edit path in paths {
    if edit path.ending is :price(formula) { formula = picks.with_picks_made(formula, box) }
  }

  if paths == row.paths { return row }

  outcomes = paths.map(path => Outcome.of(path, unit, edit vocabulary))
  if outcomes.any(outcome => outcome.meaning() != outcomes[0].meaning()) { return row }
  Row { region: row.region, outcome: outcomes[0], paths }
}

// Leaving out limits can make two rows' totals the same, and merging those can leave out more.
fn with_fewest_limits(rows: [Row]) -> List<Row> {
  var alike = Map<Meaning, List<Part<Row>>>()
  for row in rows {
    part = Part { region: without_needless_limits(row.region), members: [row] }
    alike.get_or_insert(row.outcome.meaning(), []).push(part)
  }

  total_axis = rows[0].region.cells.size - 1
  var merged = alike.values()
    .flat_map(parts => merge_fully(parts, total_axis, total_axis + 1))
    .map(part => Row {
      region: part.region,
      outcome: part.members[0].outcome,
      paths: part.members.flat_map(row => row.paths),
    })

  if merged.size < rows.size { return with_fewest_limits(merged) }

  if merged.all(row => row.region.cells[total_axis] == [any_total]) {
    for edit row in merged {
      row.region = Region { cells: copy row.region.cells[..total_axis] }
    }
  }

  merged
}

// Returns the same orders. Each band of their total has some, and each limit keeps some out.
fn without_needless_limits(take region: Region) -> Region {
  total_axis = region.cells.size - 1
  var kept = List<Span>()
  for band in region.cells[total_axis].filter(each => region.reaches(each.low, each.high)) {
    start = if kept.last() is some(last) { last.high + 1 } else { any_total.low }
    low = if region.reaches(start, band.low - 1) { band.low } else { start }
    kept = joined(kept + [Span { low, high: band.high }])
  }

  edit last = kept[kept.size - 1]
  if last.high < any_total.high and not region.reaches(last.high + 1, any_total.high) {
    last = Span { low: last.low, high: any_total.high }
  }

  region.cells[total_axis] = kept
  region
}

// How far pieces merge depends on how they're cut and which axis goes first, so each way gets a
// turn. The last axis is tried first, and wins a tie, which keeps a customer's rows together.
fn fewest(pieces: [Piece], axis_count: Size) -> List<Part<Piece>> {
  grid = as_parts(cut_to_grid(pieces, axis_count))
  var best = copy grid
  for parts in [grid, as_parts(pieces)] {
    for first in reverse 0..axis_count {
      merged = merge_fully(parts, first, axis_count)
      if merged.size < best.size { best = merged }
    }
  }

  best
}

fn as_parts(pieces: [Piece]) -> List<Part<Piece>> {
  pieces.map(piece => Part { region: Region.of(piece.box), members: [piece] })
}

// Cuts each piece wherever another starts or ends, so that the order of the function's tests
// doesn't shape the rows. A full grid can be huge, so it stops cutting once it has grown several
// times over.
fn cut_to_grid(pieces: [Piece], axis_count: Size) -> List<Piece> {
  budget = 4 * pieces.size + 100
  var grid = copy pieces
  for axis in 0..axis_count {
    var ends = Set<i128>()
    for piece in pieces {
      span = piece.box.spans[axis]
      ends.add(span.high)
      ends.add(span.low - 1)
    }

    cuts = ends.keys().sorted()
    var finer = List<Piece>()
    for piece in grid {
      finer.extend(piece.cut_after(cuts, axis))
      if finer.size > budget { return grid }
    }

    grid = finer
  }

  grid
}

fn Piece.cut_after(self, cuts: [i128], axis: Size) -> List<Piece> {
  var pieces = List<Piece>(), rest = copy self
  span = @box.spans[axis]
  for cut in cuts[cuts.partition_point(each => each < span.low)..] {
    if cut >= span.high { break }
    var front = copy rest
    front.box.spans[axis] = Span { low: rest.box.spans[axis].low, high: cut }
    rest.box.spans[axis] = Span { low: cut + 1, high: span.high }
    pieces.push(front)
  }

  pieces + [rest]
}

fn merge_fully<T: Copy>(parts: [Part<T>], first: Size, axis_count: Size) -> List<Part<T>> {
  var merged = copy parts
  loop {
    before = merged.size
    for turn in 0..axis_count {
      merged = merge_along((first - turn).floor_mod(axis_count), merged)
    }

    if merged.size == before { return merged }
  }
}

// Merges the parts that differ on no other axis.
fn merge_along<T: Copy>(axis: Size, take parts: List<Part<T>>) -> List<Part<T>> {
  var by_other_cells = Map<Region, Part<T>>()
  for part in take parts {
    var others = copy part.region
    others.cells[axis] = []
    edit merged = by_other_cells.get_or_insert(others, Part { region: others, members: [] })
    merged.region.cells[axis].extend(part.region.cells[axis])
    merged.members.extend(part.members)
  }

  var result = by_other_cells.values()
  for edit part in result { part.region.cells[axis] = joined(part.region.cells[axis]) }
  result
}
