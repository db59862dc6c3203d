import ./formulas { Formula }
import ./fractions { Fraction }
import ./helpers { box_of, span, totaled }
import ./numbers { Number }

type Price = Int where 0 <= it <= 2

fn Row.cents(self, order: [Int]) -> Fraction? {
  if @outcome is :price(recipe) { recipe.cents(order) } else { none }
}

fn flat(spans: [Span], cents: Int) -> Path {
  Path { box: box_of(spans), line: 1, ending: :price(Formula.of(Number.of(cents))) }
}

test "paths with one price merge, even if their ranges don't touch" {
  paths = [
    flat([span(0, 0), span(1, 9)], 5),
    flat([span(0, 0), span(10, 19)], 4),
    flat([span(0, 0), span(20, 99)], 5),
    flat([span(1, 1), span(1, 9)], 5),
    flat([span(1, 1), span(10, 14)], 4),
    flat([span(1, 1), span(15, 19)], 4),
    flat([span(1, 1), span(20, 99)], 5),
  ]
  expect Table.of(paths, [span(0, 1), span(1, 99)], :cents).rows.map(row => row.region) == [
    Region { cells: [[span(0, 1)], [span(1, 9), span(20, 99)]] },
    Region { cells: [[span(0, 1)], [span(10, 19)]] },
  ]
}

test "merging keeps each order's price, and leaves no two rows that could be one" (
  prices: [Price; 18],
) {
  orders: List<List<Int>> = List.filled_by(18, at => [at / 9, at / 3 % 3, at % 3])
  paths = List.filled_by(18, at => flat(orders[at].map(Span.of), prices[at]))
  rows = Table.of(paths, [span(0, 1), span(0, 2), span(0, 2)], :cents).rows
  for at, order in orders {
    expect rows.filter(row => row.region.has(order)).map(row => row.cents(order))
      == [Fraction.of(prices[at])]
  }

  for at, row in rows {
    for other in rows[..at].filter(each => each.outcome.meaning() == row.outcome.meaning()) {
      expect [0, 1, 2].count(axis => row.region.cells[axis] != other.region.cells[axis]) > 1
    }
  }
}

test "a path is shared between rows if that saves one" {
  // The middle path merges with nothing, but each of its halves does.
  paths = [
    flat([span(0, 0), span(0, 0)], 1),
    flat([span(0, 0), span(1, 1)], 2),
    flat([span(1, 1), span(0, 1)], 1),
    flat([span(2, 2), span(0, 0)], 2),
    flat([span(2, 2), span(1, 1)], 1),
  ]

  rows = Table.of(paths, [span(0, 2), span(0, 1)], :cents).rows
  expect rows.count(row => row.cents([0, 0]) == Fraction.of(1)) == 2
}

const shelf = totaled(span(1, 500), span(100, 10_000))

fn spending(quantities: Span, low: i128, high: i128, cents: Int) -> Path {
  Path { ..flat([], cents), box: shelf.part(0, quantities).part(2, span(low, high)) }
}

// Lists each row's quantities, and then its totals if the table has any.
fn cells_of(paths: [Path]) -> List<List<Span>> {
  rows = Table.of(paths, shelf.without_total().spans, :cents).rows
  rows.map(row => row.region.cells[0] + row.region.cells[2..].flat_map(cell => copy cell))
}

fn from(low: i128) -> Span { span(low, any_total.high) }

const few = span(1, 49)
const many = span(50, 500)
const every_quantity = span(1, 500)

test "a limit is left out if the row's other cells ensure it" {
  expect cells_of([
    spending(few, 100, 999_999, 1),
    spending(many, 100, 999_999, 2),
    spending(many, 1_000_000, 5_000_000, 3),
  ]) == [[few, any_total], [many, span(0, 999_999)], [many, from(1_000_000)]]
}

test "rows merge if their totals are the same once limits are left out" {
  // With no limit left, the table has no total.
  expect cells_of([spending(few, 100, 999_999, 1), spending(many, 5000, 5_000_000, 1)])
    == [[every_quantity]]
}

test "a quantity that can't reach a total doesn't cut up a row that's for any quantity" {
  expect cells_of([
    spending(few, 100, 999_999, 1),
    spending(many, 100, 999_999, 2),
    spending(every_quantity, 1_000_000, 5_000_000, 3),
  ]) == [[few, any_total], [every_quantity, from(1_000_000)], [many, span(0, 999_999)]]
}

test "a total that no order has only parts two bands if their prices differ" {
  // This one is a prime.
  below = spending(every_quantity, 100, 10_006, 1)
  expect cells_of([below, spending(every_quantity, 10_008, 5_000_000, 1)]) == [[every_quantity]]
  expect cells_of([below, spending(every_quantity, 10_008, 5_000_000, 2)])
    == [[every_quantity, span(0, 10_006)], [every_quantity, from(10_008)]]
}

test "with a total, each order keeps its price, each row has an order and each limit is needed" (
  prices: [Price; 18],
) {
  whole = totaled(span(0, 3), span(1, 5))
  paths = List
    .filled_by(18, at => Path {
      ..flat([], prices[at]),
      box: whole
        .part(0, [span(0, 0), span(1, 2), span(3, 3)][at / 6])
        .part(1, [span(1, 2), span(3, 5)][at / 3 % 2])
        .part(2, [span(0, 6), span(7, 7), span(8, 15)][at % 3]),
    })
    .filter(path => not path.box.is_empty())
  rows = Table.of(paths, whole.without_total().spans, :cents).rows

  orders: List<List<Int>> = List.filled_by(20, at => [at / 5, 1 + at % 5])
  for order in orders {
    path = paths.first_where(each => each.box.has(order)) else panic("every order has a path")
    expect rows.filter(row => row.region.has(order)).map(row => row.cents(order))
      == [if path.ending is :price(formula) { formula.value_for(order) } else { none }]
  }

  for row in rows {
    own = orders.filter(order => row.region.has(order))
    expect not own.is_empty()
    for band in row.region.cells.get(2) else continue {
      expect own.any(order => band.has(order[0] * order[1]))
      for wider in [span(0, band.high), from(band.low)].filter(each => each != band) {
        var region = copy row.region
        region.cells[2].push(wider)
        expect orders.count(order => region.has(order)) > own.size
      }
    }
  }
}
