import ./formulas { Formula }
import ./fractions { Fraction }
import ./helpers { box_of, span }
import ./numbers { Number }

type Price = Int where 0 <= it <= 2

fn Row.cents(self, order: [Int]) -> Fraction? {
  if @outcome is :price(recipe) { recipe.cents(order) } else { none }
}

fn flat(spans: [Span], cents: Int) -> Path {
  Path { box: box_of(spans), line: 1, ending: :price(Formula.of(Number.of(cents))) }
}

test "paths with one price merge, even if their ranges don't touch" {
  paths = [
    flat([span(0, 0), span(1, 9)], 5),
    flat([span(0, 0), span(10, 19)], 4),
    flat([span(0, 0), span(20, 99)], 5),
    flat([span(1, 1), span(1, 9)], 5),
    flat([span(1, 1), span(10, 14)], 4),
    flat([span(1, 1), span(15, 19)], 4),
    flat([span(1, 1), span(20, 99)], 5),
  ]
  expect Table.of(paths, [span(0, 1), span(1, 99)], :cents).rows.map(row => row.region) == [
    Region { cells: [[span(0, 1)], [span(1, 9), span(20, 99)]] },
    Region { cells: [[span(0, 1)], [span(10, 19)]] },
  ]
}

test "merging keeps each order's price, and leaves no two rows that could be one" (
  prices: [Price; 18],
) {
  orders: List<List<Int>> = List.filled_by(18, at => [at / 9, at / 3 % 3, at % 3])
  paths = List.filled_by(18, at => flat(orders[at].map(Span.of), prices[at]))
  rows = Table.of(paths, [span(0, 1), span(0, 2), span(0, 2)], :cents).rows
  for at, order in orders {
    expect rows.filter(row => row.region.has(order)).map(row => row.cents(order))
      == [Fraction.of(prices[at])]
  }

  for at, row in rows {
    for other in rows[..at].filter(each => each.outcome.meaning() == row.outcome.meaning()) {
      expect [0, 1, 2].count(axis => row.region.cells[axis] != other.region.cells[axis]) > 1
    }
  }
}

test "a path is shared between rows if that saves one" {
  // The middle path merges with nothing, but each of its halves does.
  paths = [
    flat([span(0, 0), span(0, 0)], 1),
    flat([span(0, 0), span(1, 1)], 2),
    flat([span(1, 1), span(0, 1)], 1),
    flat([span(2, 2), span(0, 0)], 2),
    flat([span(2, 2), span(1, 1)], 1),
  ]

  rows = Table.of(paths, [span(0, 2), span(0, 1)], :cents).rows
  expect rows.count(row => row.cents([0, 0]) == Fraction.of(1)) == 2
}
