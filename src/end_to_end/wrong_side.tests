// Orders that floating point or the 28 digits send to the wrong side of a limit on the total.
import server/scenarios { run_command }
import ../main { rows_of, stopped, with_file }

const wrong_side = "floating-point error puts the total on the wrong side of this limit"

test "a float that lands on the wrong side of a limit is refused" with scenarios {
  source = """
    def price(quantity, each):
        total = quantity * each
        if total > 99:
            return total
        return total + 12
    """
  reason = "floating-point error puts the total on the wrong side of this limit"
  with_file(source, () => {
    expect run_command("prices.py price quantity=1..60 each=0.01..99.99 --dollars")
      == stopped(1, "prices.py, line 3: {reason}, for the order quantity=45, each=2.20")
  })
}

test "a float on the wrong side of a limit is let off where both sides end alike" with scenarios {
  expect rows_of(
    " return 1 if {each("total > 99 and quantity < 45", "quantity < 45 and total > 99")} else 2"
  ).has("1 to 44 | 99.01 or more | 1.00")
}

test "the order that's named is one that the wrong side of a limit matters to" with scenarios {
  ranges = "tier=retail,pro quantity=1..60 each=0.01..99.99"
  expect rows_of(" return 1 if total > 99 and tier == 'pro' else 2", ranges)
    == ["line 3: {wrong_side}, for the order tier=pro, quantity=45, each=2.20"]
}

test "the wrong side of a limit is refused even if it costs the same there" with scenarios {
  above = each("total - (total - 99) / 10", "min(total, 500)")
  expect rows_of(" return {above} if total > 99 else total")
    == ["line 3: {wrong_side}, for the order quantity=45, each=2.20"]
}

test "a crash is named only if it's the register that meets it" with scenarios {
  expect rows_of(
    " return 1 if total > 99 else 1 / (quantity - 45)",
    "quantity=44..45 each=2.20..2.30",
  ) == ["line 3: {wrong_side}, for the order quantity=45, each=2.20"]
  expect rows_of(
    " return 1 / (quantity - 45) if total > 99 else 1",
    "quantity=44..45 each=2.10..2.20",
  ) == ["line 3: it divides by zero, for the order quantity=45, each=2.20"]
}

test "28 digits can put a total on the wrong side of a limit" with scenarios {
  reason = "keeping only 28 digits puts the total on the wrong side of this limit"
  expect rows_of(" return 1 if Decimal(total) / 3 * 3 >= 100 else 2", "quantity=1..9 each=1..50")
    == ["line 3: {reason}, for the order quantity=2, each=50"]
}
