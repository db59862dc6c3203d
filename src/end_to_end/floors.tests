// Caps and floors on a Decimal, where picking an int may crash the function.
import server/scenarios { CommandResult, run_command }
import ../main { stopped, with_decimals, with_file }

fn capped_discount(off: Str) -> Text {
  """
    from decimal import Decimal, ROUND_HALF_UP

    def price(quantity, each: Decimal):
        total = quantity * each
        off = {off}
        return max(total - off, 0).quantize(Decimal("0.01"), rounding=ROUND_HALF_UP)
    """
}

const shelf_prices = "prices.py price quantity=1..500 each=0.01..999.99 --dollars"

const rates_below_all: List<Text> = [
  "0.0001", "0.12", "0.5", "0.99", "0.9999", "0.9999999999", "0.999999999999999999",
]

test "an order that would crash on the int that max picks is refused" with scenarios {
  source = """
    def price(quantity, coupon):
        return max(Decimal("4.99") * quantity - coupon, 0).quantize(Decimal("0.01"))
    """
  reason = "`quantize` is called on an int or a float, for the order quantity=1, coupon=5"
  with_decimals(source, () => {
    expect run_command("prices.py price quantity=1..500 coupon=0..20 --dollars")
      == stopped(1, "prices.py, line 4: {reason}")
  })
}

test "a capped discount is tabled, without the floor that it never reaches" with scenarios {
  expected = """
    Prices from price, for orders within these ranges:
      quantity  1 to 500
      each      0.01 to 999.99

    Row  Price in dollars                     Example order            Costs
    ---  -----------------------------------  ----------------------  ------
    1    quantity × each, less (12% of that,  quantity 20, each 3.00  $52.80
         at most 250), rounded

    Each order matches exactly one row. Work a price from left to right.
    Every example was checked by calling the original function.
    "That" is the amount so far, just before the clause that it's in.
    Rounding is to the cent unless a row says otherwise.
    Plain "rounded" means rounded with halves up.

    """
  with_file(capped_discount("min(total * Decimal('0.12'), 250)"), () => {
    expect run_command(shelf_prices) == CommandResult { stdout: expected }
  })
}

test "a capped discount that can reach its floor is refused" with scenarios {
  reason = "`quantize` is called on an int or a float, for the order quantity=1, each=0.01"
  with_file(capped_discount("min(total * Decimal('0.12'), 250) + 5"), () => {
    expect run_command(shelf_prices) == stopped(1, "prices.py, line 6: {reason}")
  })
}

test "no capped share of a total reaches the floor, whatever the rate and the cap" with scenarios {
  set_time_limit(120s)
  share = "total * Decimal('{each(rates_below_all)}')"
  cap = each("250", "Decimal(250)", "5 * quantity")
  with_file(capped_discount(each("min({share}, {cap})", "min({cap}, {share})")), () => {
    result = run_command(shelf_prices)
    expect result.stderr == "" and result.stdout.contains("Costs")
    expect not result.stdout.contains("at least")
  })
}

test "a capped share that can be over the total is refused, whatever the cap" with scenarios {
  cap = each("250", "Decimal(250)", "5 * quantity")
  share = each("total * Decimal('1.0001')", "total * Decimal('0.9999') + Decimal('0.01')")
  reason = "`quantize` is called on an int or a float, for the order quantity=1, each=0.01"
  with_file(capped_discount(each("min({share}, {cap})", "min({cap}, {share})")), () => {
    expect run_command(shelf_prices) == stopped(1, "prices.py, line 6: {reason}")
  })
}
