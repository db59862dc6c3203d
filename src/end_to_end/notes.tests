// The notes on floating point and on a Decimal's 28 digits, and the refusals that those cause.
import server/scenarios { CommandResult, run_command }
import ../main { stopped, with_decimals, with_file }

const case_of_six = """
  def price(quantity):
      total = Decimal("61.85") * quantity / 6 * Decimal("0.90")
      return total.quantize(Decimal("0.01"), rounding=ROUND_HALF_UP)
  """

test "a table warns of floating-point error, even where its rounding was simplified away"
    with scenarios {
  with_file("def price(quantity):\n return int(quantity * 1000 * (1 - 0.07))", () => {
    notes = run_command("prices.py price quantity=1..99").stdout.replace("\n", " ")
    expect notes.contains("The register uses floating point in row 1,")
    expect notes.contains(
      "In row 1, for quantity=1, the function gives $9.29 and the table gives $9.30."
    )
  })
}

test "a float that's too long to hold its cents is named, though nothing is rounded"
    with scenarios {
  with_file("def price(quantity):\n return quantity * 19.99", () => {
    // Every order that's tried here is a round number, but 999999999999 is a cent off.
    expect run_command("prices.py price quantity=1..1000000000000 --dollars").stdout
      .contains("The register uses floating point in row 1,")
    expect not run_command("prices.py price quantity=1..1000000000 --dollars").stdout
      .contains("floating point")
    expect run_command("prices.py price quantity=1..999999999999 --dollars").stderr
      .contains("line 2: the check failed: for quantity=999999999999,")
  })
}

test "a row is named if a Decimal's cap is an int, and dividing that makes a float" with scenarios {
  // Where the cap applies to one item, Python rounds the float 2.675 down to 2.67.
  source = """
    def price(quantity, each):
        return round(min(Decimal("0.9") * quantity * each, quantity * 107) / 40, 2)
    """
  with_decimals(source, () => {
    expect run_command("prices.py price quantity=1..20 each=1..150 --dollars").stdout
      .contains("The register uses floating point in row 1,")
  })
}

test "str() of a float is refused if the range has more digits than a float keeps" with scenarios {
  // The register would charge 99999999999999.98 for 99999999999999.99.
  reason = "str() of a float with more than 15 digits isn't supported"
  with_decimals("def price(each):\n return Decimal(str(each))", () => {
    expect run_command("prices.py price each=0.01..100000000000000.00 --dollars")
      == stopped(1, "prices.py, line 4: {reason}")
    expect run_command("prices.py price each=0.01..10000000000000.00 --dollars").exit_code == 0
  })
}

test "a row whose Decimals run past 28 digits is named" with scenarios {
  source = """
    def price(tier, quantity):
        if tier == "retail":
            return Decimal("3.25") * quantity
        total = Decimal("17.26") * quantity / 6 * Decimal("0.90")
        return total.quantize(Decimal("0.01"), rounding=ROUND_HALF_UP)
    """
  expected = """
    Prices from price, for orders within these ranges:
      tier      retail, trade
      quantity  1 to 200

    Row  tier    Price in dollars                           Example order         Costs
    ---  ------  -----------------------------------------  -------------------  ------
    1    retail  3.25 × quantity                            retail, quantity 10  $32.50
    2    trade   17.26 × quantity, divided by 6, less 10%,  trade, quantity 10   $25.89
                 rounded

    Each order matches exactly one row. Work a price from left to right.
    Every example was checked by calling the original function.
    Rounding is to the cent unless a row says otherwise.
    Plain "rounded" means rounded with halves up.
    The register keeps only 28 digits in row 2, so an amount that falls exactly on a
    rounding boundary may go the other way there.

    """
  with_decimals(source, () => {
    expect run_command("prices.py price tier=retail,trade quantity=1..200 --dollars")
      == CommandResult { stdout: expected }
  })
}

test "an order that 28 digits tip is shown, and isn't the example" with scenarios {
  expected = """
    Prices from price, for orders within these ranges:
      quantity  9 to 10

    Row  Price in dollars                           Example order   Costs
    ---  -----------------------------------------  -------------  ------
    1    61.85 × quantity, divided by 6, less 10%,  quantity 9     $83.50
         rounded

    Each order matches exactly one row. Work a price from left to right.
    Every example was checked by calling the original function.
    Rounding is to the cent unless a row says otherwise.
    Plain "rounded" means rounded with halves up.
    The register keeps only 28 digits in row 1, so an amount that falls exactly on a
    rounding boundary may go the other way there.
    In row 1, for quantity=10, the function gives $92.77 and the table gives $92.78.

    """
  with_decimals(case_of_six, () => {
    expect run_command("prices.py price quantity=9..10 --dollars")
      == CommandResult { stdout: expected }
  })
}

test "28 digits can tip a rounding that was simplified away" with scenarios {
  source = """
    def price(quantity):
        total = Decimal(quantity) / 12 * Decimal("45.00")
        return total.quantize(Decimal("0.01"), rounding=ROUND_DOWN)
    """
  expected = """
    Prices from price, for orders within these ranges:
      quantity  12 to 13

    Row  Price in dollars                   Example order   Costs
    ---  ---------------------------------  -------------  ------
    1    quantity, divided by 12, times 45  quantity 12    $45.00

    Each order matches exactly one row. Work a price from left to right.
    Every example was checked by calling the original function.
    The register keeps only 28 digits in row 1, so an amount that falls exactly on a
    rounding boundary may go the other way there.
    In row 1, for quantity=13, the function gives $48.74 and the table gives $48.75.

    """
  with_decimals(source, () => {
    expect run_command("prices.py price quantity=12..13 --dollars")
      == CommandResult { stdout: expected }
  })
}

test "a price that was itself cut to 28 digits is named" with scenarios {
  source = """
    def price(quantity):
        each = Decimal("30.01") / 6
        return (each * quantity).quantize(Decimal("0.01"))
    """
  expected = """
    Prices from price, for orders within these ranges:
      quantity  1 to 200

    Row  Price in dollars                           Example order   Costs
    ---  -----------------------------------------  -------------  ------
    1    5.001666666666666666666666667 × quantity,  quantity 10    $50.02
         rounded

    Each order matches exactly one row. Work a price from left to right.
    Every example was checked by calling the original function.
    Rounding is to the cent unless a row says otherwise.
    Plain "rounded" means rounded with halves to even.
    The register keeps only 28 digits in row 1, so an amount that falls exactly on a
    rounding boundary may go the other way there.

    """
  with_decimals(source, () => {
    expect run_command("prices.py price quantity=1..200 --dollars")
      == CommandResult { stdout: expected }
  })
}

test "Decimals that are divided by 4 or 100 get no note" with scenarios {
  source = """
    def price(tier, quantity):
        percent = 15 if tier == "pro" else 10
        total = Decimal("17.26") * quantity / 4 * (100 - percent) / 100
        return total.quantize(Decimal("0.01"), rounding=ROUND_HALF_UP)
    """
  expected = """
    Prices from price, for orders within these ranges:
      tier      trade, pro
      quantity  1 to 200

    Row  tier   Price in dollars                           Example order        Costs
    ---  -----  -----------------------------------------  ------------------  ------
    1    trade  17.26 × quantity, divided by 4, less 10%,  trade, quantity 10  $38.84
                rounded
    2    pro    17.26 × quantity, divided by 4, less 15%,  pro, quantity 10    $36.68
                rounded

    Each order matches exactly one row. Work a price from left to right.
    Every example was checked by calling the original function.
    Rounding is to the cent unless a row says otherwise.
    Plain "rounded" means rounded with halves up.

    """
  with_decimals(source, () => {
    expect run_command("prices.py price tier=trade,pro quantity=1..200 --dollars")
      == CommandResult { stdout: expected }
  })
}

test "a row is refused if 28 digits spoil every example" with scenarios {
  reason = "keeping only 28 digits spoiled every example that was tried: "
    + "for quantity=10, the function gives $92.77 and the table gives $92.78"
  with_decimals(case_of_six, () => {
    expect run_command("prices.py price quantity=10..10 --dollars")
      == stopped(1, "prices.py, line 5: {reason}")
  })
}

test "the note on 28 digits follows the one on floats" with scenarios {
  source = """
    def price(tier, quantity):
        if tier == "retail":
            return round(3.25 * quantity * 0.95, 2)
        total = Decimal("17.26") * quantity / 6 * Decimal("0.90")
        return total.quantize(Decimal("0.01"), rounding=ROUND_HALF_UP)
    """
  expected = """
    Prices from price, for orders within these ranges:
      tier      retail, trade
      quantity  1 to 200

    Row  tier    Price in dollars                           Example order         Costs
    ---  ------  -----------------------------------------  -------------------  ------
    1    retail  3.25 × quantity, less 5%, rounded          retail, quantity 10  $30.88
    2    trade   17.26 × quantity, divided by 6, less 10%,  trade, quantity 10   $25.89
                 rounded with halves up

    Each order matches exactly one row. Work a price from left to right.
    Every example was checked by calling the original function.
    Rounding is to the cent unless a row says otherwise.
    Plain "rounded" means rounded with halves to even.
    The register uses floating point in row 1, so an amount that falls exactly on a
    rounding boundary may go the other way there.
    The register keeps only 28 digits in row 2, so an amount that falls exactly on a
    rounding boundary may go the other way there.

    """
  with_decimals(source, () => {
    expect run_command("prices.py price tier=retail,trade quantity=1..200 --dollars")
      == CommandResult { stdout: expected }
  })
}

test "the note on 28 digits lists its rows, and leaves out those with floats" with scenarios {
  source = """
    def price(tier, quantity):
        case = Decimal(17.26) if tier == "a" else Decimal("17.26")
        count = Decimal(quantity * 1.0) if tier == "b" else quantity
        return round(case * count / \{"a": 4, "b": 3, "c": 4, "d": 6}[tier], 2)
    """
  with_decimals(source, () => {
    notes = run_command("prices.py price tier=a,b,c,d quantity=1..99 --dollars").stdout
    expect notes.contains("The register uses floating point in row 2,")
    expect notes.contains("The register keeps only 28 digits in rows 1, 4, so")
  })
}
