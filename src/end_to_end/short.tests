// The numbers that --short rounds, and the rows that keep their digits.
import server/scenarios { CommandResult, run_command }
import ../main { rows_of, with_file }

test "a case price is shown to four places" with scenarios {
  source = """
    from decimal import Decimal, ROUND_HALF_UP

    CENT = Decimal("0.01")
    CASES = \{"caulk": (Decimal("30.01"), 6), "tape": (Decimal("17.27"), 12), "screws": (Decimal("100"), 3)}

    def price(group, quantity):
        cost, size = CASES[group]
        each = cost / size
        if quantity >= 12:
            return (each * quantity * Decimal("0.90")).quantize(CENT, ROUND_HALF_UP)
        return (each * quantity).quantize(CENT, ROUND_HALF_UP)
    """
  expected = """
    Prices from price, for orders within these ranges:
      group     caulk, tape, screws
      quantity  1 to 17

    Row  group   quantity  Price in dollars                       Example order          Costs
    ---  ------  --------  -------------------------------------  -------------------  -------
    1    caulk   1 to 11   5.0017 × quantity, rounded             caulk, quantity 3     $15.01
    2    caulk   12 to 17  5.0017 × quantity, less 10%, rounded   caulk, quantity 12    $54.02
    3    tape    1 to 11   1.4392 × quantity, rounded             tape, quantity 3       $4.32
    4    tape    12 to 17  1.4392 × quantity, less 10%, rounded   tape, quantity 12     $15.54
    5    screws  1 to 11   33.3333 × quantity, rounded            screws, quantity 3   $100.00
    6    screws  12 to 17  33.3333 × quantity, less 10%, rounded  screws, quantity 12  $360.00

    Each order matches exactly one row. Work a price from left to right.
    Every example was checked by calling the original function.
    Rounding is to the cent unless a row says otherwise.
    Plain "rounded" means rounded with halves up.
    The register keeps only 28 digits in rows 1, 2, 3, 4, 5, 6, so an amount that
    falls exactly on a rounding boundary may go the other way there.

    """
  with_file(source, () => {
    expect run_command("prices.py price group=caulk,tape,screws quantity=1..17 --dollars --short")
      == CommandResult { stdout: expected }
  })
}

test "a price that several rates make is shown to four places" with scenarios {
  source = """
    from decimal import Decimal, ROUND_HALF_UP

    CENT = Decimal("0.01")

    def price(tier, quantity):
        each = Decimal("12.47") * Decimal("0.875") * Decimal("0.95")
        if tier == "retail":
            each *= Decimal("1.08875")
        return (each * quantity).quantize(CENT, ROUND_HALF_UP)
    """
  expected = """
    Prices from price, for orders within these ranges:
      tier      retail, trade
      quantity  1 to 7

    Row  tier    Price in dollars             Example order        Costs
    ---  ------  ---------------------------  ------------------  ------
    1    retail  11.2856 × quantity, rounded  retail, quantity 2  $22.57
    2    trade   10.3657 × quantity, rounded  trade, quantity 2   $20.73

    Each order matches exactly one row. Work a price from left to right.
    Every example was checked by calling the original function.
    Rounding is to the cent unless a row says otherwise.
    Plain "rounded" means rounded with halves up.

    """
  with_file(source, () => {
    expect run_command("prices.py price tier=retail,trade quantity=1..7 --short --dollars")
      == CommandResult { stdout: expected }
  })
}

test "a short percentage is rounded as it's written" with scenarios {
  source = """
    MARGIN = \{"retail": 0.35, "trade": 0.22}

    def price(tier, quantity, cost_cents):
        if tier == "clearance":
            return round(quantity * cost_cents * (2 / 3))
        return round(quantity * cost_cents * (1 / (1 - MARGIN[tier])))
    """
  expected = """
    Prices from price, for orders within these ranges:
      tier        retail, trade, clearance
      quantity    1 to 10
      cost_cents  1 to 200

    Row  tier       Price in cents                                 Example order           Costs
    ---  ---------  ---------------------------------------------  ----------------------  -----
    1    retail     quantity × cost_cents, plus 53.8462%, rounded  retail, quantity 3,     $0.46
                                                                   cost_cents 10
    2    trade      quantity × cost_cents, plus 28.2051%, rounded  trade, quantity 3,      $0.38
                                                                   cost_cents 10
    3    clearance  quantity × cost_cents, less 33.3333%, rounded  clearance, quantity 3,  $0.20
                                                                   cost_cents 10

    Each order matches exactly one row. Work a price from left to right.
    Every example was checked by calling the original function.
    Rounding is to a whole number unless a row says otherwise.
    Plain "rounded" means rounded with halves to even.
    The register uses floating point in rows 1, 2, 3, so an amount that falls
    exactly on a rounding boundary may go the other way there.

    """
  with_file(source, () => {
    expect run_command(
      "prices.py price tier=retail,trade,clearance quantity=1..10 cost_cents=1..200 --short"
    ) == CommandResult { stdout: expected }
  })
}

test "a short number has halves going up, and no needless zeros" with scenarios {
  source = """
    from decimal import Decimal, ROUND_HALF_UP

    CENT = Decimal("0.01")
    EACH = \{
        "rope": Decimal("1.23445"),
        "chain": Decimal("10") / 3 * 3,
        "hose": Decimal("2.499996"),
        "wire": Decimal("0.3126"),
    }

    def price(group, feet):
        return (EACH[group] * feet).quantize(CENT, ROUND_HALF_UP)
    """
  expected = """
    Prices from price, for orders within these ranges:
      group  rope, chain, hose, wire
      feet   1 to 9

    Row  group  Price in dollars        Example order   Costs
    ---  -----  ----------------------  -------------  ------
    1    rope   1.2345 × feet, rounded  rope, feet 3    $3.70
    2    chain  10 × feet, rounded      chain, feet 3  $30.00
    3    hose   2.50 × feet, rounded    hose, feet 3    $7.50
    4    wire   0.3126 × feet, rounded  wire, feet 3    $0.94

    Each order matches exactly one row. Work a price from left to right.
    Every example was checked by calling the original function.
    Rounding is to the cent unless a row says otherwise.
    Plain "rounded" means rounded with halves up.
    The register keeps only 28 digits in row 2, so an amount that falls exactly on a
    rounding boundary may go the other way there.

    """
  with_file(source, () => {
    expect run_command("prices.py price group=rope,chain,hose,wire feet=1..9 --short --dollars")
      == CommandResult { stdout: expected }
  })
}

test "a total's limits and a reason for no price keep their digits" with scenarios {
  source = """
    from decimal import Decimal, ROUND_HALF_UP

    CENT = Decimal("0.01")

    def price(metal, pounds: Decimal, rate: Decimal):
        if metal == "lead":
            raise ValueError("over the 0.00025 lead limit")
        total = pounds * rate
        fee = Decimal("10") / 3 if total < Decimal("2.5") else Decimal("0")
        return (total.quantize(CENT, ROUND_HALF_UP) + fee).quantize(CENT, ROUND_HALF_UP)
    """
  expected = """
    Prices from price, for orders within these ranges:
      metal   copper, lead
      pounds  0.990 to 1.010
      rate    2.45 to 2.55

    Row  metal   pounds × rate    Price in dollars                              Example order                    Costs
    ---  ------  ---------------  --------------------------------------------  -------------------------------  -----
    1    copper  up to 2.49999    pounds × rate, rounded, plus 3.3333, rounded  copper, pounds 0.996, rate 2.51  $5.83
    2    copper  2.50000 or more  pounds × rate, rounded                        copper, pounds 1.000, rate 2.50  $2.50
    3    lead    any              no price: over the 0.00025 lead limit         lead, pounds 0.990, rate 2.45        -

    Each order matches exactly one row. Work a price from left to right.
    Every example was checked by calling the original function.
    Rounding is to the cent unless a row says otherwise.
    Plain "rounded" means rounded with halves up.

    """
  with_file(source, () => {
    expect run_command(
      "prices.py price metal=copper,lead pounds=0.990..1.010 rate=2.45..2.55 --dollars --short"
    ) == CommandResult { stdout: expected }
  })
}

test "a table with no long numbers is the same when it's short" with scenarios {
  source = """
    def price(tier, quantity, list_cents):
        total = quantity * list_cents
        if tier == "trade":
            total = total * 875 // 1000
        return total if total >= 50000 else total + 7900
    """
  expected = """
    Prices from price, for orders within these ranges:
      tier        retail, trade
      quantity    1 to 500
      list_cents  1 to 100000

    Row  tier    quantity × list_cents  Price in cents                      Example order          Costs
    ---  ------  ---------------------  ----------------------------------  -------------------  -------
    1    retail  up to 49999            quantity × list_cents, plus 7900    retail, quantity 1,  $578.99
                                                                            list_cents 49999
    2    retail  50000 or more          quantity × list_cents               retail, quantity 1,  $500.00
                                                                            list_cents 50000
    3    trade   up to 57142            quantity × list_cents, less 12.5%,  trade, quantity 1,   $578.99
                                        rounded down, plus 7900             list_cents 57142
    4    trade   57143 or more          quantity × list_cents, less 12.5%,  trade, quantity 1,   $500.00
                                        rounded down                        list_cents 57143

    Each order matches exactly one row. Work a price from left to right.
    Every example was checked by calling the original function.
    Rounding is to a whole number unless a row says otherwise.

    """
  with_file(source, () => {
    expect run_command(
      "prices.py price tier=retail,trade quantity=1..500 list_cents=1..100000 --short"
    ) == CommandResult { stdout: expected }
  })
}

test "a row keeps its digits from the first order whose cost short ones would change"
    with scenarios {
  body = " return round(Decimal('2.23445' if tier == 'a' else '2.500004') * quantity, 2)"
  expect rows_of(body, "tier=a,b quantity=1..9 each=1 --short")
    == ["a | 2.2345 × quantity, rounded", "b | 2.50 × quantity, rounded"]
  expect rows_of(body, "tier=a,b quantity=1..1250 each=1 --short")
    == ["a | 2.23445 × quantity, rounded", "b | 2.50 × quantity, rounded"]
  expect rows_of(body, "tier=a,b quantity=1..1251 each=1 --short")
    == ["a | 2.23445 × quantity, rounded", "b | 2.500004 × quantity, rounded"]
}

test "a case price keeps its 28 digits only if some order needs them" with scenarios {
  body = " return round(Decimal('30.01') / 6 * quantity, 2)"
  expect rows_of(body, "quantity=1..2 each=1 --short") == ["5.0017 × quantity, rounded"]
  expect rows_of(body, "quantity={each("1..500", "1000..2000")} each=1 --short")
    == ["5.001666666666666666666666667 × quantity,"]
}

test "a tiny unit price keeps its digits, in floats or in Decimals" with scenarios {
  source = """
    from decimal import Decimal, ROUND_HALF_UP

    def price(group, quantity):
        if group == "washers":
            return round(quantity * (4.99 / 1000), 2)
        if group == "sand":
            return round(quantity * 0.00004 + 5, 2)
        if group == "hose":
            return round(quantity * 2.4999999999, 2)
        each = Decimal("4.99") / 144
        return (each * quantity).quantize(Decimal("0.01"), ROUND_HALF_UP)
    """
  expected = """
    Prices from price, for orders within these ranges:
      group     washers, sand, hose, screws
      quantity  1 to 10000

    Row  group    Price in dollars                             Example order            Costs
    ---  -------  -------------------------------------------  ---------------------  -------
    1    washers  quantity × 0.00499, rounded                  washers, quantity 100    $0.50
    2    sand     quantity × 0.00004, plus 5, rounded          sand, quantity 100       $5.00
    3    hose     quantity × 2.50, rounded                     hose, quantity 100     $250.00
    4    screws   0.03465277777777777777777777778 × quantity,  screws, quantity 100     $3.47
                  rounded with halves up

    Each order matches exactly one row. Work a price from left to right.
    Every example was checked by calling the original function.
    Rounding is to the cent unless a row says otherwise.
    Plain "rounded" means rounded with halves to even.
    The register uses floating point in rows 1, 2, 3, so an amount that falls
    exactly on a rounding boundary may go the other way there.
    The register keeps only 28 digits in row 4, so an amount that falls exactly on a
    rounding boundary may go the other way there.

    """
  with_file(source, () => {
    expect run_command(
      "prices.py price group=washers,sand,hose,screws quantity=1..10000 --dollars --short"
    ) == CommandResult { stdout: expected }
  })
}

test "each stretch of a merged row has to allow its short numbers" with scenarios {
  body = " return round(Decimal('2.500004') * quantity, 2) if quantity not in range(9, 2000) else 0"
  expect rows_of(body, "quantity=1..2000 each=1 --short")[0]
    .ends_with("2.500004 × quantity, rounded")
}

test "a number that changes no cost is short however wide the ranges are" with scenarios {
  expect rows_of(
    " return round(total + Decimal('3.33333'), 2)",
    "quantity=1..9999999 each=1..9999999 --short",
  ) == ["quantity × each, plus 3.3333, rounded"]
}

test "a divisor isn't shortened to zero" with scenarios {
  expect rows_of(" return quantity / Decimal('0.00004')", "quantity=1..9 each=1 --short")
    == ["quantity, divided by 0.00004"]
}

test "--short changes no refusal" with scenarios {
  body = each(
    " while total: pass",
    " return 1 if total > 99 else 2",
    " return Decimal('1.23456') / (quantity - 7)",
  )
  ranges = "quantity=1..60 each=0.01..99.99"
  expect rows_of(body, ranges)[0].starts_with("line 3: ")
  expect rows_of(body, "--short {ranges}") == rows_of(body, ranges)
}

test "--short may come first, and --help lists it" with scenarios {
  with_file("def price(quantity):\n return quantity * (10 / 3)", () => {
    expect run_command("--short prices.py price quantity=1..9").stdout
      .contains("quantity × 3.3333,")
    expect run_command("--help").stdout.contains("\n  --short ")
  })
}
