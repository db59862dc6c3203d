// These tests run the real main on a simulated machine, with the real Python.
import server/scenarios { CommandResult, run_command }

fn with_file(source: Str, scene: fn()) {
  scenarios.run(main, autostart: false, files: [("prices.py", source)], scene)
}

fn stopped(exit_code: u8, message: Str) -> CommandResult {
  CommandResult { exit_code, stderr: "discount-table: {message}\n" }
}

const two_tiers = """
  def price(tier, group, quantity):
      if tier == "trade" and quantity >= 10 and group != "tools":
          return quantity * 90
      return quantity * 100
  print("this is left out")
  """

test "a table has its ranges, its rows and its notes" with scenarios {
  expected = """
    Prices from price, for orders within these ranges:
      tier      retail, trade
      group     lumber, paint, drywall, tools
      quantity  1 to 99

    Row  tier    group          quantity  Price in cents  Example order                Costs
    ---  ------  -------------  --------  --------------  --------------------------  ------
    1    retail  any            any       quantity × 100  retail, lumber, quantity 3   $3.00
    2    trade   any but tools  1 to 9    quantity × 100  trade, lumber, quantity 3    $3.00
    3    trade   any but tools  10 to 99  quantity × 90   trade, lumber, quantity 20  $18.00
    4    trade   tools          any       quantity × 100  trade, tools, quantity 3     $3.00

    Each order matches exactly one row. Work a price from left to right.
    Every example was checked by calling the original function.

    """
  with_file(two_tiers, () => {
    expect run_command(
      "prices.py price tier=retail,trade group=lumber,paint,drywall,tools quantity=1..99"
    ) == CommandResult { stdout: expected }
  })
}

test "a table warns of floating-point error, even where its rounding was simplified away"
    with scenarios {
  with_file("def price(quantity):\n return int(quantity * 1000 * (1 - 0.07))", () => {
    notes = run_command("prices.py price quantity=1..99").stdout.replace("\n", " ")
    expect notes.contains("The register uses floating point in row 1,")
    expect notes.contains(
      "In row 1, for quantity=1, the function gives $9.29 and the table gives $9.30."
    )
  })
}

test "a price in dollars is checked in whole cents" with scenarios {
  with_file("def price(each):\n return each * 3 / 8", () => {
    expect run_command("--dollars prices.py price each=0.12").stdout.contains("$0.05\n")
  })
}

test "a refusal names the line, and prints no table" with scenarios {
  with_file("def price(quantity):\n while quantity:\n  pass", () => {
    expect run_command("prices.py price quantity=1..9")
      == stopped(1, "prices.py, line 2: a loop can't be turned into table rows")
  })
}

test "a mistake on the command line exits with 2" with scenarios {
  with_file(two_tiers, () => {
    expect run_command("gone.py price") == stopped(2, "gone.py: no such file or folder")
    expect run_command("prices.py cost") == stopped(2, "prices.py has no function named cost")
    expect run_command("prices.py price tier=a")
      == stopped(2, "declare the range or the choices of group")
    expect run_command("prices.py price n=9..1")
      == stopped(2, "n=9..1: the range ends before it starts")
    expect run_command("prices.py").exit_code == 2
  })
}

test "orders that the function turns away get a row" with scenarios {
  source = "def price(quantity):\n if quantity > 5: raise ValueError('Ask a manager')\n return 7"
  with_file(source, () => {
    expect run_command("prices.py price quantity=1..9").stdout
      .contains("2    6 to 9    no price: Ask a manager  quantity 6         -\n")
  })
}

test "a parameter that's annotated as a Decimal is given one" with scenarios {
  source = """
    from decimal import Decimal, ROUND_HALF_UP
    CENT = Decimal("0.01")
    def price(each: Decimal, fee: Decimal):
        return (each * Decimal("0.85")).quantize(CENT, rounding=ROUND_HALF_UP) + fee
    """
  with_file(source, () => {
    table = run_command("--dollars prices.py price each=0.01..999.99 fee=0.10").stdout
    expect table.contains("1    each, less 15%, rounded, plus 0.10  each 3.00, fee 0.10  $2.65\n")
    expect not table.contains("floating point")
  })
}
