// These tests run the real main on a simulated machine, with the real Python. This file has the
// helpers that they share, and the command line's tests. Each other subject is in end_to_end/.
import server/scenarios { CommandResult, run_command }

pub fn with_file(source: Str, scene: fn()) {
  scenarios.run(main, autostart: false, files: [("prices.py", source)], scene)
}

const decimal_imports = "from decimal import Decimal, ROUND_DOWN, ROUND_HALF_UP\n\n"

pub fn with_decimals(source: Str, scene: fn()) { with_file(decimal_imports + source, scene) }

pub fn stopped(exit_code: u8, message: Str) -> CommandResult {
  CommandResult { exit_code, stderr: "discount-table: {message}\n" }
}

// Returns the first line of each row up to its price, or else the refusal.
pub fn rows_of(body: Str, ranges: Str = "quantity=1..60 each=0.01..99.99") -> List<Text> {
  source = "def price(quantity, each, tier='retail'):\n total = quantity * each\n{body}"
  var rows = List<Text>()
  with_file(source + "\nfrom decimal import Decimal", () => {
    result = run_command("prices.py price {ranges} --dollars")
    lines = result.stdout.lines()
    rows = result.stderr.lines().map(line => "{line.trim_prefix("discount-table: prices.py, ")}")
    at = lines.find_where(line => line.starts_with("Row")) else return
    titles = cells_of(lines[at])
    for line in lines[at + 2..].filter(each => each.get(0)?.is_digit() == true) {
      rows.push(cells_of(line)[1..titles.size - 2].join(" | "))
    }
  })

  rows
}

fn cells_of(line: Str) -> List<Text> {
  line.split_text("  ").map(cell => "{cell.trim()}").filter(cell => not cell.is_empty())
}

const two_tiers = """
  def price(tier, group, quantity):
      if tier == "trade" and quantity >= 10 and group != "tools":
          return quantity * 90
      return quantity * 100
  print("this is left out")
  """

test "a table has its ranges, its rows and its notes" with scenarios {
  expected = """
    Prices from price, for orders within these ranges:
      tier      retail, trade
      group     lumber, paint, drywall, tools
      quantity  1 to 99

    Row  tier    group          quantity  Price in cents  Example order                Costs
    ---  ------  -------------  --------  --------------  --------------------------  ------
    1    retail  any            any       quantity × 100  retail, lumber, quantity 3   $3.00
    2    trade   any but tools  1 to 9    quantity × 100  trade, lumber, quantity 3    $3.00
    3    trade   any but tools  10 to 99  quantity × 90   trade, lumber, quantity 20  $18.00
    4    trade   tools          any       quantity × 100  trade, tools, quantity 3     $3.00

    Each order matches exactly one row. Work a price from left to right.
    Every example was checked by calling the original function.

    """
  with_file(two_tiers, () => {
    expect run_command(
      "prices.py price tier=retail,trade group=lumber,paint,drywall,tools quantity=1..99"
    ) == CommandResult { stdout: expected }
  })
}

test "a price in dollars is checked in whole cents" with scenarios {
  with_file("def price(each):\n return each * 3 / 8", () => {
    expect run_command("--dollars prices.py price each=0.12").stdout.contains("$0.05\n")
  })
}

test "a refusal names the line, and prints no table" with scenarios {
  with_file("def price(quantity):\n while quantity:\n  pass", () => {
    expect run_command("prices.py price quantity=1..9")
      == stopped(1, "prices.py, line 2: a loop can't be turned into table rows")
  })
}

test "a mistake on the command line exits with 2" with scenarios {
  with_file(two_tiers, () => {
    expect run_command("gone.py price") == stopped(2, "gone.py: no such file or folder")
    expect run_command("prices.py cost") == stopped(2, "prices.py has no function named cost")
    expect run_command("prices.py price tier=a")
      == stopped(2, "declare the range or the choices of group")
    expect run_command("prices.py price n=9..1")
      == stopped(2, "n=9..1: the range ends before it starts")
    expect run_command("prices.py").exit_code == 2
  })
}
