// These tests run the real main on a simulated machine, with the real Python. This file has the
// helpers that they share, and the command line's tests. Each other subject is in end_to_end/.
import server/scenarios { CommandResult, run_command }

pub fn with_file(source: Str, scene: fn()) {
  scenarios.run(main, autostart: false, files: [("prices.py", source)], scene)
}

const decimal_imports = "from decimal import Decimal, ROUND_DOWN, ROUND_HALF_UP\n\n"

pub fn with_decimals(source: Str, scene: fn()) { with_file(decimal_imports + source, scene) }

pub fn stopped(exit_code: u8, message: Str) -> CommandResult {
  CommandResult { exit_code, stderr: "discount-table: {message}\n" }
}

// Returns the first line of each row up to its price, or else the refusal.
pub fn rows_of(body: Str, ranges: Str = "quantity=1..60 each=0.01..99.99") -> List<Text> {
  source = "def price(quantity, each, tier='retail'):\n total = quantity * each\n{body}"
  var rows = List<Text>()
  with_file(source + "\nfrom decimal import Decimal", () => {
    result = run_command("prices.py price {ranges} --dollars")
    lines = result.stdout.lines()
    rows = result.stderr.lines().map(line => "{line.trim_prefix("discount-table: prices.py, ")}")
    at = lines.find_where(line => line.starts_with("Row")) else return
    titles = cells_of(lines[at])
    for line in lines[at + 2..].filter(each => each.get(0)?.is_digit() == true) {
      rows.push(cells_of(line)[1..titles.size - 2].join(" | "))
    }
  })

  rows
}

fn cells_of(line: Str) -> List<Text> {
  line.split_text("  ").map(cell => "{cell.trim()}").filter(cell => not cell.is_empty())
}

const two_tiers = """
  def price(tier, group, quantity):
      if tier == "trade" and quantity >= 10 and group != "tools":
          return quantity * 90
      return quantity * 100
  print("this is left out")
  """

test "a table has its ranges, its rows and its notes" with scenarios {
  expected = """
    Prices from price, for orders within these ranges:
      tier      retail, trade
      group     lumber, paint, drywall, tools
      quantity  1 to 99

    Row  tier    group          quantity  Price in cents  Example order                Costs
    ---  ------  -------------  --------  --------------  --------------------------  ------
    1    retail  any            any       quantity × 100  retail, lumber, quantity 3   $3.00
    2    trade   any but tools  1 to 9    quantity × 100  trade, lumber, quantity 3    $3.00
    3    trade   any but tools  10 to 99  quantity × 90   trade, lumber, quantity 20  $18.00
    4    trade   tools          any       quantity × 100  trade, tools, quantity 3     $3.00

    Each order matches exactly one row. Work a price from left to right.
    Every example was checked by calling the original function.

    """
  with_file(two_tiers, () => {
    expect run_command(
      "prices.py price tier=retail,trade group=lumber,paint,drywall,tools quantity=1..99"
    ) == CommandResult { stdout: expected }
  })
}

test "a price in dollars is checked in whole cents" with scenarios {
  with_file("def price(each):\n return each * 3 / 8", () => {
    expect run_command("--dollars prices.py price each=0.12").stdout.contains("$0.05\n")
  })
}

test "a refusal names the line, and prints no table" with scenarios {
  with_file("def price(quantity):\n while quantity:\n  pass", () => {
    expect run_command("prices.py price quantity=1..9")
      == stopped(1, "prices.py, line 2: a loop can't be turned into table rows")
  })
}

test "a mistake on the command line exits with 2" with scenarios {
  with_file(two_tiers, () => {
    expect run_command("gone.py price") == stopped(2, "gone.py: no such file or folder")
    expect run_command("prices.py cost") == stopped(2, "prices.py has no function named cost")
    expect run_command("prices.py price tier=a")
      == stopped(2, "declare the range or the choices of group")
    expect run_command("prices.py price n=9..1")
      == stopped(2, "n=9..1: the range ends before it starts")
    expect run_command("prices.py").exit_code == 2
  })
}

test "an order that would crash on the int that max picks is refused" with scenarios {
  source = """
    def price(quantity, coupon):
        return max(Decimal("4.99") * quantity - coupon, 0).quantize(Decimal("0.01"))
    """
  reason = "`quantize` is called on an int or a float, for the order quantity=1, coupon=5"
  with_decimals(source, () => {
    expect run_command("prices.py price quantity=1..500 coupon=0..20 --dollars")
      == stopped(1, "prices.py, line 4: {reason}")
  })
}

fn capped_discount(off: Str) -> Text {
  """
    from decimal import Decimal, ROUND_HALF_UP

    def price(quantity, each: Decimal):
        total = quantity * each
        off = {off}
        return max(total - off, 0).quantize(Decimal("0.01"), rounding=ROUND_HALF_UP)
    """
}

const shelf_prices = "prices.py price quantity=1..500 each=0.01..999.99 --dollars"

test "a capped discount is tabled, without the floor that it never reaches" with scenarios {
  expected = """
    Prices from price, for orders within these ranges:
      quantity  1 to 500
      each      0.01 to 999.99

    Row  Price in dollars                     Example order            Costs
    ---  -----------------------------------  ----------------------  ------
    1    quantity × each, less (12% of that,  quantity 20, each 3.00  $52.80
         at most 250), rounded

    Each order matches exactly one row. Work a price from left to right.
    Every example was checked by calling the original function.
    "That" is the amount so far, just before the clause that it's in.
    Rounding is to the cent unless a row says otherwise.
    Plain "rounded" means rounded with halves up.

    """
  with_file(capped_discount("min(total * Decimal('0.12'), 250)"), () => {
    expect run_command(shelf_prices) == CommandResult { stdout: expected }
  })
}

test "a capped discount that can reach its floor is refused" with scenarios {
  reason = "`quantize` is called on an int or a float, for the order quantity=1, each=0.01"
  with_file(capped_discount("min(total * Decimal('0.12'), 250) + 5"), () => {
    expect run_command(shelf_prices) == stopped(1, "prices.py, line 6: {reason}")
  })
}

const rates_below_all: List<Text> = [
  "0.0001", "0.12", "0.5", "0.99", "0.9999", "0.9999999999", "0.999999999999999999",
]

test "no capped share of a total reaches the floor, whatever the rate and the cap" with scenarios {
  set_time_limit(120s)
  share = "total * Decimal('{each(rates_below_all)}')"
  cap = each("250", "Decimal(250)", "5 * quantity")
  with_file(capped_discount(each("min({share}, {cap})", "min({cap}, {share})")), () => {
    result = run_command(shelf_prices)
    expect result.stderr == "" and result.stdout.contains("Costs")
    expect not result.stdout.contains("at least")
  })
}

test "a capped share that can be over the total is refused, whatever the cap" with scenarios {
  cap = each("250", "Decimal(250)", "5 * quantity")
  share = each("total * Decimal('1.0001')", "total * Decimal('0.9999') + Decimal('0.01')")
  reason = "`quantize` is called on an int or a float, for the order quantity=1, each=0.01"
  with_file(capped_discount(each("min({share}, {cap})", "min({cap}, {share})")), () => {
    expect run_command(shelf_prices) == stopped(1, "prices.py, line 6: {reason}")
  })
}

test "a check on a line of its own, ndigits and a named step are followed" with scenarios {
  source = """
    from decimal import Decimal

    def check(quantity):
        if quantity > 400:
            raise ValueError("call the desk")

    def price(tier, quantity):
        check(quantity)
        total = quantity * Decimal("4.995")
        if tier == "trade":
            return round(total * Decimal("0.90"), ndigits=2)
        cent = Decimal("0.01")
        return total.quantize(cent)
    """
  expected = """
    Prices from price, for orders within these ranges:
      tier      retail, trade
      quantity  1 to 500

    Row  tier    quantity    Price in dollars                     Example order          Costs
    ---  ------  ----------  -----------------------------------  --------------------  ------
    1    retail  1 to 400    quantity × 4.995, rounded            retail, quantity 20   $99.90
    2    any     401 to 500  no price: call the desk              retail, quantity 401       -
    3    trade   1 to 400    quantity × 4.995, less 10%, rounded  trade, quantity 20    $89.91

    Each order matches exactly one row. Work a price from left to right.
    Every example was checked by calling the original function.
    Rounding is to the cent unless a row says otherwise.
    Plain "rounded" means rounded with halves to even.

    """
  with_file(source, () => {
    expect run_command("prices.py price tier=retail,trade quantity=1..500 --dollars")
      == CommandResult { stdout: expected }
  })
}

const checks = """

  def check(quantity, most=40):
   if quantity > most: raise ValueError("call the desk")
   return 1 / 3
  class Rules:
   check = check
  from decimal import Decimal, ROUND_UP
  TENTH = Decimal("0.1")
  """

// The first of each group is the plainest way to write it.
const spellings: List<List<Text>> = [
  [
    "_ = check(quantity); return x",
    "check(quantity); return x",
    "check(most=40, quantity=quantity); return x",
    "Rules.check(quantity); return x",
    "if quantity > 5: check(quantity)\n return x",
  ],
  [
    "return round(x, 1)",
    "return round(x, ndigits=1)",
    "return round(ndigits=1, number=x)",
    "places = 1; return round(x, ndigits=places)",
    "return x.quantize(exp=TENTH)",
    "step = Decimal('0.1'); return x.quantize(step)",
    "step: Decimal = TENTH; other = step; step = 5; return x.quantize(other)",
    "step = Decimal('0.10'); step = TENTH; x = x.quantize(step); step = 7; return x",
    "step = TENTH\n if quantity > 99: step = Decimal(1); return 0\n return x.quantize(step)",
    "if quantity > 5: step = TENTH\n else: step = Decimal('0.1')\n return x.quantize(step)",
    "if quantity > 0: step = TENTH\n return x.quantize(step)",
  ],
  [
    "return x.quantize(TENTH, ROUND_UP)",
    "return x.quantize(rounding=ROUND_UP, exp=TENTH)",
    "step, mode = TENTH, ROUND_UP; return x.quantize(step, rounding=mode)",
  ],
  ["return round(x)", "return round(number=x)"],
]

fn rows_for(statements: Str) -> List<Text> {
  rows_of(" x = Decimal('4.995') * quantity\n {statements}{checks}", "quantity=1..60 each=1")
}

test "a call or a rounding gets the same rows however it's written" with scenarios {
  group = each(spellings)
  plain = rows_for(group[0])
  expect not plain[0].starts_with("line ") and rows_for(each(group[1..])) == plain
}

test "a name is only taken for a step where it's sure to be that step" with scenarios {
  change = each(
    "if quantity > 5: step = Decimal('0.10')",
    "if quantity > 5: step = x",
    "if quantity < 5: pass\n elif quantity < 9:\n  if quantity > 7: return 0\n  step = Decimal(1)",
    "step /= 10",
    "_, step = (1, x) if quantity > 5 else (2, x)",
    "match x:\n  case step: pass",
  )
  expect rows_for("step = TENTH\n {change}\n return x.quantize(step)")
    == ["line {5 + change.lines().size}: `step` isn't supported"]
  expect rows_for("if quantity > 5: each = 1\n return round(x, each)")
    == ["line 5: `each` isn't supported"]
}

test "a step that's named for only some orders crashes the others" with scenarios {
  rounding = each("TENTH\n return x.quantize(step)", "1\n return round(x, step)")
  expect rows_for("if quantity < 6: step = {rounding}")
    == ["line 5: `step` is used before it's set, for the order quantity=6, each=1"]
}

test "discounts that are listed by quantity get a row for each stretch" with scenarios {
  source = """
    TIER = \{"retail": 0, "trade": 5, "pro": 10}
    GROUP = \{f"g\{n}": n % 2 for n in range(1, 13)}
    VOLUME = [0] * 200 + [2] * 100 + [5] * 201

    def price(tier, group, quantity, each):
        percent = TIER[tier] + GROUP[group] + VOLUME[quantity]
        return quantity * each * (100 - percent) // 100
    """
  expected = """
    Prices from price, for orders within these ranges:
      tier      retail, trade, pro
      group     g1, g2, g3, g4, g5, g6, g7, g8, g9, g10, g11, g12
      quantity  100 to 500
      each      1 to 100000

    Row  tier    group                 quantity    Price in cents                           Example order                      Costs
    ---  ------  --------------------  ----------  ---------------------------------------  -------------------------------  -------
    1    retail  g1, g3, g5, g7, g9,   100 to 199  quantity × each, less 1%, rounded down   retail, g1, quantity 100,        $297.00
                 g11                                                                        each 300
    2    retail  g1, g3, g5, g7, g9,   200 to 299  quantity × each, less 3%, rounded down   retail, g1, quantity 200,        $582.00
                 g11                                                                        each 300
    3    retail  g1, g3, g5, g7, g9,   300 to 500  quantity × each, less 6%, rounded down   retail, g1, quantity 300,        $846.00
                 g11                                                                        each 300
    4    retail  g2, g4, g6, g8, g10,  100 to 199  quantity × each                          retail, g2, quantity 100,        $300.00
                 g12                                                                        each 300
    5    retail  g2, g4, g6, g8, g10,  200 to 299  quantity × each, less 2%, rounded down   retail, g2, quantity 200,        $588.00
                 g12                                                                        each 300
    6    retail  g2, g4, g6, g8, g10,  300 to 500  quantity × each, less 5%, rounded down   retail, g2, quantity 300,        $855.00
                 g12                                                                        each 300
    7    trade   g1, g3, g5, g7, g9,   100 to 199  quantity × each, less 6%, rounded down   trade, g1, quantity 100,         $282.00
                 g11                                                                        each 300
    8    trade   g1, g3, g5, g7, g9,   200 to 299  quantity × each, less 8%, rounded down   trade, g1, quantity 200,         $552.00
                 g11                                                                        each 300
    9    trade   g1, g3, g5, g7, g9,   300 to 500  quantity × each, less 11%, rounded down  trade, g1, quantity 300,         $801.00
                 g11                                                                        each 300
    10   trade   g2, g4, g6, g8, g10,  100 to 199  quantity × each, less 5%, rounded down   trade, g2, quantity 100,         $285.00
                 g12                                                                        each 300
    11   trade   g2, g4, g6, g8, g10,  200 to 299  quantity × each, less 7%, rounded down   trade, g2, quantity 200,         $558.00
                 g12                                                                        each 300
    12   trade   g2, g4, g6, g8, g10,  300 to 500  quantity × each, less 10%, rounded down  trade, g2, quantity 300,         $810.00
                 g12                                                                        each 300
    13   pro     g1, g3, g5, g7, g9,   100 to 199  quantity × each, less 11%, rounded down  pro, g1, quantity 100, each 300  $267.00
                 g11
    14   pro     g1, g3, g5, g7, g9,   200 to 299  quantity × each, less 13%, rounded down  pro, g1, quantity 200, each 300  $522.00
                 g11
    15   pro     g1, g3, g5, g7, g9,   300 to 500  quantity × each, less 16%, rounded down  pro, g1, quantity 300, each 300  $756.00
                 g11
    16   pro     g2, g4, g6, g8, g10,  100 to 199  quantity × each, less 10%, rounded down  pro, g2, quantity 100, each 300  $270.00
                 g12
    17   pro     g2, g4, g6, g8, g10,  200 to 299  quantity × each, less 12%, rounded down  pro, g2, quantity 200, each 300  $528.00
                 g12
    18   pro     g2, g4, g6, g8, g10,  300 to 500  quantity × each, less 15%, rounded down  pro, g2, quantity 300, each 300  $765.00
                 g12

    Each order matches exactly one row. Work a price from left to right.
    Every example was checked by calling the original function.
    Rounding is to a whole number unless a row says otherwise.

    """
  with_file(source, () => {
    expect run_command(
      "prices.py price tier=retail,trade,pro group=g1,g2,g3,g4,g5,g6,g7,g8,g9,g10,g11,g12 quantity=100..500 each=1..100000"
    ) == CommandResult { stdout: expected }
  })
}
