// What's followed in a function and what's refused: calls, settings, long lists and conditions.
import server/scenarios { CommandResult, run_command }
import ../main { rows_of, stopped, with_file }

const checks = """

  def check(quantity, most=40):
   if quantity > most: raise ValueError("call the desk")
   return 1 / 3
  class Rules:
   check = check
  from decimal import Decimal, ROUND_UP
  TENTH = Decimal("0.1")
  """

// The first of each group is the plainest way to write it.
const spellings: List<List<Text>> = [
  [
    "_ = check(quantity); return x",
    "check(quantity); return x",
    "check(most=40, quantity=quantity); return x",
    "Rules.check(quantity); return x",
    "if quantity > 5: check(quantity)\n return x",
  ],
  [
    "return round(x, 1)",
    "return round(x, ndigits=1)",
    "return round(ndigits=1, number=x)",
    "places = 1; return round(x, ndigits=places)",
    "return x.quantize(exp=TENTH)",
    "step = Decimal('0.1'); return x.quantize(step)",
    "step: Decimal = TENTH; other = step; step = 5; return x.quantize(other)",
    "step = Decimal('0.10'); step = TENTH; x = x.quantize(step); step = 7; return x",
    "step = TENTH\n if quantity > 99: step = Decimal(1); return 0\n return x.quantize(step)",
    "if quantity > 5: step = TENTH\n else: step = Decimal('0.1')\n return x.quantize(step)",
    "if quantity > 0: step = TENTH\n return x.quantize(step)",
  ],
  [
    "return x.quantize(TENTH, ROUND_UP)",
    "return x.quantize(rounding=ROUND_UP, exp=TENTH)",
    "step, mode = TENTH, ROUND_UP; return x.quantize(step, rounding=mode)",
  ],
  ["return round(x)", "return round(number=x)"],
]

fn rows_for(statements: Str) -> List<Text> {
  rows_of(" x = Decimal('4.995') * quantity\n {statements}{checks}", "quantity=1..60 each=1")
}

test "a check on a line of its own, ndigits and a named step are followed" with scenarios {
  source = """
    from decimal import Decimal

    def check(quantity):
        if quantity > 400:
            raise ValueError("call the desk")

    def price(tier, quantity):
        check(quantity)
        total = quantity * Decimal("4.995")
        if tier == "trade":
            return round(total * Decimal("0.90"), ndigits=2)
        cent = Decimal("0.01")
        return total.quantize(cent)
    """
  expected = """
    Prices from price, for orders within these ranges:
      tier      retail, trade
      quantity  1 to 500

    Row  tier    quantity    Price in dollars                     Example order          Costs
    ---  ------  ----------  -----------------------------------  --------------------  ------
    1    retail  1 to 400    quantity × 4.995, rounded            retail, quantity 20   $99.90
    2    any     401 to 500  no price: call the desk              retail, quantity 401       -
    3    trade   1 to 400    quantity × 4.995, less 10%, rounded  trade, quantity 20    $89.91

    Each order matches exactly one row. Work a price from left to right.
    Every example was checked by calling the original function.
    Rounding is to the cent unless a row says otherwise.
    Plain "rounded" means rounded with halves to even.

    """
  with_file(source, () => {
    expect run_command("prices.py price tier=retail,trade quantity=1..500 --dollars")
      == CommandResult { stdout: expected }
  })
}

test "a call or a rounding gets the same rows however it's written" with scenarios {
  group = each(spellings)
  plain = rows_for(group[0])
  expect not plain[0].starts_with("line ") and rows_for(each(group[1..])) == plain
}

test "a name is only taken for a step where it's sure to be that step" with scenarios {
  change = each(
    "if quantity > 5: step = Decimal('0.10')",
    "if quantity > 5: step = x",
    "if quantity < 5: pass\n elif quantity < 9:\n  if quantity > 7: return 0\n  step = Decimal(1)",
    "step /= 10",
    "_, step = (1, x) if quantity > 5 else (2, x)",
    "match x:\n  case step: pass",
  )
  expect rows_for("step = TENTH\n {change}\n return x.quantize(step)")
    == ["line {5 + change.lines().size}: `step` isn't supported"]
  expect rows_for("if quantity > 5: each = 1\n return round(x, each)")
    == ["line 5: `each` isn't supported"]
}

test "a step that's named for only some orders crashes the others" with scenarios {
  rounding = each("TENTH\n return x.quantize(step)", "1\n return round(x, step)")
  expect rows_for("if quantity < 6: step = {rounding}")
    == ["line 5: `step` is used before it's set, for the order quantity=6, each=1"]
}

test "discounts that are listed by quantity get a row for each stretch" with scenarios {
  source = """
    TIER = \{"retail": 0, "trade": 5, "pro": 10}
    GROUP = \{f"g\{n}": n % 2 for n in range(1, 13)}
    VOLUME = [0] * 200 + [2] * 100 + [5] * 201

    def price(tier, group, quantity, each):
        percent = TIER[tier] + GROUP[group] + VOLUME[quantity]
        return quantity * each * (100 - percent) // 100
    """
  expected = """
    Prices from price, for orders within these ranges:
      tier      retail, trade, pro
      group     g1, g2, g3, g4, g5, g6, g7, g8, g9, g10, g11, g12
      quantity  100 to 500
      each      1 to 100000

    Row  tier    group                 quantity    Price in cents                           Example order                      Costs
    ---  ------  --------------------  ----------  ---------------------------------------  -------------------------------  -------
    1    retail  g1, g3, g5, g7, g9,   100 to 199  quantity × each, less 1%, rounded down   retail, g1, quantity 100,        $297.00
                 g11                                                                        each 300
    2    retail  g1, g3, g5, g7, g9,   200 to 299  quantity × each, less 3%, rounded down   retail, g1, quantity 200,        $582.00
                 g11                                                                        each 300
    3    retail  g1, g3, g5, g7, g9,   300 to 500  quantity × each, less 6%, rounded down   retail, g1, quantity 300,        $846.00
                 g11                                                                        each 300
    4    retail  g2, g4, g6, g8, g10,  100 to 199  quantity × each                          retail, g2, quantity 100,        $300.00
                 g12                                                                        each 300
    5    retail  g2, g4, g6, g8, g10,  200 to 299  quantity × each, less 2%, rounded down   retail, g2, quantity 200,        $588.00
                 g12                                                                        each 300
    6    retail  g2, g4, g6, g8, g10,  300 to 500  quantity × each, less 5%, rounded down   retail, g2, quantity 300,        $855.00
                 g12                                                                        each 300
    7    trade   g1, g3, g5, g7, g9,   100 to 199  quantity × each, less 6%, rounded down   trade, g1, quantity 100,         $282.00
                 g11                                                                        each 300
    8    trade   g1, g3, g5, g7, g9,   200 to 299  quantity × each, less 8%, rounded down   trade, g1, quantity 200,         $552.00
                 g11                                                                        each 300
    9    trade   g1, g3, g5, g7, g9,   300 to 500  quantity × each, less 11%, rounded down  trade, g1, quantity 300,         $801.00
                 g11                                                                        each 300
    10   trade   g2, g4, g6, g8, g10,  100 to 199  quantity × each, less 5%, rounded down   trade, g2, quantity 100,         $285.00
                 g12                                                                        each 300
    11   trade   g2, g4, g6, g8, g10,  200 to 299  quantity × each, less 7%, rounded down   trade, g2, quantity 200,         $558.00
                 g12                                                                        each 300
    12   trade   g2, g4, g6, g8, g10,  300 to 500  quantity × each, less 10%, rounded down  trade, g2, quantity 300,         $810.00
                 g12                                                                        each 300
    13   pro     g1, g3, g5, g7, g9,   100 to 199  quantity × each, less 11%, rounded down  pro, g1, quantity 100, each 300  $267.00
                 g11
    14   pro     g1, g3, g5, g7, g9,   200 to 299  quantity × each, less 13%, rounded down  pro, g1, quantity 200, each 300  $522.00
                 g11
    15   pro     g1, g3, g5, g7, g9,   300 to 500  quantity × each, less 16%, rounded down  pro, g1, quantity 300, each 300  $756.00
                 g11
    16   pro     g2, g4, g6, g8, g10,  100 to 199  quantity × each, less 10%, rounded down  pro, g2, quantity 100, each 300  $270.00
                 g12
    17   pro     g2, g4, g6, g8, g10,  200 to 299  quantity × each, less 12%, rounded down  pro, g2, quantity 200, each 300  $528.00
                 g12
    18   pro     g2, g4, g6, g8, g10,  300 to 500  quantity × each, less 15%, rounded down  pro, g2, quantity 300, each 300  $765.00
                 g12

    Each order matches exactly one row. Work a price from left to right.
    Every example was checked by calling the original function.
    Rounding is to a whole number unless a row says otherwise.

    """
  with_file(source, () => {
    expect run_command(
      "prices.py price tier=retail,trade,pro group=g1,g2,g3,g4,g5,g6,g7,g8,g9,g10,g11,g12 quantity=100..500 each=1..100000"
    ) == CommandResult { stdout: expected }
  })
}

test "a match on two values is followed, with a parameter left at its default" with scenarios {
  source = """
    def price(tier, group, quantity, member=False):
        match tier, group:
            case "closed", _:
                return None
            case "pro", "tools":
                each = 95
            case "pro", _:
                each = 90
            case _:
                each = 100
        return quantity * (each - 5 if member else each)
    """
  expected = """
    Prices from price, for orders within these ranges:
      tier      retail, pro, closed
      group     lumber, paint, drywall, tools
      quantity  1 to 100

    Row  tier    group          Price in cents  Example order                 Costs
    ---  ------  -------------  --------------  ---------------------------  ------
    1    retail  any            quantity × 100  retail, lumber, quantity 10  $10.00
    2    pro     any but tools  quantity × 90   pro, lumber, quantity 10      $9.00
    3    pro     tools          quantity × 95   pro, tools, quantity 10       $9.50
    4    closed  any            no price: None  closed, lumber, quantity 10       -

    Each order matches exactly one row. Work a price from left to right.
    Every example was checked by calling the original function.

    """
  with_file(source, () => {
    expect run_command(
      "prices.py price tier=retail,pro,closed group=lumber,paint,drywall,tools quantity=1..100"
    ) == CommandResult { stdout: expected }
  })
}

test "a limit on the total after a lookup by quantity is shown for each quantity" with scenarios {
  source = """
    VOLUME = [0] * 10 + [2] * 40 + [5] * 451

    def price(quantity, each):
        goods = quantity * each * (100 - VOLUME[quantity]) // 100
        return goods if goods >= 50000 else goods + 7900
    """
  expected = """
    Prices from price, for orders within these ranges:
      quantity  9 to 11
      each      1 to 10000

    Row  quantity  each           Price in cents                           Example order             Costs
    ---  --------  -------------  ---------------------------------------  ----------------------  -------
    1    9         1 to 5555      quantity × each, plus 7900               quantity 9, each 70      $85.30
    2    9         5556 to 10000  quantity × each                          quantity 9, each 7000   $630.00
    3    10        1 to 5102      quantity × each, less 2%, rounded down,  quantity 10, each 60     $84.88
                                  plus 7900
    4    10        5103 to 10000  quantity × each, less 2%, rounded down   quantity 10, each 7000  $686.00
    5    11        1 to 4638      quantity × each, less 2%, rounded down,  quantity 11, each 60     $85.46
                                  plus 7900
    6    11        4639 to 10000  quantity × each, less 2%, rounded down   quantity 11, each 4639  $500.08

    Each order matches exactly one row. Work a price from left to right.
    Every example was checked by calling the original function.
    Rounding is to a whole number unless a row says otherwise.

    """
  with_file(source, () => {
    expect run_command("prices.py price quantity=9..11 each=1..10000")
      == CommandResult { stdout: expected }
  })
}

test "a gap in a long dict is refused with an order that reaches it" with scenarios {
  source = """
    EACH = \{n: 100 if n < 25 else 95 for n in range(1, 61) if n != 37}

    def price(tier, quantity):
        if tier == "retail":
            return quantity * 100
        return quantity * EACH[quantity]
    """
  reason = "a key is missing from a dict, for the order tier=trade, quantity=37"
  with_file(source, () => {
    expect run_command("prices.py price tier=retail,trade quantity=1..100")
      == stopped(1, "prices.py, line 6: {reason}")
  })
}

test "a loop in a check on its own line is refused at the loop" with scenarios {
  source = """
    def check(quantity):
        for limit in (400, 800):
            if quantity == limit:
                raise ValueError("call the desk")

    def price(quantity):
        check(quantity)
        return quantity * 100
    """
  reason = "a loop can't be turned into table rows"
  with_file(source, () => {
    expect run_command("prices.py price quantity=1..500")
      == stopped(1, "prices.py, line 2: {reason}")
  })
}

test "a step that differs between branches is refused" with scenarios {
  source = """
    from decimal import Decimal

    def price(payment, quantity):
        step = Decimal("0.01")
        if payment == "cash":
            step = Decimal("0.1")
        return (quantity * Decimal("4.995")).quantize(step)
    """
  reason = "`step` isn't supported"
  with_file(source, () => {
    expect run_command("prices.py price payment=cash,card quantity=1..50 --dollars")
      == stopped(1, "prices.py, line 7: {reason}")
  })
}

test "a condition that keeps switching is refused" with scenarios {
  source = """
    def price(quantity):
        if quantity % 12 == 0:
            return quantity * 90
        return quantity * 100
    """
  reason = "this condition keeps switching on and off across a range, which rows can't show"
  with_file(source, () => {
    expect run_command("prices.py price quantity=1..100")
      == stopped(1, "prices.py, line 2: {reason}")
  })
}
