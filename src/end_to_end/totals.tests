// Conditions that go by the order's total: the column, its limits and its examples.
import server/scenarios { CommandResult, run_command }
import ../main { rows_of, stopped, with_file }

const in_cents = "tier=retail,pro quantity=1..60 each=1..9999"

const two_ranges = "this condition depends on two ranges at once, which rows can't show"

test "a discount that goes by spend gets a column for the total" with scenarios {
  source = """
    def price(tier, quantity, list_cents):
        total = quantity * list_cents
        if tier == "retail":
            return total
        percent = 5
        if total >= 50000:
            percent = 8
        if total >= 150000:
            percent = 12
        return (total * (100 - percent) + 50) // 100
    """
  expected = """
    Prices from price, for orders within these ranges:
      tier        retail, trade
      quantity    1 to 500
      list_cents  1 to 100000

    Row  tier    quantity × list_cents  Price in cents                            Example order            Costs
    ---  ------  ---------------------  ----------------------------------------  --------------------  --------
    1    retail  any                    quantity × list_cents                     retail, quantity 20,    $60.00
                                                                                  list_cents 300
    2    trade   up to 49999            quantity × list_cents, less 5%, rounded   trade, quantity 1,     $474.99
                                                                                  list_cents 49999
    3    trade   50000 to 149999        quantity × list_cents, less 8%, rounded   trade, quantity 1,     $460.00
                                                                                  list_cents 50000
    4    trade   150000 or more         quantity × list_cents, less 12%, rounded  trade, quantity 2,    $1320.00
                                                                                  list_cents 75000

    Each order matches exactly one row. Work a price from left to right.
    Every example was checked by calling the original function.
    Rounding is to a whole number unless a row says otherwise.
    Plain "rounded" means rounded with halves up.

    """
  with_file(source, () => {
    expect run_command("prices.py price tier=retail,trade quantity=1..500 list_cents=1..100000")
      == CommandResult { stdout: expected }
  })
}

test "a limit in dollars has the places of both ranges" with scenarios {
  source = """
    DELIVERY = 79


    def price(quantity, each):
        total = quantity * each
        if total > 500:
            return total
        return total + DELIVERY
    """
  expected = """
    Prices from price, for orders within these ranges:
      quantity  1 to 500
      each      0.01 to 299.99

    Row  quantity × each  Price in dollars          Example order              Costs
    ---  ---------------  ------------------------  -----------------------  -------
    1    up to 500.00     quantity × each, plus 79  quantity 2, each 250.00  $579.00
    2    500.01 or more   quantity × each           quantity 3, each 166.67  $500.01

    Each order matches exactly one row. Work a price from left to right.
    Every example was checked by calling the original function.

    """
  with_file(source, () => {
    expect run_command("prices.py price quantity=1..500 each=0.01..299.99 --dollars")
      == CommandResult { stdout: expected }
  })
}

test "a limit is on the plain total, though the function tests a discounted one" with scenarios {
  source = """
    PERCENT = \{"trade": 5, "pro": 10}


    def delivery(goods):
        return 0 if goods >= 50000 else 7900


    def price(tier, quantity, list_cents):
        goods = quantity * list_cents * (100 - PERCENT[tier]) // 100
        return goods + delivery(goods)
    """
  expected = """
    Prices from price, for orders within these ranges:
      tier        trade, pro
      quantity    1 to 500
      list_cents  1 to 20000

    Row  tier   quantity × list_cents  Price in cents                                  Example order         Costs
    ---  -----  ---------------------  ----------------------------------------------  ------------------  -------
    1    trade  up to 52631            quantity × list_cents, less 5%, rounded down,   trade, quantity 5,  $578.98
                                       plus 7900                                       list_cents 10526
    2    trade  52632 or more          quantity × list_cents, less 5%, rounded down    trade, quantity 3,  $500.00
                                                                                       list_cents 17544
    3    pro    up to 55555            quantity × list_cents, less 10%, rounded down,  pro, quantity 5,    $578.99
                                       plus 7900                                       list_cents 11111
    4    pro    55556 or more          quantity × list_cents, less 10%, rounded down   pro, quantity 4,    $500.00
                                                                                       list_cents 13889

    Each order matches exactly one row. Work a price from left to right.
    Every example was checked by calling the original function.
    Rounding is to a whole number unless a row says otherwise.

    """
  with_file(source, () => {
    expect run_command("prices.py price tier=trade,pro quantity=1..500 list_cents=1..20000")
      == CommandResult { stdout: expected }
  })
}

test "a small quantity gets no row for a total that it can't reach" with scenarios {
  source = """
    def price(quantity, list_cents):
        total = quantity * list_cents
        if quantity < 50:
            if total >= 1000000:
                return total - 50000
            return total
        if total >= 1000000:
            return total - 100000
        return total - 25
    """
  expected = """
    Prices from price, for orders within these ranges:
      quantity    1 to 500
      list_cents  100 to 10000

    Row  quantity   quantity × list_cents  Price in cents                      Example order                      Costs
    ---  ---------  ---------------------  ----------------------------------  ------------------------------  --------
    1    1 to 49    any                    quantity × list_cents               quantity 7, list_cents 1000       $70.00
    2    50 to 500  up to 999999           quantity × list_cents, less 25      quantity 111, list_cents 9009   $9999.74
    3    50 to 500  1000000 or more        quantity × list_cents, less 100000  quantity 100, list_cents 10000  $9000.00

    Each order matches exactly one row. Work a price from left to right.
    Every example was checked by calling the original function.

    """
  with_file(source, () => {
    expect run_command("prices.py price quantity=1..500 list_cents=100..10000")
      == CommandResult { stdout: expected }
  })
}

test "a minimum and a maximum order get rows with no price" with scenarios {
  source = """
    from decimal import Decimal

    FEE = \{"retail": Decimal("4.50"), "trade": Decimal("0")}


    def price(tier: str, quantity: int, each: Decimal):
        total = quantity * each
        if total < 25:
            raise ValueError("under the minimum order")
        if total > 10000:
            raise ValueError("call the desk")
        return total + FEE[tier]
    """
  expected = """
    Prices from price, for orders within these ranges:
      tier      retail, trade
      quantity  1 to 200
      each      0.50 to 99.99

    Row  tier    quantity × each    Price in dollars                   Example order                    Costs
    ---  ------  -----------------  ---------------------------------  ------------------------------  ------
    1    retail  25.00 to 10000.00  quantity × each, plus 4.50         retail, quantity 1, each 25.00  $29.50
    2    any     up to 24.99        no price: under the minimum order  retail, quantity 1, each 24.99       -
    3    any     10000.01 or more   no price: call the desk            retail, quantity 101,                -
                                                                       each 99.01
    4    trade   25.00 to 10000.00  quantity × each                    trade, quantity 1, each 25.00   $25.00

    Each order matches exactly one row. Work a price from left to right.
    Every example was checked by calling the original function.

    """
  with_file(source, () => {
    expect run_command(
      "prices.py price tier=retail,trade quantity=1..200 each=0.50..99.99 --dollars"
    ) == CommandResult { stdout: expected }
  })
}

test "a cell may have a single total or several bands" with scenarios {
  expect rows_of(" return 1 if total == 600 else 2 if 700 < total < 800 else 3", in_cents)
    == ["up to 599, | 3.00", "600 | 1.00", "701 to 799 | 2.00"]
}

test "a total can pick a rate from a list, or be tested for zero" with scenarios {
  body = " return (5, 6, 7)[min(total // 500, 2)] + 0 * (9 // quantity) if total else None"
  expect rows_of(body, "quantity=0..60 each=0..999")
    == ["up to 0 | no price: None", "1 to 499 | 5.00", "500 to 999 | 6.00", "1000 or more | 7.00"]
}

test "a condition that rows could show without a total goes by one only if another needs it"
    with scenarios {
  single = " if quantity == 1 and total > 500: return 1\n"
  expect rows_of("{single} return 2", in_cents)
    == ["1 | 1 to 500 | 2.00", "1 | 501 to 9999 | 1.00", "2 to 60 | any | 2.00"]
  expect rows_of("{single} return 3 if total > 20000 else 2", in_cents) == [
    "1 | up to 500 | 2.00",
    "1 | 501 or more | 1.00",
    "2 to 60 | up to 20000 | 2.00",
    "2 to 60 | 20001 or more | 3.00",
  ]
}

test "a total is followed even if the first path to reach it has one quantity" with scenarios {
  body = " fee = 1 if quantity == 1 else 2\n return 0 if total - total % 10000 > 25000 else fee"
  expect rows_of(body, "quantity=1..60 each=1..99999")
    == ["1 | up to 29999 | 1.00", "any | 30000 or more | 0.00", "2 to 60 | up to 29999 | 2.00"]
}

test "a total in an error's message, or one that changes no price, gets no column" with scenarios {
  expect rows_of(" raise ValueError(total > 99)") == ["no price: ValueError"]
  expect rows_of(" return 1 if total > 99 else 1") == ["1.00"]
}

test "a spoiled example gives way to another near the limit" with scenarios {
  source = "def price(quantity, each):\n total = quantity * each\n"
    + " return int(total * (1 - 0.07)) if total >= 1000 else total"
  with_file(source, () => {
    table = run_command("prices.py price quantity=1..2 each=1..2000").stdout
    expect table.contains("quantity 1, each 1001")
    expect table.contains("In row 2, for quantity=1, each=1000, the function gives $9.29")
  })
}

test "a crash at just the highest total is named" with scenarios {
  source = """
    REBATE = \{"trade": 2500}


    def price(tier, quantity, list_cents):
        total = quantity * list_cents
        if total >= 400000:
            return total - REBATE[tier]
        return total
    """
  reason = "a key is missing from a dict"
  with_file(source, () => {
    expect run_command("prices.py price tier=trade,pro quantity=1..200 list_cents=1..2000")
      == stopped(
        1,
        "prices.py, line 7: {reason}, for the order tier=pro, quantity=200, list_cents=2000",
      )
  })
}

test "a floor that only lower totals would reach is no crash" with scenarios {
  price = "max(Decimal(total) - 50, 0).quantize(Decimal(1))"
  expect rows_of(" return {price} if total >= 50 else 1", in_cents).size == 2
  expect rows_of(" return {price} if total >= 49 else 1", in_cents) == [
    "line 3: `quantize` is called on an int or a float, for the order tier=retail, quantity=1, each=49",
  ]
}

test "a cap on the total makes no rows, even for one quantity or across a limit" with scenarios {
  body = " return min(total, 700) if total < 5000 or tier == 'retail' or quantity == 1 else 9"
  expect rows_of(body, in_cents) == [
    "retail | any | any | quantity × each, at most 700",
    "pro | 1 | any | quantity × each, at most 700",
    "pro | 2 to 60 | up to 4999 | quantity × each, at most 700",
    "pro | 2 to 60 | 5000 or more | 9.00",
  ]
}

test "a cap on the total makes no row for the quantities that can't reach it" with scenarios {
  body = " return 9 if quantity > 1 and tier == 'pro' and total > 50 else min(total, 20000)"
  expect rows_of(body, in_cents)[0] == "retail | any | any | quantity × each, at most 20000"
}

test "a cap or a floor is left out of a row whose totals settle it" with scenarios {
  expect rows_of(" return max(total - 50, 0) if total >= 50 else min(total, 70)", in_cents)
    == ["up to 49 | quantity × each", "50 or more | quantity × each, less 50"]
}

test "rows merge once their floors are left out" with scenarios {
  body = " return None if total < 50 else max(total, 20) if tier == 'pro' else total"
  expect rows_of(body, in_cents) == ["up to 49 | no price: None", "50 or more | quantity × each"]
}

test "a unit price that's rounded before it's multiplied is refused" with scenarios {
  source = """
    def price(quantity, list_cents):
        each = list_cents * 90 // 100
        goods = quantity * each
        if goods >= 50000:
            return goods
        return goods + 7900
    """
  reason = "this condition depends on two ranges at once, which rows can't show"
  with_file(source, () => {
    expect run_command("prices.py price quantity=1..500 list_cents=1..20000")
      == stopped(1, "prices.py, line 4: {reason}")
  })
}

test "a condition on several ranges is refused unless it goes by their total" with scenarios {
  ranges = "quantity=1..60 each=1..999 tier=1..9"
  other = each(
    "quantity + each > 500",
    "total * tier > 500",
    "total + tier > 500",
    "each > 500 / quantity",
  )
  expect rows_of(" return 1 if {other} else 2", ranges) == ["line 3: {two_ranges}"]
}

test "a second pair, a range below zero and a fourth band are refused" with scenarios {
  body = " if total > 500: return 1\n return 2 if quantity * tier > 50 else 3"
  expect rows_of(body, "quantity=1..60 each=1..999 tier=1..9") == ["line 4: {two_ranges}"]
  expect rows_of(" return 1 if quantity > 0 and total > 500 else 2", "quantity=-5..60 each=1..999")
    == ["line 3: {two_ranges}"]
  expect rows_of(" return 1 if abs(total - 500) == 100 else 2", in_cents)
    == ["line 3: this condition keeps switching on and off across a range, which rows can't show"]
}

test "two very wide ranges are too close to call, even where a branch narrows one" with scenarios {
  body = " return 1 if {each("", "quantity < 9 and ")}total > 500 else 2"
  expect rows_of(body, "quantity=0..100000 each=0..100000")
    == ["line 3: this condition is too close to call across the declared ranges"]
  expect rows_of(body, "quantity=1..100000 each=0..100000")
    .any(row => row.ends_with("501 or more | 1.00"))
}
