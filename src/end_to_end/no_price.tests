// Orders that the function turns away, and the reason that their row gives.
import server/scenarios { CommandResult, run_command }
import ../main { with_file }

fn table_with_message(literal: Str) -> Text {
  var table = ""
  with_file("def price(quantity):\n assert quantity < 6, '{literal}'\n return 5", () => {
    table = run_command("prices.py price quantity=1..9").stdout
  })

  table
}

test "orders that the function turns away get a row" with scenarios {
  source = "def price(quantity):\n if quantity > 5: raise ValueError('Ask a manager')\n return 7"
  with_file(source, () => {
    expect run_command("prices.py price quantity=1..9").stdout
      .contains("2    6 to 9    no price: Ask a manager  quantity 6         -\n")
  })
}

test "a message of two lines is shown as one" with scenarios {
  expect table_with_message("Ask a manager.\\n    Dial 12.")
    .contains("no price: Ask a manager. Dial 12.  quantity 6")
}

test "a message's spacing doesn't change the table" with scenarios {
  gap = each("\\n", "\\r\\n", "\\t", "\\x0b", "\\x0c", "\\x85", "\\u2028", "\\n\\n    ")
  (message, plain) = each(("{gap}Ask,{gap}please{gap}", "Ask, please"), (gap, ""))
  expect table_with_message(message) == table_with_message(plain)
}

test "the dashes line up whatever a message holds" with scenarios {
  odd = each("\\x00", "\\x1b", "\\x7f", "\\u200e", "\\u202e", "e\\u0301", "\\u65e5")
  lines = table_with_message("Ask a {odd} manager").lines()
  expect lines[4].starts_with("---") and not lines[4].contains("   ")
}

test "arguments that are named in another order meet the register's first error" with scenarios {
  source = """
    def units(quantity):
        if quantity > 400:
            raise ValueError("call the desk")
        return quantity

    def rate(tier):
        if tier == "closed":
            raise ValueError("account closed")
        return 90

    def line(count, each):
        return count * each

    def price(tier, quantity):
        return line(each=rate(tier), count=units(quantity))
    """
  expected = """
    Prices from price, for orders within these ranges:
      tier      open, closed
      quantity  1 to 500

    Row  tier    quantity    Price in cents            Example order         Costs
    ---  ------  ----------  ------------------------  -------------------  ------
    1    open    1 to 400    quantity × 90             open, quantity 20    $18.00
    2    open    401 to 500  no price: call the desk   open, quantity 401        -
    3    closed  any         no price: account closed  closed, quantity 20       -

    Each order matches exactly one row. Work a price from left to right.
    Every example was checked by calling the original function.

    """
  with_file(source, () => {
    expect run_command("prices.py price tier=open,closed quantity=1..500")
      == CommandResult { stdout: expected }
  })
}

test "a crash that an earlier argument's error keeps every order from is no reason to refuse"
    with scenarios {
  source = """
    PERCENT = \{"retail": 0, "trade": 5}

    def checked(tier, quantity):
        if tier not in PERCENT:
            raise ValueError("open an account first")
        return quantity

    def line(percent, quantity):
        return quantity * (100 - percent)

    def price(tier, quantity):
        return line(quantity=checked(tier, quantity), percent=PERCENT[tier])
    """
  expected = """
    Prices from price, for orders within these ranges:
      tier      retail, trade, guest
      quantity  1 to 500

    Row  tier    Price in cents                   Example order         Costs
    ---  ------  -------------------------------  -------------------  ------
    1    retail  quantity × 100                   retail, quantity 20  $20.00
    2    trade   quantity × 95                    trade, quantity 20   $19.00
    3    guest   no price: open an account first  guest, quantity 20        -

    Each order matches exactly one row. Work a price from left to right.
    Every example was checked by calling the original function.

    """
  with_file(source, () => {
    expect run_command("prices.py price tier=retail,trade,guest quantity=1..500")
      == CommandResult { stdout: expected }
  })
}
