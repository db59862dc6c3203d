// How the declared values are passed to the function, with and without annotations.
import server/scenarios { CommandResult, run_command }
import ../main { stopped, with_decimals, with_file }

// The price says which value the function was given.
fn reporting_its_value(annotation: Str) -> Text {
  """
    from decimal import Decimal
    from typing import *
    Code, Size, Count = str, NewType("Size", str), NewType("Count", int)
    class Name(str): pass
    PRICES = \{"10": 1, "1.50": 2, "True": 3, "007": 4, "false": 5, "2": 6, 10: 7, 1.5: 8, True: 9}
    def price(x: {annotation}):
        return 0 if x is None else PRICES[x]
    """
}

fn prices_for(choices: Str) -> List<Text> {
  lines = run_command("prices.py price \"x={choices}\"").stdout.lines()
  lines.filter(line => line.has('$')).map(line => "{line.words().last() else ""}")
}

const every_spelling = "None,10,1.50,True,007,false,'2'"

test "a size that's declared as .5 gets its own price" with scenarios {
  with_file("def price(size):\n return \{.5: 199, .75: 249}.get(size, 399)", () => {
    table = run_command("prices.py price size=.5,.75,1").stdout
    expect table.contains("1    .5    199 ") and table.contains("2    .75   249 ")
  })
}

test "two choices are the same only if they're passed as the same value" with scenarios {
  source = "def price(code: str, size):\n return 2 if code == '1.50' else 1"
  with_file(source, () => {
    expect run_command("prices.py price code=1.5,1.50 \"size=10,'10'\"").stdout
      .contains("2    1.50  2 ")
    expect run_command("prices.py price \"code=10,'10'\" size=1")
      == stopped(2, "code=10,'10': a choice is listed twice")
    expect run_command("prices.py price code=1 size=1.5,1.50")
      == stopped(2, "size=1.5,1.50: a choice is listed twice")
    expect run_command("prices.py price code=1 \"size=a,'a'\"")
      == stopped(2, "size=a,'a': a choice is listed twice")
  })
}

test "a parameter that's annotated as a Decimal is given one" with scenarios {
  source = """
    from decimal import Decimal, ROUND_HALF_UP
    CENT = Decimal("0.01")
    def price(each: Decimal, fee: Decimal):
        return (each * Decimal("0.85")).quantize(CENT, rounding=ROUND_HALF_UP) + fee
    """
  with_file(source, () => {
    table = run_command("--dollars prices.py price each=0.01..999.99 fee=0.10").stdout
    expect table.contains("1    each, less 15%, rounded, plus 0.10  each 3.00, fee 0.10  $2.65\n")
    expect not table.contains("floating point")
  })
}

test "an optional Decimal is given a Decimal, and so reaches its threshold" with scenarios {
  source = """
    def price(each: Decimal | None):
        return each - 2 if each >= Decimal("19.99") else each
    """
  with_decimals(source, () => {
    table = run_command("prices.py price each=19.00..21.00 --dollars").stdout
    expect table.contains("2    19.99 to 21.00  each, less 2 ")
  })
}

test "a group that's annotated as text gets its discount, though it's written as a number"
    with scenarios {
  source = """
    def price(group: str, quantity: int):
        if group == "10":
            return quantity * 450
        return quantity * 500
    """
  expected = """
    Prices from price, for orders within these ranges:
      group     10, 20
      quantity  1 to 100

    Row  group  Price in cents  Example order     Costs
    ---  -----  --------------  ---------------  ------
    1    10     quantity × 450  10, quantity 10  $45.00
    2    20     quantity × 500  20, quantity 10  $50.00

    Each order matches exactly one row. Work a price from left to right.
    Every example was checked by calling the original function.

    """
  with_file(source, () => {
    expect run_command("prices.py price group=10,20 quantity=1..100")
      == CommandResult { stdout: expected }
  })
}

test "optional text keeps its zeros, and None stays None" with scenarios {
  source = """
    from typing import Optional

    EACH = \{"1.50": 325, "2": 410}

    def price(size: Optional[str], quantity: int):
        if size is None:
            return quantity * 500
        return quantity * EACH[size]
    """
  expected = """
    Prices from price, for orders within these ranges:
      size      1.50, 2, None
      quantity  1 to 100

    Row  size  Price in cents  Example order            Costs
    ---  ----  --------------  ----------------------  ------
    1    1.50  quantity × 325  1.50, quantity 10       $32.50
    2    2     quantity × 410  2, quantity 10          $41.00
    3    None  quantity × 500  size None, quantity 10  $50.00

    Each order matches exactly one row. Work a price from left to right.
    Every example was checked by calling the original function.

    """
  with_file(source, () => {
    expect run_command("prices.py price size=1.50,2,None quantity=1..100")
      == CommandResult { stdout: expected }
  })
}

test "false isn't passed as text to a bool, where it would be true" with scenarios {
  source = """
    def price(member: bool, quantity: int):
        return quantity * (450 if member else 500)
    """
  with_file(source, () => {
    expect run_command("prices.py price member=true,false quantity=1..100")
      == stopped(2, "member isn't annotated as text, so it can't be true")
  })
}

test "an annotation that allows only text is given text, and no range" with scenarios {
  annotation = each(
    "str",
    "'str'",
    "str | None",
    "Optional['Code']",
    "'Union[Code, Size, None]'",
    "Name",
    "LiteralString",
    "Annotated[str, int]",
    "Literal['10', 'int']",
    "Literal['10', None] | Size",
  )
  with_file(reporting_its_value(annotation), () => {
    expect prices_for(every_spelling)
      == ["$0.00", "$0.01", "$0.02", "$0.03", "$0.04", "$0.05", "$0.06"]
    expect run_command("prices.py price x=1.5..10")
      == stopped(2, "x is annotated as text, so it can't be the range 1.5..10")
  })
}

test "an annotation that allows only numbers, bools or None is given no text" with scenarios {
  annotation = each(
    "bool",
    "int",
    "'float'",
    "Decimal",
    "None",
    "Optional['Count']",
    "'bool | int | float | Decimal | None'",
    "Annotated[int, str]",
    "Literal[10, True, None]",
  )
  with_file(reporting_its_value(annotation), () => {
    expect prices_for("None,10,1.50,True") == ["$0.00", "$0.07", "$0.08", "$0.09"]
    for text in ["false", "007", "'2'"] {
      expect run_command("prices.py price \"x=10,{text}\"")
        == stopped(2, "x isn't annotated as text, so it can't be {text}")
    }
  })
}

test "with any other annotation, values go by how they're written" with scenarios {
  annotation = each(
    "str | int",
    "str | Decimal",
    "Literal['10', 10]",
    "Any",
    "object",
    "bytes",
    "list[str]",
    "str | list[str]",
    "int | list[int]",
    "Optional[TypeVar('T')]",
    "'str | Missing'",
    "Union[int, 'rates.Missing']",
    "'per item'",
  )
  with_file(reporting_its_value(annotation), () => {
    expect prices_for(every_spelling)
      == ["$0.00", "$0.07", "$0.08", "$0.09", "$0.04", "$0.05", "$0.06"]
  })
}
