// How a price is put into words, and the notes that explain those words.
import server/scenarios { CommandResult, run_command }
import ../main { with_file }

test "a fee for each item is in brackets" with scenarios {
  source = """
    def price(group, quantity, each):
        total = quantity * each
        if group == "paint":
            return total + quantity * 50
        if group == "lumber":
            return total - quantity * 5
        if group == "tools":
            return max(total * 90 // 100, quantity * 150)
        return total + 500
    """
  expected = """
    Prices from price, for orders within these ranges:
      group     paint, lumber, tools, other
      quantity  1 to 500
      each      100 to 10000

    Row  group   Price in cents                            Example order                     Costs
    ---  ------  ----------------------------------------  ------------------------------  -------
    1    paint   quantity × each, plus (quantity × 50)     paint, quantity 20, each 1000   $210.00
    2    lumber  quantity × each, less (quantity × 5)      lumber, quantity 20, each 1000  $199.00
    3    tools   quantity × each, less 10%, rounded down,  tools, quantity 20, each 1000   $180.00
                 at least (quantity × 150)
    4    other   quantity × each, plus 500                 other, quantity 20, each 1000   $205.00

    Each order matches exactly one row. Work a price from left to right.
    Every example was checked by calling the original function.
    Rounding is to a whole number unless a row says otherwise.

    """
  with_file(source, () => {
    expect run_command(
      "prices.py price group=paint,lumber,tools,other quantity=1..500 each=100..10000"
    ) == CommandResult { stdout: expected }
  })
}

test "a product is in brackets inside others too, but not at the start or after times"
    with scenarios {
  source = """
    def price(service, quantity, miles):
        if service == "van":
            return 2500 + miles * 150 + quantity * 499
        if service == "capped":
            return min(quantity * 499, miles * 2000)
        if service == "club":
            return quantity * 499 * (100 - miles * 2) // 100
        return (quantity + 2) * (miles * 30)
    """
  expected = """
    Prices from price, for orders within these ranges:
      service   van, capped, club, crate
      quantity  1 to 200
      miles     1 to 40

    Row  service  Price in cents                                  Example order                  Costs
    ---  -------  ----------------------------------------------  ----------------------------  ------
    1    van      miles × 150, plus 2500, plus (quantity × 499)   van, quantity 10, miles 6     $83.90
    2    capped   quantity × 499, at most (miles × 2000)          capped, quantity 10, miles 6  $49.90
    3    club     quantity × 499, times (100, less (miles × 2)),  club, quantity 10, miles 6    $43.91
                  divided by 100, rounded down
    4    crate    quantity, plus 2, times miles × 30              crate, quantity 10, miles 6   $21.60

    Each order matches exactly one row. Work a price from left to right.
    Every example was checked by calling the original function.
    Rounding is to a whole number unless a row says otherwise.

    """
  with_file(source, () => {
    expect run_command("prices.py price service=van,capped,club,crate quantity=1..200 miles=1..40")
      == CommandResult { stdout: expected }
  })
}

test "a note explains \"that\" wherever a price says it" with scenarios {
  source = """
    def price(quantity, each, kind):
        total = quantity * each
        if kind == "plain":
            raise ValueError("Only 5% of that is in stock")
        return total + total * quantity
    """
  with_file(source, () => {
    table = run_command("prices.py price quantity=1..9 each=1..9 kind=odd").stdout
    expect table.contains("quantity × each, plus (that × quantity)")
    expect table.contains("\"That\" is the amount so far")
    expect not run_command("prices.py price quantity=1..9 each=1..9 kind=plain").stdout
      .contains("That")
  })
}

test "in a table in cents, the note says that rounding is to a whole number" with scenarios {
  source = """
    import datetime
    import json
    import logging

    def price(quantity):
        boxes = (quantity + 11) // 12
        return boxes * 4500
    """
  expected = """
    Prices from price, for orders within these ranges:
      quantity  1 to 200

    Row  Price in cents                     Example order   Costs
    ---  ---------------------------------  -------------  ------
    1    quantity, plus 11, divided by 12,  quantity 10    $45.00
         rounded down, times 4500

    Each order matches exactly one row. Work a price from left to right.
    Every example was checked by calling the original function.
    Rounding is to a whole number unless a row says otherwise.

    """
  with_file(source, () => {
    expect run_command("prices.py price quantity=1..200") == CommandResult { stdout: expected }
  })
}

test "an amount that a price needs twice is a subtotal" with scenarios {
  source = """
    def price(quantity, each):
        goods = quantity * each * 95 // 100
        return max(goods * 9 // 10, goods - 500) + 250
    """
  expected = """
    Prices from price, for orders within these ranges:
      quantity  1 to 100
      each      100 to 10000

    Row  Price in cents                             Example order            Costs
    ---  -----------------------------------------  ----------------------  ------
    1    subtotal 1 = quantity × each, less 5%,     quantity 10, each 1000  $92.50
         rounded down;
         subtotal 1, less 10%, rounded down,
         at least (subtotal 1, less 500), plus 250

    Each order matches exactly one row. Work a price from left to right.
    Every example was checked by calling the original function.
    Rounding is to a whole number unless a row says otherwise.

    """
  with_file(source, () => {
    expect run_command("prices.py price quantity=1..100 each=100..10000")
      == CommandResult { stdout: expected }
  })
}

test "a refund's half cent is rounded away from zero" with scenarios {
  source = """
    from decimal import Decimal, ROUND_HALF_UP

    def price(quantity):
        total = quantity * Decimal("4.99")
        if quantity < 0:
            return (total / 2).quantize(Decimal("0.01"), ROUND_HALF_UP)
        return total
    """
  expected = """
    Prices from price, for orders within these ranges:
      quantity  -20 to 20

    Row  quantity   Price in dollars                        Example order   Costs
    ---  ---------  --------------------------------------  -------------  ------
    1    -20 to -1  quantity × 4.99, divided by 2, rounded  quantity -1    -$2.50
    2    0 to 20    quantity × 4.99                         quantity 4     $19.96

    Each order matches exactly one row. Work a price from left to right.
    Every example was checked by calling the original function.
    Rounding is to the cent unless a row says otherwise.
    Plain "rounded" means rounded with halves up.

    """
  with_file(source, () => {
    expect run_command("prices.py price quantity=-20..20 --dollars")
      == CommandResult { stdout: expected }
  })
}
