// What a file may not do as it loads.
import server/scenarios { CommandResult, run_command }
import ../main { stopped, with_file }

fn looked_for(line: Int, what: Str) -> CommandResult {
  advice = "so write its rates into a copy of the file"
  stopped(1, "prices.py, line {line}: the file looks for {what} as it loads, {advice}")
}

const at_pro_rate = """

  def price(tier, quantity):
      return quantity * (PRO if tier == "pro" else 500)
  """

test "a file that reads its rates from another isn't tabled at its fallback" with scenarios {
  source = """
    import configparser

    settings = configparser.ConfigParser()
    settings.read("rates.ini")
    PRO = settings.getint("rates", "pro", fallback=450)
    """
  with_file(source + at_pro_rate, () => {
    scenarios.write_file("rates.ini", "[rates]\npro = 400\n")
    expect run_command("prices.py price tier=retail,pro quantity=1..100")
      == looked_for(4, "'rates.ini'")
  })
}

test "a file that reads a rate from the environment isn't tabled at its fallback" with scenarios {
  with_file("import os\n\nPRO = int(os.environ.get('PRO_CENTS', '450')){at_pro_rate}", () => {
    expect run_command("prices.py price tier=retail,pro quantity=1..100")
      == looked_for(3, "the environment variable 'PRO_CENTS'")
  })
}

test "a file that imports its rates isn't tabled at its fallback" with scenarios {
  source = "try:\n from local_rates import PRO\nexcept ImportError:\n PRO = 450"
  with_file(source + at_pro_rate, () => {
    expect run_command("prices.py price tier=retail,pro quantity=1..100")
      == looked_for(2, "the module 'local_rates'")
  })
}

test "a file that quits abruptly as it loads is refused" with scenarios {
  with_file("import os\nos._exit(0)\n\ndef price(quantity):\n    return quantity * 100", () => {
    expect run_command("prices.py price quantity=1..5")
      == stopped(1, "prices.py, line 2: the file quits as it loads")
  })
}

test "a file that makes an inexact Decimal an error is refused, at the line that does"
    with scenarios {
  source = """
    "Prices in the context of the trade counter."
    from decimal import Decimal, Inexact, getcontext
    getcontext().traps[Inexact] = True
    def price(quantity, each: Decimal):
        total = quantity * each
        return total - min(total / 10, Decimal(5)).quantize(Decimal("0.01"))
    """
  with_file(source, () => {
    expect run_command("prices.py price quantity=1..500 each=1.00..99.99 --dollars")
      == stopped(1, "prices.py, line 3: making it an error to round a Decimal isn't supported")
  })
}
