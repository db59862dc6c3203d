import ./inputs as declared
import ./python

// Lists each path's tiers, its quantities and the price of its first order.
fn paths_of(body: Str) -> Text {
  program = python.read("def price(tier, quantity, fee=7):\n{body}", "price")
  paths = explore(program, declared.parse_all([
    "tier=retail,pro", "quantity=1..100",
  ])) catch Refusal(refusal) {
    return "line {refusal.line}: {refusal.reason}"
  }

  paths
    .map(path => {
      spans = path.box.spans.map(span => "{span.low}-{span.high}").join(" ")
      ending = match path.ending {
        :price(formula) => formula.value_for(path.box.lowest())?.text() else "?"
        :no_price(reason) => "{reason.error}({reason.message})"
      }

      "{spans}: {ending}"
    })
    .join("; ")
}

expect paths_of(" return quantity * 10 + fee") == "0-1 1-100: 17"

test "intermediate values are substituted into conditions" {
  body = """
     each, least = (90, 1800) if tier == "pro" else (100, 5000)
     total = each * quantity
     if total >= least:
         total -= 500
     return total
    """
  expect paths_of(body) == "0-0 1-49: 100; 0-0 50-100: 4500; 1-1 1-19: 90; 1-1 20-100: 1300"
}

test "impossible paths are dropped" {
  body = """
     if quantity > 100 or tier == "vip" and quantity > 5:
         return 1 / 0
     if quantity >= 50:
         if quantity < 10:
             return 1
         return 2
     return 3
    """
  expect paths_of(body) == "0-0 1-49: 3; 0-0 50-100: 2; 1-1 1-49: 3; 1-1 50-100: 2"
}

expect paths_of(" return 1 if 10 <= quantity < 20 else 2")
  == "0-1 1-9: 2; 0-1 10-19: 1; 0-1 20-100: 2"

expect paths_of(" return dict(pro=1)") fails Refusal { line: 2, .. }
expect paths_of(" return \{'pro': 5}.get(tier) or 8") == "0-0 1-100: 8; 1-1 1-100: 5"

// In Python, 0.1 + 0.05 is a little more than 0.15.
expect paths_of(" return 1 if 0.1 + 0.05 > 0.15 else 2") == "0-1 1-100: 1"

test "an unsupported condition or a crash is refused with its line" {
  expect paths_of(" x = 1\n if quantity % 12 == 0: x = 2\n return x")
    == "line 3: this condition keeps switching on and off across a range, which rows can't show"
  expect paths_of(" if quantity < 30: rate = 1\n return rate")
    == "line 3: `rate` is used before it's set, for the order tier=retail, quantity=30"
  expect paths_of(" return 100 / (quantity - 40)")
    == "line 2: it divides by zero, for the order tier=retail, quantity=40"
  expect paths_of(" return tier")
    == "line 2: the result isn't a number, for the order tier=retail, quantity=1"
}

test "orders that the function turns away have paths too" {
  body = """
     assert quantity < 90, "too many"
     if tier == "pro":
         raise KeyError(f"no \{tier}")
     if quantity < 5:
         return 1
    """
  expect paths_of(body)
    == "0-0 1-4: 1; 0-0 5-89: None(); 1-1 1-89: KeyError(); 0-1 90-100: AssertionError(too many)"
}

test "a helper in the same file is followed" {
  body = """
     return off(100, percent=rate(tier, quantity)) + off(10)
    def off(total, percent=50):
     return total * (100 - percent) // 100
    def rate(quantity, tier):  # Its names are its own.
     if tier > 80: raise ValueError
     return 10 if quantity == "pro" else 0
    """
  expect paths_of(body)
    == "0-0 1-80: 105; 0-0 81-100: ValueError(); 1-1 1-80: 95; 1-1 81-100: ValueError()"
}

test "Decimals are exact, and only followed where they act like other numbers" {
  imports = "\nfrom decimal import *"
  expect paths_of(
    " return 1 if Decimal('0.1') + Decimal(str(0.05)) > Decimal('0.15') else 2{imports}"
  ) == "0-1 1-100: 2"
  expect paths_of(
    " return (quantity * Decimal('0.125')).quantize(Decimal('1.00'), ROUND_HALF_UP){imports}"
  ) == "0-1 1-100: 0.13"
  expect paths_of(" return Decimal(quantity - 5) // 2{imports}")
    == "line 2: // and % aren't supported for a Decimal that may be negative"
  expect paths_of(" return Decimal(1) * 0.5{imports}")
    == "line 2: a float is mixed with a Decimal, for the order tier=retail, quantity=1"
  expect paths_of(" return 1{imports}\ngetcontext().prec = 4") fails Refusal { line: 4, .. }
}

test "a match statement is followed" {
  body = """
     match tier, quantity:
         case "pro", 1 | 2: return 1
         case "pro", _: return 2
     match quantity + 1:
         case quantity if quantity > 60: return quantity
         case 1 | None: return 3
         case _: return quantity
    """
  expect paths_of(body) == "0-0 1-59: 2; 0-0 60-100: 61; 1-1 1-1: 1; 1-1 2-2: 1; 1-1 3-100: 2"
  expect paths_of(" match tier, quantity:\n  case ('pro', n): return n") fails Refusal {
    line: 3,
    ..,
  }
}

test "ranges and simple tests of text are followed" {
  expect paths_of(" return 1 if quantity not in range(10, 50) else 2")
    == "0-1 1-9: 1; 0-1 10-49: 2; 0-1 50-100: 1"
  expect paths_of(" return 1 if (quantity > 9) in range(1, 5) else 2")
    == "0-1 1-9: 2; 0-1 10-100: 1"
  expect paths_of(" return 1 if tier.strip().upper().startswith(('PR', 'X')) else 2")
    == "0-0 1-100: 2; 1-1 1-100: 1"
  expect paths_of(" return 1 if quantity in range(0, 99, 2) else 2") fails Refusal { line: 2, .. }
}

test "a crash in an error's message is refused, though the rest of it can't be followed" {
  share = "100 // (quantity - 40)"
  line = each(
    "raise ValueError(f'only \{{share}:,} for \{tier.title()}')",
    "raise ValueError(tier, 'only ' + str({share}))",
    "assert quantity < 9, 'only %d' % ({share})",
  )
  expect paths_of(" {line}") == "line 2: it divides by zero, for the order tier=retail, quantity=40"
}

test "a message needn't be followed" {
  expect paths_of(" raise ValueError(f'\{1 / 0 if tier.isdigit() else quantity % 12 == 0}')")
    == "0-1 1-100: ValueError()"
  expect paths_of(" raise ValueError(quantity % 12 == 0)") == "0-1 1-100: ValueError()"

  // A helper that was let off in a message is still refused for its own fault where it counts.
  expect paths_of(
    " assert tier, name(tier)\n return name(tier)\ndef name(tier): return len(tier)"
  ) fails Refusal { line: 4, reason: "`len(tier)` isn't supported" }
}

const long_lists = """

  LIST = [3] * 10 + [2] * 40 + [5] * 51
  DICT = dict(enumerate(LIST))
  PAIRS = \{(tier, n): item for tier in ("pro", 1) for n, item in DICT.items()} | \{"odd": 0, (): 0}
  MIDDLE, BIG = set(range(10, 50)), [*range(100, 49, -1), 75, 2.5, None, 10 ** 50]
  """

test "a long list makes a path for each stretch, and not for each key" {
  literal = List.filled_by(100, at => "{at + 1}: {if at < 9 { 3 } else { 2 }}").join(", ")
  lookup = each(
    "LIST[quantity]",
    "LIST[quantity - 101]",
    "LIST[quantity // 2 * 2]",
    "DICT[quantity]",
    "DICT.get(quantity, 0)",
    "PAIRS['pro', quantity]",
    "2 if quantity in MIDDLE else 5 if quantity in BIG else 3",
    "quantity in DICT and LIST[quantity]",
    "5 if quantity >= 50 else \{5: 7, {literal}, 10.0: 2, True: 3}[quantity]",
  )
  expect paths_of(" return {lookup}{long_lists}") == "0-1 1-9: 3; 0-1 10-49: 2; 0-1 50-100: 5"
}

test "the first key that a long list lacks is named" {
  (lookup, reason) = each(
    ("LIST[quantity + 30]", "an index is out of range"),
    ("DICT[quantity + 30]", "a key is missing from a dict"),
  )
  expect paths_of(" return {lookup}{long_lists}")
    == "line 2: {reason}, for the order tier=retail, quantity=71"
}
