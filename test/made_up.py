"""Makes up pricing functions, each with the ranges that it's declared with."""
import re
from decimal import Decimal
from typing import NamedTuple

TIERS = ["retail", "trade", "pro"]
GROUPS = ["lumber", "paint", "tools", "drywall"]
RANGES = {"tier": ",".join(TIERS), "group": ",".join(GROUPS), "quantity": "1..30", "each": "198..201"}
CENT = {"cents": "1", "dollars": "0.01"}


class Case(NamedTuple):
    source: str
    ranges: dict
    unit: str


def indented(lines):
    return ["    " + line for line in lines]


def to_cents_lines(unit, mode, label=""):
    """Defines to_cents. With the label "rounding=", its mode is passed by name."""
    return ["from decimal import *", "def to_cents(total):",
            f"    return total.quantize(Decimal('{CENT[unit]}'), {label}ROUND_{mode})"]


def condition(rng):
    low = rng.randint(1, 32)
    simple = rng.choice([
        f"tier == {rng.choice(TIERS)!r}", f"tier != {rng.choice(TIERS)!r}",
        f"group in {tuple(rng.sample(GROUPS, 2))}", f"group not in {rng.sample(GROUPS, 1)}",
        f"quantity {rng.choice(['<', '<=', '>', '>=', '==', '!='])} {low}",
        f"{low} <= quantity < {low + rng.randint(0, 12)}",
        f"quantity * WEIGHT[group] > {rng.randint(1, 80)}", f"quantity // 6 >= {rng.randint(1, 4)}",
        f"percent >= {rng.choice([5, 10, 15])}", f"rate > {rng.choice([0.05, 0.15, 0.3])}",
        f"(tier, group) == {rng.choice(TIERS), rng.choice(GROUPS)}",
    ])
    if rng.random() < 0.6:
        return simple
    return rng.choice([f"not {simple}", f"{simple} and {condition(rng)}", f"({simple} or {condition(rng)})"])


def price(rng):
    return rng.choice([
        "total", "total * (100 - percent) // 100", "(total * (100 - percent) + 50) // 100",
        "round(total * (1 - rate))", "total - int(total * rate)", "total * (1 - rate)",
        "math.ceil(total * (100 - percent) / 100)", "round(each * (1 - rate)) * quantity",
        "total - min(total * percent // 100, 300)", "max(total * (1 - rate), total * 0.8)",
        "quantity // 12 * 2000 + quantity % 12 * each", "int((total - 1000) * (1 - rate) + 0.5)",
        "round(total * 0.95 * 1.0825, -1)", "abs(total - 2000) * 2 / 3",
    ])


def block(rng, depth):
    lines = []
    for _ in range(rng.randint(1, 3) if depth else 4):
        if depth < 3 and rng.random() < 0.7 - 0.2 * depth:
            heads = [f"if {condition(rng)}:", f"elif {condition(rng)}:", "else:"]
            for head in heads[:rng.randint(1, 3)]:
                lines += [head, *indented(block(rng, depth + 1))]
        else:
            lines.append(rng.choice([
                f"percent += {rng.choice([2, 5, 10])}", f"rate += {rng.choice([0.05, 0.1, 0.125])}",
                "percent = min(percent, 12)", "rate = RATES.get(tier, rate)",
                "percent = max(percent, min(quantity, 20) // 5)",
                f"total += {rng.choice([50, 'quantity * 3'])}", "total -= total * percent // 100",
                "total = max(total * 9 // 10, total - 150)",
                f"percent = 15 if {condition(rng)} else percent",
                f"return {price(rng)}" if depth else "pass",
            ]))
    return lines


def tangle(rng):
    """Makes up nested discounts in ints and floats."""
    body = ["percent, rate = 0, 0.0", "total = quantity * each", *block(rng, 0), f"return {price(rng)}"]
    return Case("\n".join([
        "import math", "RATES = {'trade': 0.07, 'pro': 0.1}",
        "WEIGHT = {'lumber': 4, 'paint': 2.5, 'tools': 0, 'drywall': 4}",
        "def price(tier, group, quantity, each):", *indented(body), "",
    ]), RANGES, "cents")


def decimal_step(rng):
    size = rng.choice([3, 4, 6, 6, 8, 9, 12, 100])
    return rng.choice([
        f"total = total / {size}", f"total = total / {size}", f"total = total * {size}",
        f"total = total / {size} * {rng.choice([3, 9, 45])}", "total = total * Decimal('0.90')",
        "total -= total * 10 / 100", "total += total * Decimal('0.2')", "total += Decimal('2.505')",
        "total = total * Decimal('1.0825')", "total = total * Decimal(0.9)",
        "total = total * Decimal('0.9876543210987')", "total = total / quantity",
        "total = total / (each - 197)", "total = to_cents(total)", "total = to_cents(total) * quantity",
        "total = max(total, Decimal('0.125') * each)", "total = total // 6 * 5 + total % 6",
    ])


def case_prices(rng, unit):
    """Makes up a list of case prices. Its only rounding is in to_cents."""
    body = []
    for tier in TIERS:
        case = f"Decimal('{rng.randint(100, 9999) / 100:.2f}')"
        start = rng.choice([
            f"{case} * quantity", f"{case} * quantity * each", f"{case} / 6 * quantity",
            f"{case} * quantity / 6 * Decimal('0.90')", f"Decimal(quantity) / 12 * {case} * 3",
        ])
        steps = [f"total = {start}", *[decimal_step(rng) for _ in range(rng.randint(1, 3))]]
        steps += [f"if quantity >= {rng.randint(5, 25)}:", f"    {decimal_step(rng)}"]
        body += [f"if tier == {tier!r}:", *indented(steps)]
    mode = rng.choice(["HALF_UP", "HALF_UP", "HALF_EVEN", "DOWN", "UP"])
    return Case("\n".join([
        *to_cents_lines(unit, mode),
        "def price(tier, group, quantity, each):", *indented(body),
        f"    return {rng.choice(['total', 'to_cents(total)', 'to_cents(total)'])}", "",
    ]), RANGES, unit)


def long_rates(rng, unit):
    """Makes up Decimal rates and fees of more than four places. Most fit in 28 digits, and so get no note."""
    def number(*near):
        gap = Decimal(rng.randint(-9, 9)).scaleb(-rng.choice([5, 6, 7, 9, 11]))
        return f"Decimal('{Decimal(rng.choice(near)) + gap}')"

    def step():
        return rng.choice([
            f"total = total * {number('0.875', '1.0825', '0.6666667', '2.5')}",
            f"total -= total * {number('0.1', '0.0333333')}", f"total += {number('3.33333', '0.125', '-40')}",
            f"total += {number('0.35', '0.005')} * quantity", f"total = max(total, {number('25', '30.005')})",
            f"total -= min(total * {number('0.1')}, {number('2', '1.2345')})", f"total = total / {number('0.8')}",
            "total = to_cents(total)", "total = to_cents(total) * quantity",
        ])

    body = ["total = " + rng.choice(["quantity * each", "each", f"{number('1.2345', '10', '0')} * quantity"])]
    for condition in "tier == 'pro'", "quantity >= 8", rng.choice(["tier == 'trade'", "quantity * each > 30"]):
        body += [f"if {condition}:", *indented([step()])]
    mode = rng.choice(["HALF_UP", "HALF_UP", "HALF_EVEN", "HALF_DOWN", "DOWN", "CEILING"])
    return Case("\n".join([
        *to_cents_lines(unit, mode),
        "def price(tier, quantity, each: Decimal):", *indented([*body, step(), "return to_cents(total)"]), "",
    ]), {"tier": ",".join(TIERS), "quantity": f"1..{rng.choice([9, 30])}", "each": "2.90..3.15"}, unit)


def float_rates(rng, unit):
    """Makes up small unit prices and margins in floats. Each is rounded, so a note names its row."""
    def price():
        rate = rng.choice([f"({rng.randint(99, 999) / 100} / {rng.choice([7, 144, 1000])})", "0.00004", "2.4999999999"])
        return rng.choice([
            f"quantity * {rate}", f"quantity * {rate} + 5", f"quantity * 3 + {rate}", f"max(quantity * {rate}, 1.5)",
            f"quantity * 4.99 * (1 / {rng.choice([0.65, 0.78])})",
        ])

    body = [f"if tier == {tier!r}: return round({price()}, {2 if unit == 'dollars' else 0})" for tier in TIERS]
    return Case("\n".join(["def price(tier, quantity):", *indented(body), ""]),
                {"tier": ",".join(TIERS), "quantity": f"1..{rng.choice([9, 60, 400])}"}, unit)


class Shelf:
    """Makes up a function of a shelf price in dollars, which turns some orders away and uses `match`.

    Its amounts are all floats, or else all Decimals.
    """

    RANGES = {"tier": ",".join(TIERS), "member": "True,False,None", "quantity": "1..8",
              "each": "9.95..10.05", "fee": "0,2.35"}

    def __init__(self, rng, has_decimals):
        self.rng = rng
        self.has_decimals = has_decimals

    def amount(self, *options):
        text = self.rng.choice(options)
        return f"Decimal('{text}')" if self.has_decimals else text

    def condition(self):
        rng = self.rng
        cents = rng.randint(994, 1006)
        relation = rng.choice(["<", "<=", ">", ">=", "==", "!="])
        return rng.choice([
            f"each {relation} {self.amount(f'{cents / 100:.2f}')}",
            f"each {relation} {cents / 100:.2f}",  # A Decimal can be compared with a float.
            f"each * 3 {relation} {self.amount(f'{cents * 3 / 100:.2f}')}",
            f"each + fee {relation} {self.amount(f'{(cents + 235) / 100:.2f}')}",
            f"int(each * 100) >= {cents}", f"round(each, 1) {relation} 10",
            f"quantity {relation} {rng.randint(1, 8)}", f"quantity in range(3, {rng.randint(2, 9)})",
            "member", "member is None", "not member and fee", "tier.upper().endswith(('E', 'O'))",
        ])

    def refusal(self):
        return self.rng.choice([
            "return None", "return", "raise ValueError('Ask a manager, please')", "raise ValueError('Not sold')",
            "raise LookupError", "raise ValueError(f'{quantity} is too many')",
            f"assert {self.condition()}, 'Check the label'", f"assert {self.condition()}",
        ])

    def price(self):
        rate = self.amount("0.07", "0.125", "0.15")
        to_cents = "to_cents({})" if self.has_decimals else "round({}, 2)"
        return self.rng.choice([
            "total", "total + fee", f"total - quantity * {self.amount('0.10', '0.35')}", "total * (1 - rate)",
            to_cents.format("total * (1 - rate)") + " + fee", to_cents.format(f"total - total * {rate}"),
            to_cents.format(f"each * (1 - {rate})") + " * quantity",
            to_cents.format(f"total - min(total * {rate}, {self.amount('5.00')})"),
            f"max(total - {self.amount('30.00')}, fee)", "each * max(quantity, 3)", "math.floor(total * 100) / 100",
        ])

    def match(self, depth):
        rng = self.rng
        subject, patterns = rng.choice([
            ("tier", ["'pro'", "'retail' | 'trade'", "'vip'", "other"]),
            ("member", ["True", "None", "False | None", "1"]),
            ("quantity", ["1", "2 | 3", "8", "count"]),
            ("each", ["10", "9.99", "10.01 | 10.02"]),
            ("tier, member", ["'pro', True", "_, None", "'trade' | 'pro', _"]),
            ("quantity > 4, tier", ["True, 'pro'", "False, _", "(_, 'retail')"]),
        ])
        lines = [f"match {subject}:"]
        for pattern in [*rng.sample(patterns, 2), "_"][:rng.randint(2, 3)]:
            guard = f" if {self.condition()}" if pattern in ("other", "count") or rng.random() < 0.3 else ""
            lines += indented([f"case {pattern}{guard}:", *indented(self.block(depth + 1))])
        return lines

    def block(self, depth):
        rng, lines = self.rng, []
        for _ in range(rng.randint(1, 2) if depth else 3):
            if depth == 0 or depth == 1 and rng.random() < 0.4:
                lines += self.match(depth) if rng.random() < 0.5 else [
                    f"if {self.condition()}:", *indented(self.block(depth + 1))]
            else:
                lines.append(rng.choice([
                    f"rate += {self.amount('0.05', '0.10')}", f"rate = {self.amount('0.07', '0.125')}",
                    "total += fee", f"total -= {self.amount('0.99', '1.50')}", f"return {self.price()}",
                    self.refusal(),
                ]))
        return lines

    def case(self):
        body = [f"rate = {self.amount('0.0')}", "total = quantity * each", *self.block(0), f"return {self.price()}"]
        mode = self.rng.choice(["HALF_UP", "HALF_DOWN", "HALF_EVEN", "DOWN", "CEILING"])
        annotation = ": Decimal" if self.has_decimals else ""
        return Case("\n".join([
            "import math", *to_cents_lines("dollars", mode, label="rounding="),
            f"def price(tier, member, quantity, each{annotation}, fee{annotation}):", *indented(body), "",
        ]), self.RANGES, "dollars")


def coupon_step(rng):
    limit = rng.choice([0, 3, 25, 50])
    return rng.choice([
        f"total = max(total, {limit})", f"total = max(total - coupon, {limit})", "total = min(total, 55 + coupon)",
        "total = max(total - coupon, Decimal(0))", "total = max(total - 5, 0.0)", "total = abs(total - 9)",
        "total = total / 4", "total -= total * 10 / 100", "total -= total * 0 / 100", "total = total * 1 + 0",
        "total = total * Decimal('0.9')", "total += Decimal(0)", "total = total * 0.5", "total = Decimal(total)",
        "total += min(Decimal('0.5') * quantity, coupon)", "shown = total.quantize(Decimal('0.01'))",
        "share = Decimal('1e25') * coupon / quantity", "share = round(share, 2)",
        "total = Decimal(str(max(Decimal(total) - coupon, 1) / 8))",
        f"share = 100 // (quantity - {rng.randint(2, 14)})", "total += FEES[quantity // 5]",
        "total += {0: 1, 1: 2}[coupon // 10]", "assert coupon < 15, f'over by {100 // (quantity - 7)}'",
        f"share = 100 // (quantity * 2 - coupon + {rng.choice([0, 3, 20])})",
        f"share = 100 % (quantity % 3 + {rng.randint(0, 1)})", "total += {0: 1, 1: 2}.get(coupon // 10)",
        f"total = max(total - min(total * Decimal('{rng.choice(['0.12', '0.99', '1.01'])}'), 2 * quantity), 0)",
    ])


def coupons(rng):
    """Makes up a function that mixes ints, floats and Decimals, and may crash for a few orders."""
    body = ["share = 0", f"total = max(Decimal('4.99') * quantity - coupon, {rng.choice([0, 0, 2])})"]
    for _ in range(rng.randint(1, 3)):
        step = coupon_step(rng)
        body += rng.choice([[step], [step], [f"if quantity > {rng.randint(1, 6)}:", *indented([step])]])
    body.append(rng.choice(["return total", "return round(total, 2)", "return total.quantize(Decimal('0.01'))"]))
    return Case("\n".join([
        "from decimal import Decimal", "FEES = (3, 2, 1)", "def price(quantity, coupon):", *indented(body), "",
    ]), {"quantity": f"1..{rng.randint(12, 16)}", "coupon": f"0..{rng.choice([4, 9, 19, 20])}"}, "dollars")


GATES = """
PERCENT = {'retail': 0, 'trade': 5}
class Quote(Exception):
    def __init__(self, text, low=0, high=0): super().__init__(text)
def units(quantity):
    if quantity > 8:
        raise ValueError('call the desk')
    return 2
def rate(tier):
    if tier == 'pro':
        raise ValueError('account closed')
    return 3
def stock(group):
    assert group != 'paint', 'sold out'
    return 5
def least(quantity):
    if quantity < 3:
        raise LookupError('too few')
    return 7
def line(a, b, c=1, *, d=1):
    return a + 2 * b + 3 * c + 4 * d
"""


def gated(rng, depth):
    """Makes up an amount with several parts that may each turn an order away, or crash."""
    if depth == 0:
        return rng.choice(["units(quantity)", "rate(tier)", "stock(group)", "least(quantity)"] * 3 + ["PERCENT[tier]"])
    a, b, c, d = [gated(rng, rng.randrange(depth)) for _ in range(4)]
    by_position = rng.randint(0, 2)
    named = [f"a={a}", f"b={b}", *rng.sample([f"c={c}", f"d={d}"], rng.randint(0, 2))][by_position:]
    call = f"line({', '.join([a, b][:by_position] + rng.sample(named, len(named)))})"
    return rng.choice([call] * 8 + [
        f"({a} - {b})", f"max({a}, {b})", f"({a} if {b} > 2 else {c})", f"({a} < {b} < {c})", f"({a} and {b})",
        f"{{{a}: {b}, 0: {c}}}.get({d}, 1)", f"({a}, {b})[{c} % 2]", f"({a} in range({b}, {c}))",
    ])


def gates(rng):
    """Makes up a function in which an order may have several errors to meet."""
    a, b = gated(rng, 0), gated(rng, 1)
    refusal = rng.choice([
        f"raise Quote('ask', high={a}, low={b})", f"raise Quote('ask', low=dict(x={a}, y={b}))",
        f"raise Quote('%s %d %d' % (tier.title(), {a}, {b}))", f"raise Quote('ask') from ({a} and None)",
    ])
    body = ["if group == 'tools':", *indented([refusal]), f"return quantity * {gated(rng, 2)}"]
    return Case("\n".join([GATES, "def price(tier, group, quantity):", *indented(body), ""]),
                {"tier": ",".join(TIERS), "group": ",".join(GROUPS), "quantity": "1..10"}, "cents")


def listed(rng):
    """Makes up a discount that's listed by quantity. Returns it too with a condition for each key."""
    percents = []
    while len(percents) < 41:
        percents += [rng.choice([0, 2, 5, 5.0])] * rng.choice([1, 2, 9, 15])
    some = {key: percent for key, percent in enumerate(percents) if percent}
    index = rng.choice(["quantity"] * 3 + ["quantity - 1", "quantity // 2", "min(quantity, 25)", "-quantity", "quantity + 9"])
    table, lookup, keys = rng.choice([
        (percents, "LISTED[key]", {**dict(enumerate(percents)), **dict(enumerate(percents, -len(percents)))}),
        (some, "LISTED.get(key, 0)", some),
        ({(tier, key): some[key] for key in some for tier in TIERS}, "LISTED.get((tier, key), 0)", some),
        (set(some), "3 * (key in LISTED)", dict.fromkeys(some, 3)),
    ])
    conditions = [f"if key == {key}: return {percent}" for key, percent in keys.items()]
    otherwise = "return [][0]" if table is percents else "return 0"

    def step():
        return rng.choice([
            "pass", "if tier == 'pro': total += 50", f"if quantity > {rng.randint(1, 40)}: total += 70",
            "if quantity % 6 == 0: total += 30", "if quantity + each > 220: total += 10",
            f"if quantity * each >= {rng.randint(200, 8000)}: total += 90", f"total = min(total, {rng.randint(200, 8000)})",
            f"total += 100 // (quantity - {rng.randint(1, 120)})", "assert tier != 'retail' or quantity < 30",
        ])

    body = ["total = quantity * each", step(), f"total = total * (100 - percent(tier, {index})) // 100", step(),
            rng.choice(["return total", "return total", "return int((total - 1000) / 2)"])]
    ranges = {"tier": ",".join(TIERS), "quantity": f"{rng.randint(0, 1)}..40", "each": "198..201"}
    return [
        Case("\n".join(["def price(tier, quantity, each):", *indented(body), f"LISTED = {table}",
                        "def percent(tier, key):", *indented(lines), ""]), ranges, "cents")
        for lines in ([f"return {lookup}"], [*conditions, otherwise])
    ]


class Spend:
    """Makes up terms that go by the order's total, in ints, floats or Decimals.

    Every branch is in `terms`, which gives a different fee for each way through it. Its numbers are
    written as N('0.9'), so that it can be run in exact arithmetic too.
    """

    def __init__(self, rng, kind):
        self.rng, self.kind, self.fees = rng, kind, 0
        self.step = 1 if kind == "int" else Decimal("0.01")
        self.quantities = range(rng.choice([0, 1, 1, 5]), rng.choice([9, 14, 25]))
        low = rng.choice([0, 1, 95, 205])
        self.prices = range(low, low + rng.choice([6, 20, 40]))

    def limit(self):
        """Returns a total that's at or near some order's."""
        rng = self.rng
        steps = rng.choice(self.quantities) * rng.choice(self.prices) + rng.choice([0, 0, 0, 1, 7])
        return steps if self.kind == "int" else f"N('{steps * self.step}')"

    def amount(self):
        if self.kind == "int":
            return self.rng.choice([
                "total", "total", "each * quantity", "total * (100 - PERCENT[tier]) // 100", "(total * 108 + 50) // 100",
                "total - min(total // 10, 40)", "total + 79", "total - total % 50", "total * N('0.7')", "round(total, -1)",
            ])
        return self.rng.choice([
            "total", "total", "total", "each * quantity", "quantity * (each * N('0.9'))", "round(total * N('1.0825'), 2)",
            "round(total, 2)", "total - min(total / 10, N('0.40'))", "total + N('0.79')", "total / 3 * 3",
            "round(each * 100) * quantity * N('0.01')", "math.floor(total)",
        ])

    def condition(self):
        rng = self.rng
        on_total = f"{self.amount()} {rng.choice(['<', '<=', '>', '>=', '>=', '=='])} {self.limit()}"
        other = rng.choice([
            f"tier == {rng.choice(TIERS)!r}", f"quantity {rng.choice(['<', '>=', '=='])} {rng.choice(self.quantities)}",
            f"each > N('{rng.choice(self.prices) * self.step}')",
        ])
        return rng.choice([on_total, on_total, other, f"{on_total} and {other}", f"{other} or {on_total}"])

    def block(self, depth):
        lines = []
        for _ in range(self.rng.randint(1, 2)):
            self.fees += 1
            body = [self.rng.choice([f"fee += {2 ** self.fees}"] * 10 + ["return None", "return None", "fee += PERCENT['vip']"])]
            if depth == 0 and self.rng.random() < 0.4:
                body = self.block(1) + body
            lines += [f"if {self.condition()}:", *indented(body)]
        return lines

    def case(self):
        """Returns its source with N too."""
        price = self.rng.choice([
            "total", "total", "total * N('0.85')", f"max(total, {self.limit()})", f"min(total, {self.limit()})", "0",
        ])
        each = "each: Decimal" if self.kind == "Decimal" else "each"
        ranges = {"tier": ",".join(TIERS), "quantity": f"{self.quantities[0]}..{self.quantities[-1]}",
                  "each": f"{self.prices[0] * self.step}..{self.prices[-1] * self.step}"}
        source = "\n".join([
            "import math", "from decimal import Decimal", "PERCENT = {'retail': 0, 'trade': 5, 'pro': 10}",
            "def terms(tier, quantity, each):",
            *indented(["total, fee = quantity * each, 0", *self.block(0), "return fee"]),
            f"def price(tier, quantity, {each}):",
            *indented(["total, fee = quantity * each, terms(tier, quantity, each)",
                       f"return None if fee is None else {price} + fee"]), "",
        ])
        written = re.sub(r"N\('(.*?)'\)", r"Decimal('\1')" if self.kind == "Decimal" else r"\1", source)
        ranges = dict(self.rng.sample(list(ranges.items()), 3))
        return Case(written, ranges, "cents" if self.kind == "int" else "dollars"), source
