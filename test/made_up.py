"""Makes up pricing functions, each with the ranges that it's declared with."""
from typing import NamedTuple

TIERS = ["retail", "trade", "pro"]
GROUPS = ["lumber", "paint", "tools", "drywall"]
RANGES = {"tier": ",".join(TIERS), "group": ",".join(GROUPS), "quantity": "1..30", "each": "198..201"}
CENT = {"cents": "1", "dollars": "0.01"}


class Case(NamedTuple):
    source: str
    ranges: dict
    unit: str


def condition(rng):
    low = rng.randint(1, 32)
    simple = rng.choice([
        f"tier == {rng.choice(TIERS)!r}", f"tier != {rng.choice(TIERS)!r}",
        f"group in {tuple(rng.sample(GROUPS, 2))}", f"group not in {rng.sample(GROUPS, 1)}",
        f"quantity {rng.choice(['<', '<=', '>', '>=', '==', '!='])} {low}",
        f"{low} <= quantity < {low + rng.randint(0, 12)}",
        f"quantity * WEIGHT[group] > {rng.randint(1, 80)}", f"quantity // 6 >= {rng.randint(1, 4)}",
        f"percent >= {rng.choice([5, 10, 15])}", f"rate > {rng.choice([0.05, 0.15, 0.3])}",
        f"(tier, group) == {rng.choice(TIERS), rng.choice(GROUPS)}",
    ])
    if rng.random() < 0.6:
        return simple
    return rng.choice([f"not {simple}", f"{simple} and {condition(rng)}", f"({simple} or {condition(rng)})"])


def price(rng):
    return rng.choice([
        "total", "total * (100 - percent) // 100", "(total * (100 - percent) + 50) // 100",
        "round(total * (1 - rate))", "total - int(total * rate)", "total * (1 - rate)",
        "math.ceil(total * (100 - percent) / 100)", "round(each * (1 - rate)) * quantity",
        "total - min(total * percent // 100, 300)", "max(total * (1 - rate), total * 0.8)",
        "quantity // 12 * 2000 + quantity % 12 * each", "int((total - 1000) * (1 - rate) + 0.5)",
        "round(total * 0.95 * 1.0825, -1)", "abs(total - 2000) * 2 / 3",
    ])


def block(rng, depth):
    lines = []
    for _ in range(rng.randint(1, 3) if depth else 4):
        if depth < 3 and rng.random() < 0.7 - 0.2 * depth:
            heads = [f"if {condition(rng)}:", f"elif {condition(rng)}:", "else:"]
            for head in heads[:rng.randint(1, 3)]:
                lines += [head, *["    " + line for line in block(rng, depth + 1)]]
        else:
            lines.append(rng.choice([
                f"percent += {rng.choice([2, 5, 10])}", f"rate += {rng.choice([0.05, 0.1, 0.125])}",
                "percent = min(percent, 12)", "rate = RATES.get(tier, rate)",
                "percent = max(percent, min(quantity, 20) // 5)",
                f"total += {rng.choice([50, 'quantity * 3'])}", "total -= total * percent // 100",
                "total = max(total * 9 // 10, total - 150)",
                f"percent = 15 if {condition(rng)} else percent",
                f"return {price(rng)}" if depth else "pass",
            ]))
    return lines


def tangle(rng):
    """Makes up nested discounts in ints and floats."""
    body = ["percent, rate = 0, 0.0", "total = quantity * each", *block(rng, 0), f"return {price(rng)}"]
    return Case("\n".join([
        "import math", "RATES = {'trade': 0.07, 'pro': 0.1}",
        "WEIGHT = {'lumber': 4, 'paint': 2.5, 'tools': 0, 'drywall': 4}",
        "def price(tier, group, quantity, each):", *["    " + line for line in body], "",
    ]), RANGES, "cents")


def decimal_step(rng):
    size = rng.choice([3, 4, 6, 6, 8, 9, 12, 100])
    return rng.choice([
        f"total = total / {size}", f"total = total / {size}", f"total = total * {size}",
        f"total = total / {size} * {rng.choice([3, 9, 45])}", "total = total * Decimal('0.90')",
        "total -= total * 10 / 100", "total += total * Decimal('0.2')", "total += Decimal('2.505')",
        "total = total * Decimal('1.0825')", "total = total * Decimal(0.9)",
        "total = total * Decimal('0.9876543210987')", "total = total / quantity",
        "total = total / (each - 197)", "total = to_cents(total)", "total = to_cents(total) * quantity",
        "total = max(total, Decimal('0.125') * each)", "total = total // 6 * 5 + total % 6",
    ])


def case_prices(rng, unit):
    """Makes up a list of case prices. Its only rounding is in to_cents."""
    body = []
    for tier in TIERS:
        case = f"Decimal('{rng.randint(100, 9999) / 100:.2f}')"
        start = rng.choice([
            f"{case} * quantity", f"{case} * quantity * each", f"{case} / 6 * quantity",
            f"{case} * quantity / 6 * Decimal('0.90')", f"Decimal(quantity) / 12 * {case} * 3",
        ])
        steps = [f"total = {start}", *[decimal_step(rng) for _ in range(rng.randint(1, 3))]]
        steps += [f"if quantity >= {rng.randint(5, 25)}:", f"    {decimal_step(rng)}"]
        body += [f"if tier == {tier!r}:", *["    " + line for line in steps]]
    mode = rng.choice(["HALF_UP", "HALF_UP", "HALF_EVEN", "DOWN", "UP"])
    return Case("\n".join([
        "from decimal import *", "def to_cents(total):",
        f"    return total.quantize(Decimal('{CENT[unit]}'), ROUND_{mode})",
        "def price(tier, group, quantity, each):", *["    " + line for line in body],
        f"    return {rng.choice(['total', 'to_cents(total)', 'to_cents(total)'])}", "",
    ]), RANGES, unit)
