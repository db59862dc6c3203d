#!/usr/bin/env python3
"""Reads printed tables as counter staff would, and tries every order on the original function.

It makes up tangled pricing functions and lists of case prices, and shares no code with the program.
An order may differ only in a row that a note names. Give it a number to try more of them.
"""
import decimal
import itertools
import os
import random
import re
import subprocess
import sys
from fractions import Fraction

TIERS = ["retail", "trade", "pro"]
GROUPS = ["lumber", "paint", "tools", "drywall"]
DECLARED = {"tier": TIERS, "group": GROUPS, "quantity": range(1, 31), "each": range(198, 202)}
RANGES = ["tier=" + ",".join(TIERS), "group=" + ",".join(GROUPS), "quantity=1..30", "each=198..201"]
CENT = {"cents": "1", "dollars": "0.01"}

ROUNDINGS = {
    " down": decimal.ROUND_FLOOR, " up": decimal.ROUND_CEILING,
    " toward zero": decimal.ROUND_DOWN, " away from zero": decimal.ROUND_UP,
    " with halves up": decimal.ROUND_HALF_UP, " with halves to even": decimal.ROUND_HALF_EVEN,
}
CLAUSES = {
    "plus ": lambda a, b: a + b, "less ": lambda a, b: a - b, "times ": lambda a, b: a * b,
    "divided by ": lambda a, b: a / b, "left over from lots of ": lambda a, b: a % b,
    "at most ": min, "at least ": max,
}


def condition(rng):
    low = rng.randint(1, 32)
    simple = rng.choice([
        f"tier == {rng.choice(TIERS)!r}", f"tier != {rng.choice(TIERS)!r}",
        f"group in {tuple(rng.sample(GROUPS, 2))}", f"group not in {rng.sample(GROUPS, 1)}",
        f"quantity {rng.choice(['<', '<=', '>', '>=', '==', '!='])} {low}",
        f"{low} <= quantity < {low + rng.randint(0, 12)}",
        f"quantity * WEIGHT[group] > {rng.randint(1, 80)}", f"quantity // 6 >= {rng.randint(1, 4)}",
        f"percent >= {rng.choice([5, 10, 15])}", f"rate > {rng.choice([0.05, 0.15, 0.3])}",
        f"(tier, group) == {rng.choice(TIERS), rng.choice(GROUPS)}",
    ])
    if rng.random() < 0.6:
        return simple
    return rng.choice([f"not {simple}", f"{simple} and {condition(rng)}", f"({simple} or {condition(rng)})"])


def price(rng):
    return rng.choice([
        "total", "total * (100 - percent) // 100", "(total * (100 - percent) + 50) // 100",
        "round(total * (1 - rate))", "total - int(total * rate)", "total * (1 - rate)",
        "math.ceil(total * (100 - percent) / 100)", "round(each * (1 - rate)) * quantity",
        "total - min(total * percent // 100, 300)", "max(total * (1 - rate), total * 0.8)",
        "quantity // 12 * 2000 + quantity % 12 * each", "int((total - 1000) * (1 - rate) + 0.5)",
        "round(total * 0.95 * 1.0825, -1)", "abs(total - 2000) * 2 / 3",
    ])


def block(rng, depth):
    lines = []
    for _ in range(rng.randint(1, 3) if depth else 4):
        if depth < 3 and rng.random() < 0.7 - 0.2 * depth:
            heads = [f"if {condition(rng)}:", f"elif {condition(rng)}:", "else:"]
            for head in heads[:rng.randint(1, 3)]:
                lines += [head, *["    " + line for line in block(rng, depth + 1)]]
        else:
            lines.append(rng.choice([
                f"percent += {rng.choice([2, 5, 10])}", f"rate += {rng.choice([0.05, 0.1, 0.125])}",
                "percent = min(percent, 12)", "rate = RATES.get(tier, rate)",
                "percent = max(percent, min(quantity, 20) // 5)",
                f"total += {rng.choice([50, 'quantity * 3'])}", "total -= total * percent // 100",
                "total = max(total * 9 // 10, total - 150)",
                f"percent = 15 if {condition(rng)} else percent",
                f"return {price(rng)}" if depth else "pass",
            ]))
    return lines


def make_source(rng):
    body = ["percent, rate = 0, 0.0", "total = quantity * each", *block(rng, 0), f"return {price(rng)}"]
    return "\n".join([
        "import math", "RATES = {'trade': 0.07, 'pro': 0.1}",
        "WEIGHT = {'lumber': 4, 'paint': 2.5, 'tools': 0, 'drywall': 4}",
        "def price(tier, group, quantity, each):", *["    " + line for line in body], "",
    ])


def decimal_step(rng):
    size = rng.choice([3, 4, 6, 6, 8, 9, 12, 100])
    return rng.choice([
        f"total = total / {size}", f"total = total / {size}", f"total = total * {size}",
        f"total = total / {size} * {rng.choice([3, 9, 45])}", "total = total * Decimal('0.90')",
        "total -= total * 10 / 100", "total += total * Decimal('0.2')", "total += Decimal('2.505')",
        "total = total * Decimal('1.0825')", "total = total * Decimal(0.9)",
        "total = total * Decimal('0.9876543210987')", "total = total / quantity",
        "total = total / (each - 197)", "total = to_cents(total)", "total = to_cents(total) * quantity",
        "total = max(total, Decimal('0.125') * each)", "total = total // 6 * 5 + total % 6",
    ])


def make_decimal_source(rng, cent):
    """Makes up a list of case prices. Its only rounding is in to_cents."""
    body = []
    for tier in TIERS:
        case = f"Decimal('{rng.randint(100, 9999) / 100:.2f}')"
        start = rng.choice([
            f"{case} * quantity", f"{case} * quantity * each", f"{case} / 6 * quantity",
            f"{case} * quantity / 6 * Decimal('0.90')", f"Decimal(quantity) / 12 * {case} * 3",
        ])
        steps = [f"total = {start}", *[decimal_step(rng) for _ in range(rng.randint(1, 3))]]
        steps += [f"if quantity >= {rng.randint(5, 25)}:", f"    {decimal_step(rng)}"]
        body += [f"if tier == {tier!r}:", *["    " + line for line in steps]]
    mode = rng.choice(["HALF_UP", "HALF_UP", "HALF_EVEN", "DOWN", "UP"])
    return "\n".join([
        "from decimal import *", "def to_cents(total):",
        f"    return total.quantize(Decimal('{cent}'), ROUND_{mode})",
        "def price(tier, group, quantity, each):", *["    " + line for line in body],
        f"    return {rng.choice(['total', 'to_cents(total)', 'to_cents(total)'])}", "",
    ])


def read_table(text):
    """Returns each row as a dict from its columns' titles, and the notes."""
    _, grid, notes = text.split("\n\n")
    titles, rule, *lines = grid.split("\n")
    columns = [slice(*found.span()) for found in re.finditer("-+", rule)]
    rows = []
    for line in lines:
        if line[columns[0]].strip():
            rows.append({titles[column].strip(): "" for column in columns})
        for title, column in zip(rows[-1], columns):
            rows[-1][title] = f"{rows[-1][title]} {line[column].strip()}".strip()
    return rows, notes.replace("\n", " ")


def allows(cell, value):
    if cell.startswith("any"):
        return value not in cell.removeprefix("any but ").split(", ")
    if isinstance(value, str):
        return value in cell.split(", ")
    return any(int(part.split()[0]) <= value <= int(part.split()[-1]) for part in cell.split(", "))


def rounded(amount, mode, step=1):
    steps = Fraction(amount) / step
    near = decimal.Context(prec=200).divide(steps.numerator, steps.denominator)
    return int(near.to_integral_value(mode)) * step


def split_clauses(words):
    clauses = []
    for piece in words.split(", "):
        if clauses and clauses[-1].count("(") > clauses[-1].count(")"):
            clauses[-1] += ", " + piece
        else:
            clauses.append(piece)
    return clauses


def work_out(words, order, usual, cent, that=None):
    *subtotals, words = words.split("; ")
    for name, definition in (sentence.split(" = ") for sentence in subtotals):
        order = {**order, name: work_out(definition, order, usual, cent)}

    first, *clauses = split_clauses(words)
    if first.startswith("("):
        return work_out(first[1:-1], order, usual, cent, that)

    amount = Fraction(1)
    for factor in first.split(" × "):
        if share := re.fullmatch(r"([\d.]+)%( of that)?", factor):
            amount *= that * Fraction(share[1]) / 100
        else:
            amount *= that if factor == "that" else order[factor] if factor in order else Fraction(factor)

    for clause in clauses:
        if found := re.fullmatch(r"rounded(.*?)(?: to a multiple of (.*)| to a (whole) number)?", clause):
            step = Fraction(1 if found[3] else found[2] or cent)
            amount = Fraction(rounded(amount, ROUNDINGS[found[1] or usual], step))
        else:
            verb = next(verb for verb in CLAUSES if clause.startswith(verb))
            amount = CLAUSES[verb](amount, work_out(clause.removeprefix(verb), order, usual, cent, amount))
    return amount


def rows_named(cause, notes):
    return (re.search(rf"{cause} in rows? ([\d, ]+),", notes) or [None, ""])[1].split(", ")


def loses_digits(namespace, order):
    """Asks Python whether it cut any result short, apart from those that to_cents is meant to."""
    with decimal.localcontext(flags=[]) as context:
        namespace["price"](**order)
        return context.flags[decimal.Inexact]


def unflagged(to_cents):
    def call(total):
        with decimal.localcontext():
            return to_cents(total)
    return call


def check(source, unit):
    with open("prices.py", "w") as file:
        file.write(source)
    options = ["--dollars"] if unit == "dollars" else []
    run = subprocess.run([os.environ["PROGRAM"], "prices.py", "price", *RANGES, *options],
                         capture_output=True, encoding="utf-8")
    assert run.returncode == 0, run.stderr

    rows, notes = read_table(run.stdout)
    usual = (re.search(r'"rounded" means rounded(.*?)\.', notes) or [None, None])[1]
    floating, shortened = rows_named("floating point", notes), rows_named("28 digits", notes)
    cent = Fraction(CENT[unit])
    namespace = {}
    exec(source, namespace)
    namespace["to_cents"] = unflagged(namespace.get("to_cents"))

    def charged(order):
        result = namespace["price"](**order)
        meant = Fraction(f"{result:.6f}" if isinstance(result, float) else result)
        return rounded(meant / cent, decimal.ROUND_HALF_UP)

    def quoted(row, order):
        return work_out(row[f"Price in {unit}"], order, usual, cent) / cent

    def matching(order):
        return [row for row in rows if all(allows(row.get(name, "any"), order[name]) for name in order)]

    used, inexact = set(), set()
    for values in itertools.product(*DECLARED.values()):
        order = dict(zip(DECLARED, values))
        [row] = matching(order)
        used.add(row["Row"])
        if loses_digits(namespace, order):
            inexact.add(row["Row"])
        by_hand = quoted(row, order)
        if by_hand != charged(order) and row["Row"] not in shortened:
            # Floats may tip one rounding, which can be of each item's price or to ten cents.
            words = row[f"Price in {unit}"]
            step = order["quantity"] if "times quantity" in words else 10 if "multiple" in words else 1
            assert row["Row"] in floating and abs(by_hand - charged(order)) == step, (order, row, by_hand)
    assert len(used) == len(rows), "a row matches no order"
    assert used.intersection(shortened) <= inexact, "a row is named though its arithmetic always fits"

    for row in rows:
        tier, group, quantity, each = row["Example order"].split(", ")
        order = dict(zip(DECLARED, [tier, group, int(quantity.split()[1]), int(each.split()[1])]))
        assert matching(order) == [row], row
        cents = Fraction(row["Costs"].replace("$", "")) * 100
        assert cents == charged(order) == quoted(row, order), row


for seed in range(int(sys.argv[1]) if sys.argv[1:] else 40):
    rng = random.Random(seed)
    either = "dollars" if seed % 2 else "cents"
    for made_up, unit in (make_source(rng), "cents"), (make_decimal_source(rng, CENT[either]), either):
        try:
            check(made_up, unit)
        except Exception:
            print(f"seed {seed}, in {unit}:\n{made_up}")
            raise
