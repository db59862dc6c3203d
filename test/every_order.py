#!/usr/bin/env python3
"""Reads printed tables as counter staff would, and tries every order on the original function.

It makes up tangled pricing functions, and shares no code with the program. Give it a number to try
more of them.
"""
import decimal
import itertools
import os
import random
import re
import subprocess
import sys
from fractions import Fraction

TIERS = ["retail", "trade", "pro"]
GROUPS = ["lumber", "paint", "tools", "drywall"]
DECLARED = {"tier": TIERS, "group": GROUPS, "quantity": range(1, 31), "each": range(198, 202)}
RANGES = ["tier=" + ",".join(TIERS), "group=" + ",".join(GROUPS), "quantity=1..30", "each=198..201"]

ROUNDINGS = {
    " down": decimal.ROUND_FLOOR, " up": decimal.ROUND_CEILING,
    " toward zero": decimal.ROUND_DOWN, " away from zero": decimal.ROUND_UP,
    " with halves up": decimal.ROUND_HALF_UP, " with halves to even": decimal.ROUND_HALF_EVEN,
}
CLAUSES = {
    "plus ": lambda a, b: a + b, "less ": lambda a, b: a - b, "times ": lambda a, b: a * b,
    "divided by ": lambda a, b: a / b, "left over from lots of ": lambda a, b: a % b,
    "at most ": min, "at least ": max,
}


def condition(rng):
    low = rng.randint(1, 32)
    simple = rng.choice([
        f"tier == {rng.choice(TIERS)!r}", f"tier != {rng.choice(TIERS)!r}",
        f"group in {tuple(rng.sample(GROUPS, 2))}", f"group not in {rng.sample(GROUPS, 1)}",
        f"quantity {rng.choice(['<', '<=', '>', '>=', '==', '!='])} {low}",
        f"{low} <= quantity < {low + rng.randint(0, 12)}",
        f"quantity * WEIGHT[group] > {rng.randint(1, 80)}", f"quantity // 6 >= {rng.randint(1, 4)}",
        f"percent >= {rng.choice([5, 10, 15])}", f"rate > {rng.choice([0.05, 0.15, 0.3])}",
        f"(tier, group) == {rng.choice(TIERS), rng.choice(GROUPS)}",
    ])
    if rng.random() < 0.6:
        return simple
    return rng.choice([f"not {simple}", f"{simple} and {condition(rng)}", f"({simple} or {condition(rng)})"])


def price(rng):
    return rng.choice([
        "total", "total * (100 - percent) // 100", "(total * (100 - percent) + 50) // 100",
        "round(total * (1 - rate))", "total - int(total * rate)", "total * (1 - rate)",
        "math.ceil(total * (100 - percent) / 100)", "round(each * (1 - rate)) * quantity",
        "total - min(total * percent // 100, 300)", "max(total * (1 - rate), total * 0.8)",
        "quantity // 12 * 2000 + quantity % 12 * each", "int((total - 1000) * (1 - rate) + 0.5)",
        "round(total * 0.95 * 1.0825, -1)", "abs(total - 2000) * 2 / 3",
    ])


def block(rng, depth):
    lines = []
    for _ in range(rng.randint(1, 3) if depth else 4):
        if depth < 3 and rng.random() < 0.7 - 0.2 * depth:
            heads = [f"if {condition(rng)}:", f"elif {condition(rng)}:", "else:"]
            for head in heads[:rng.randint(1, 3)]:
                lines += [head, *["    " + line for line in block(rng, depth + 1)]]
        else:
            lines.append(rng.choice([
                f"percent += {rng.choice([2, 5, 10])}", f"rate += {rng.choice([0.05, 0.1, 0.125])}",
                "percent = min(percent, 12)", "rate = RATES.get(tier, rate)",
                "percent = max(percent, min(quantity, 20) // 5)",
                f"total += {rng.choice([50, 'quantity * 3'])}", "total -= total * percent // 100",
                "total = max(total * 9 // 10, total - 150)",
                f"percent = 15 if {condition(rng)} else percent",
                f"return {price(rng)}" if depth else "pass",
            ]))
    return lines


def make_source(rng):
    body = ["percent, rate = 0, 0.0", "total = quantity * each", *block(rng, 0), f"return {price(rng)}"]
    return "\n".join([
        "import math", "RATES = {'trade': 0.07, 'pro': 0.1}",
        "WEIGHT = {'lumber': 4, 'paint': 2.5, 'tools': 0, 'drywall': 4}",
        "def price(tier, group, quantity, each):", *["    " + line for line in body], "",
    ])


def read_table(text):
    """Returns each row as a dict from its columns' titles, and the notes."""
    _, grid, notes = text.split("\n\n")
    titles, rule, *lines = grid.split("\n")
    columns = [slice(*found.span()) for found in re.finditer("-+", rule)]
    rows = []
    for line in lines:
        if line[columns[0]].strip():
            rows.append({titles[column].strip(): "" for column in columns})
        for title, column in zip(rows[-1], columns):
            rows[-1][title] = f"{rows[-1][title]} {line[column].strip()}".strip()
    return rows, notes.replace("\n", " ")


def allows(cell, value):
    if cell.startswith("any"):
        return value not in cell.removeprefix("any but ").split(", ")
    if isinstance(value, str):
        return value in cell.split(", ")
    return any(int(part.split()[0]) <= value <= int(part.split()[-1]) for part in cell.split(", "))


def rounded(amount, mode, step=1):
    steps = Fraction(amount) / step
    near = decimal.Context(prec=60).divide(steps.numerator, steps.denominator)
    return int(near.to_integral_value(mode)) * step


def split_clauses(words):
    clauses = []
    for piece in words.split(", "):
        if clauses and clauses[-1].count("(") > clauses[-1].count(")"):
            clauses[-1] += ", " + piece
        else:
            clauses.append(piece)
    return clauses


def work_out(words, order, usual, that=None):
    *subtotals, words = words.split("; ")
    for name, definition in (sentence.split(" = ") for sentence in subtotals):
        order = {**order, name: work_out(definition, order, usual)}

    first, *clauses = split_clauses(words)
    if first.startswith("("):
        return work_out(first[1:-1], order, usual, that)

    amount = Fraction(1)
    for factor in first.split(" × "):
        if share := re.fullmatch(r"([\d.]+)%( of that)?", factor):
            amount *= that * Fraction(share[1]) / 100
        else:
            amount *= that if factor == "that" else order[factor] if factor in order else Fraction(factor)

    for clause in clauses:
        if found := re.fullmatch(r"rounded(.*?)(?: to a multiple of (.*))?", clause):
            amount = Fraction(rounded(amount, ROUNDINGS[found[1] or usual], Fraction(found[2] or 1)))
        else:
            verb = next(verb for verb in CLAUSES if clause.startswith(verb))
            amount = CLAUSES[verb](amount, work_out(clause.removeprefix(verb), order, usual, amount))
    return amount


def check(source):
    with open("prices.py", "w") as file:
        file.write(source)
    run = subprocess.run([os.environ["PROGRAM"], "prices.py", "price", *RANGES],
                         capture_output=True, encoding="utf-8")
    assert run.returncode == 0, run.stderr

    rows, notes = read_table(run.stdout)
    usual = (re.search(r'"rounded" means rounded(.*?)\.', notes) or [None, None])[1]
    floating = (re.search(r"floating point in rows? ([\d, ]+),", notes) or [None, ""])[1].split(", ")
    namespace = {}
    exec(source, namespace)

    def charged(order):
        return rounded(Fraction(f"{namespace['price'](**order):.6f}"), decimal.ROUND_HALF_UP)

    def matching(order):
        return [row for row in rows if all(allows(row.get(name, "any"), order[name]) for name in order)]

    used = set()
    for values in itertools.product(*DECLARED.values()):
        order = dict(zip(DECLARED, values))
        [row] = matching(order)
        used.add(row["Row"])
        by_hand = work_out(row["Price in cents"], order, usual)
        if by_hand != charged(order):
            # Floats may tip one rounding, which can be of each item's price or to ten cents.
            words = row["Price in cents"]
            step = order["quantity"] if "times quantity" in words else 10 if "multiple" in words else 1
            assert row["Row"] in floating and abs(by_hand - charged(order)) == step, (order, row, by_hand)
    assert len(used) == len(rows), "a row matches no order"

    for row in rows:
        tier, group, quantity, each = row["Example order"].split(", ")
        order = dict(zip(DECLARED, [tier, group, int(quantity.split()[1]), int(each.split()[1])]))
        assert matching(order) == [row], row
        cents = Fraction(row["Costs"].replace("$", "")) * 100
        assert cents == charged(order) == work_out(row["Price in cents"], order, usual), row


for seed in range(int(sys.argv[1]) if sys.argv[1:] else 40):
    made_up = make_source(random.Random(seed))
    try:
        check(made_up)
    except Exception:
        print(f"seed {seed}:\n{made_up}")
        raise
