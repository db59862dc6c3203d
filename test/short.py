#!/usr/bin/env python3
"""Compares the tables of made-up functions with and without --short, and tries every order on the original.

A row has to be short just if that leaves each of its orders at the same cost by hand.
Give it a number to try more of them.
"""
import collections
import decimal
import random
import re
import sys

import made_up
from register import Register, every_order, quote, run_program, showing
from staff import is_for, read_table, rows_named


def shortened(words, unit):
    """Rounds the numbers in a price's text, as README.md says that --short does."""
    def short(found):
        number = decimal.Decimal(found[1]).quantize(decimal.Decimal("0.0001"), decimal.ROUND_HALF_UP)
        whole, _, places = f"{number + 0:f}".partition(".")
        places = places.rstrip("0")
        if places and unit == "dollars" and not found[2]:
            places = places.ljust(2, "0")
        return f"{whole}.{places}".rstrip(".") + found[2]
    return words if words.startswith("no price") else re.sub(r"(?<!multiple of )(-?\b\d+\.\d{5,})(%?)", short, words)


def check(case):
    """Returns what became of each row that has a long number."""
    full, short = run_program(case), run_program(case, "--short")
    assert (short.returncode, short.stderr) == (full.returncode, full.stderr), short
    if full.returncode:
        assert not short.stdout
        return ["refused"]

    (rows, notes), (short_rows, short_notes) = read_table(full.stdout), read_table(short.stdout)
    assert short_notes == notes and short.stdout.split("\n\n")[0] == full.stdout.split("\n\n")[0]

    register, title, endings = Register(case), f"Price in {case.unit}", []
    named = rows_named("floating point", notes) + rows_named("28 digits", notes)
    for row, short_row in zip(rows, short_rows, strict=True):
        words = shortened(row[title], case.unit)
        if words != row[title]:
            is_named = row["Row"] in named
            costs = [(each, quote(case, notes, row[title], each)) for each in every_order(case) if is_for(row, each)]
            assert is_named or all(cost == register.charged(order) for order, cost in costs), row
            is_right = all(quote(case, notes, words, order) == cost for order, cost in costs)
            words = words if is_right else row[title]
            endings.append(("named" if is_named else "not named", "short" if is_right else "kept"))
        assert short_row == {**row, title: words}, (short_row, words)
    return endings


seen = collections.Counter()
for seed in range(int(sys.argv[1]) if sys.argv[1:] else 40):
    rng, unit = random.Random(seed), "dollars" if seed % 3 else "cents"
    case = made_up.long_rates(rng, unit) if seed % 4 else made_up.case_prices(rng, unit)
    for each in case, made_up.float_rates(rng, unit):
        with showing(seed, each):
            seen.update(check(each))
assert all(seen[row, ending] for row in ("named", "not named") for ending in ("short", "kept")), seen
