#!/usr/bin/env python3
"""Tries every order of made-up functions that go by the total, both by hand and on the register.

One has to be refused if an order crashes it or goes the wrong way at a limit, and tabled if none does.
Give it a number to try more of them.
"""
import collections
import random
import sys
from fractions import Fraction

import made_up
from register import Register, check_table, every_order, example_of, named_order, refusal, run_program, showing
from staff import allows_inputs, bands, is_for, is_in_band, read_table, rows_named, total_of


def fee(source, number, argument):
    """Returns a function that says which way an order goes through `terms`."""
    namespace = {"N": number}
    exec(source, namespace)

    def call(order):
        try:
            return namespace["terms"](**{name: argument(name, label) for name, label in order.items()})
        except KeyError:
            return "a crash"
    return call


def check_limits(case, title, row, orders, may_be_spoiled):
    """Each band has an order, each limit keeps one out, and the example is the nearest to the first limit."""
    reached = [total_of(title, order) for order in orders if allows_inputs(row, order)]
    own = [order for order in orders if is_for(row, order)]
    limits = [limit for band in bands(row[title]) for limit in band if limit]
    for low, high in bands(row[title]):
        assert any(is_in_band(total, low, high) for total in reached), row
        assert not low or min(reached) < Fraction(low), row
        assert not high or max(reached) > Fraction(high), row
    assert all(len(limit.partition(".")[2]) == (2 if case.unit == "dollars" else 0) for limit in limits), row

    if limits and not may_be_spoiled:
        nearest = min(own, key=lambda order: abs(total_of(title, order) - Fraction(limits[0])))
        assert example_of(case, row) == nearest, (row, nearest)


def check(case, exact_source):
    register, orders, run = Register(case), every_order(case), run_program(case)
    charged = fee(case.source, None, register.argument)
    by_hand = fee(exact_source, Fraction, lambda name, label: label if name == "tier" else Fraction(label))
    if run.returncode:
        line, reason = refusal(run)
        order = named_order(reason)
        assert order in orders, reason
        if "wrong side" in reason:
            assert charged(order) != by_hand(order), reason
            return "wrong side"
        assert register.crash_line(order) == line, reason
        return "crash"

    check_table(case, run)
    rows, notes = read_table(run.stdout)
    title = " × ".join(name for name in case.ranges if name != "tier")
    if title not in rows[0]:
        return "no total"

    assert list(rows[0])[-4] == title and any(row[title] != "any" for row in rows)
    for at, row in enumerate(rows):
        check_limits(case, title, row, orders, row["Row"] in rows_named("floating point", notes) and "In row" in notes)
        for other in rows[:at]:
            differing = [name for name in list(row)[1:-2] if row[name] != other[name]]
            assert len(differing) > 1 or differing[0].startswith("Price"), (row, other)
    return "total"


count, seen = int(sys.argv[1]) if sys.argv[1:] else 80, collections.Counter()
for seed in range(count):
    case, exact_source = made_up.Spend(random.Random(seed), ["int", "float", "Decimal", "float"][seed % 4]).case()
    with showing(seed, case):
        seen[check(case, exact_source)] += 1
assert seen["total"] > count / 3 and seen["wrong side"] and seen["crash"], f"some ending is hardly tried: {seen}"
