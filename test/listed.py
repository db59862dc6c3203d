#!/usr/bin/env python3
"""A made-up discount that's listed by quantity has to get the rows that it would with a condition for each key.

Give it a number to try more of them.
"""
import random
import sys

import made_up
from register import Register, check_table, named_order, refusal, run_program, showing
from staff import read_table


def without_examples(run):
    return [list(row.items())[:-2] for row in read_table(run.stdout)[0]]


def check(case, spelled_out):
    """Returns true if it gets a table."""
    run, expected = run_program(case), run_program(spelled_out)
    if expected.returncode:
        line, reason = refusal(run)
        if "for the order" in refusal(expected)[1]:
            assert Register(case).crash_line(named_order(reason)) == line, reason
        else:
            assert (line, reason) == refusal(expected)
        return False

    check_table(case, run)
    assert without_examples(run) == without_examples(expected), (run.stdout, expected.stdout)
    return True


count, tabled = int(sys.argv[1]) if sys.argv[1:] else 60, 0
for seed in range(count):
    case, spelled_out = made_up.listed(random.Random(seed))
    with showing(seed, case):
        tabled += check(case, spelled_out)
assert count / 2 < tabled < count, f"{tabled} of {count} get a table, so one side is hardly tried"
