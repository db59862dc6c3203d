#!/usr/bin/env python3
"""A made-up function has to be refused if any order crashes it, and tabled if none does.

Where an order has several errors to meet, the first one on the register is the one that counts.
Give it a number to try more of them.
"""
import random
import sys

import made_up
from register import Register, check_table, every_order, named_order, refusal, run_program, showing


def check(case):
    """Returns true if some order crashes."""
    register, orders, run = Register(case), every_order(case), run_program(case)
    if not any(map(register.crash_line, orders)):
        check_table(case, run)
        return False

    line, reason = refusal(run)
    order = named_order(reason)
    assert order in orders and register.crash_line(order) == line, (line, reason)
    return True


count, crashed = int(sys.argv[1]) if sys.argv[1:] else 80, 0
for seed in range(count):
    case = made_up.coupons(random.Random(seed))
    with showing(seed, case):
        crashed += check(case)
    case = made_up.gates(random.Random(seed))
    with showing(seed, case):
        check(case)
assert count / 4 < crashed < count * 3 / 4, f"{crashed} of {count} crash, so one side is hardly tried"
