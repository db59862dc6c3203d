#!/usr/bin/env python3
"""Does what every_order.py does, for prices in dollars that are declared in steps of a cent.

Give it a number to try more made-up functions. About one in 150 of those is rightly refused, as it
has a row of one order, whose floats tip its rounding.
"""
import random
import sys

import made_up
from register import check_table, run_program, showing

for seed in range(int(sys.argv[1]) if sys.argv[1:] else 40):
    case = made_up.Shelf(random.Random(seed), has_decimals=seed % 2).case()
    with showing(seed, case):
        check_table(case, run_program(case))
