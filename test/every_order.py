#!/usr/bin/env python3
"""Reads printed tables as counter staff would, and tries every order on the original function.

Give it a number to try more made-up functions.
"""
import random
import sys

import made_up
from register import check_table, run_program, showing

for seed in range(int(sys.argv[1]) if sys.argv[1:] else 40):
    rng = random.Random(seed)
    for case in made_up.tangle(rng), made_up.case_prices(rng, "dollars" if seed % 2 else "cents"):
        with showing(seed, case):
            check_table(case, run_program(case))
