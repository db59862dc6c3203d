#!/usr/bin/env python3
"""Plants a loop or an unsupported condition in a made-up function, which has to be refused at that line.

Give it a number to try more of them.
"""
import random
import sys

import made_up
from register import Register, check_table, every_order, refusal, run_program, showing

# These are refused even where no order reaches. Each has the place of its faulty line.
LOOPS = [
    (0, "for n in range(quantity): total += 1"), (0, "while total > 9000: total -= 1"),
    (1, "if quantity > 99:\n    while True: pass"), (0, "total += sum(n for n in (1, 2))"),
    (0, "sizes = [n for n in (1, 2)]"), (0, "sizes = {n: 1 for n in (1, 2)}"),
]
SYNTAX = [
    (0, "if len(tier) > 4: total += 1"), (0, "if quantity & 1: total += 1"), (0, "if tier[:3] == 'pro': total += 1"),
    (0, "if (twice := quantity * 2) > 9: total += 1"), (0, "if isinstance(each, float): total += 1"),
    (1, "if tier == 'vip': pass\nelif quantity ** 2 > 50: total += 1"), (1, "if (tier and\n        any([each])): pass"),
    (1, "match tier:\n    case str(): total += 1"), (0, "try: total += 1\nexcept TypeError: pass"),
    (0, "total += (lambda: 1)()"), (0, "print(total)"), (0, "import time"),
]

# Rows can show one of these only if the branches around it leave few enough orders.
CONDITIONS = [
    "quantity % 2 == 0", "quantity % 7 == 3", "quantity // 4 % 2", "quantity * (each + 1) > 2995",
    "each - quantity == 190", "quantity * (each * 9 // 10) > 2695", "quantity * 0.1 * 3 == quantity * 0.3",
]


def planted(case, code, rng=None):
    """Puts code before one of the function's statements, or the first if there's no rng. Returns its line too."""
    lines = case.source.splitlines()
    start = lines.index("    total = quantity * each") + 1
    places = [at for at in range(start, len(lines)) if not lines[at].strip().startswith(("elif ", "else:", "case "))]
    at = rng.choice(places) if rng else start
    indent = lines[at].removesuffix(lines[at].lstrip())
    lines[at:at] = [indent + line for line in code.split("\n")]
    return case._replace(source="\n".join(lines)), at + 1


def check_syntax(seed, rng):
    fault = (LOOPS + SYNTAX)[seed % len(LOOPS + SYNTAX)]
    plain = rng.choice([made_up.tangle(rng), made_up.Shelf(rng, has_decimals=False).case()])
    case, first = planted(plain, fault[1], rng)
    with showing(seed, case):
        line, reason = refusal(run_program(case))
        assert line == first + fault[0], (line, reason)
        ending = "a loop can't be turned into table rows" if fault in LOOPS else "isn't supported"
        assert reason.endswith(ending), reason


def check_condition(seed, rng):
    """At the top of the function it has to be refused. Further in, a table has to be right for every order."""
    is_first = seed < len(CONDITIONS)
    code = f"if {CONDITIONS[seed % len(CONDITIONS)]}: return 77777"
    case, first = planted(made_up.tangle(rng), code, None if is_first else rng)
    with showing(seed, case):
        run = run_program(case)
        if run.returncode == 0 and not is_first:
            return check_table(case, run)

        line, reason = refusal(run)
        assert line == first and reason.startswith("this condition"), (line, reason)

        # If no order met it, there would be nothing for rows to show.
        register = Register(case)
        assert any(register.call(order) == 77777 for order in every_order(case)), reason


for seed in range(int(sys.argv[1]) if sys.argv[1:] else 36):
    rng = random.Random(seed)
    check_syntax(seed, rng)
    check_condition(seed, rng)
