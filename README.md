# Discount Code to Table

Turns a Python pricing function into a decision table that counter staff can read. Each row has an example, which is checked by calling the original function.

Build it with `stet build`, which needs Python 3.11 or later and a C compiler. That writes tmp/main, and a folder main.foreign that has to stay beside it. Then name the file and the function, and declare each parameter's values:

    tmp/main examples/trade_counter.py price_cents tier=retail,trade,pro \
      group=lumber,drywall,paint,tools quantity=1..500 list_cents=1..100000

These are three of [its 11 rows](examples/trade_counter.txt):

    Row  tier    group            quantity   Price in cents                            Example order                    Costs
    ---  ------  ---------------  ---------  ----------------------------------------  -----------------------------  -------
    3    retail  paint, tools     any        quantity × list_cents                     retail, paint, quantity 3,       $9.00
                                                                                       list_cents 300
    8    pro     lumber, drywall  10 to 49   quantity × list_cents, less 13%, rounded  pro, lumber, quantity 20,       $52.20
                                                                                       list_cents 300
    11   pro     tools            any        quantity × list_cents, less 5%, rounded   pro, tools, quantity 3,          $8.55
                                                                                       list_cents 300

- A range is `1..500`, or `0.01..999.99` for steps of a cent. Choices are words, numbers, `True`, `False` or `None`. A parameter with a default can be left out.
- The function returns cents. If it returns dollars, add `--dollars`.
- The file is run as an import would run it, in a sandbox without your files or the network. It can import only Python's standard library.
- The exit code is 1 for a refusal or a failed check, 2 for a wrong command line or an unreadable file, and 3 if the output was lost.

## What it can follow
- Assignments, `if`, `match`, `return`, `raise`, `assert`, the file's top-level values, and calls to its other functions.
- Comparisons, `in`, `and`, `or`, `not`, and lookups in dicts, tuples, lists and sets.
- `+ - * / // %` on ints, floats and Decimals, with `min`, `max`, `abs`, `round`, `int`, `float`, `Decimal`, `quantize`, and `math`'s `floor`, `ceil` and `trunc`.
- `lower`, `upper`, `strip`, `startswith` and `endswith` on text.

Anything else is refused with its line, as in `prices.py, line 12: a loop can't be turned into table rows`. So is a condition that rows can't show: one that keeps switching, like `quantity % 12 == 0`, or that turns on two ranges at once, like `quantity * list_cents > 50000`. For the second, declare the prices as choices, as in `list_cents=250,1999`.

## When a row can differ from the register
Staff work a row exactly, but Python's floats are binary and its Decimals keep only 28 digits. So `Decimal("17.26") * 35 / 6 * Decimal("0.90")` falls just short of 90.615, and rounds to $90.61 where staff get $90.62. A note beneath the table names the rows at risk:

    The register keeps only 28 digits in row 2, so an amount that falls exactly on a
    rounding boundary may go the other way there.

There's a note like it for floating point. An example always agrees with the register, and so does every order in a row that no note names.

## How sure it is
**Checked on every run,** and no table is printed unless the checks pass. It's proved that whatever passes them has these properties:
- Every order within the declared ranges matches exactly one row.
- Each row's example is within the ranges and matches that row, so no row is impossible.
- For that example, the row's arithmetic gives the answer that was recorded from the original function.

The proofs are about the table before it's put into words. Calling Python, turning its result into whole cents, and the exact arithmetic itself are only tested. Each run also compares both ends of every path, and a few orders between, with the original function.

**Only tested:** that a row's price is right for all its other orders unless a note names the row, that rows with the same outcome are merged, the wording, and the refusals. test/every_order.py makes up pricing functions with ints, floats and Decimals, reads the printed tables as staff would, and tries every order on the original.
