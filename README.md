# Discount Code to Table

Staff at a trade counter often can't explain the discounts that their register gives. This command reads the register's pricing function, which is written in Python, and prints it as a decision table that they can read. Each row has an example order, which is checked by calling the original function. If a function can't be shown as rows, the command says which line is in the way, and prints no table.

## Making a table
You need Stet, Python 3.11 or later and a C compiler. Build the command, and then give it a file, a function in that file, and the values of each parameter. This example runs from the top of the project:

    stet build
    tmp/main examples/trade_counter.py price_cents tier=retail,trade,pro \
      group=lumber,drywall,paint,tools quantity=1..500 list_cents=1..100000

These are three of [its 11 rows](examples/trade_counter.txt):

    Row  tier    group            quantity   Price in cents                            Example order                    Costs
    ---  ------  ---------------  ---------  ----------------------------------------  -----------------------------  -------
    3    retail  paint, tools     any        quantity × list_cents                     retail, paint, quantity 3,       $9.00
                                                                                       list_cents 300
    8    pro     lumber, drywall  10 to 49   quantity × list_cents, less 13%, rounded  pro, lumber, quantity 20,       $52.20
                                                                                       list_cents 300
    11   pro     tools            any        quantity × list_cents, less 5%, rounded   pro, tools, quantity 3,          $8.55
                                                                                       list_cents 300

- **If your function returns dollars, add `--dollars`.** Without it, the result is taken to be in cents.
- For the counter's copy, add `--short`, which [shortens long numbers](#short-numbers).
- A range is written as `1..500`, or as `0.01..999.99` for steps of a cent. Choices have commas between them, and may be words, numbers, `True`, `False` or `None`. [Their types matter](#the-types-of-declared-values).
- A parameter with a default can be left out. It's then tabled at its default, and the table doesn't say so.
- The exit code is 1 for a refusal or a failed check, 2 for a wrong command line or an unreadable file, and 3 if the output was lost.
- If you move tmp/main, keep the folder main.foreign beside it.

The next section says how far you can trust a table. The ones after it give the details and the limits.

## What is proved and what is only tested
**Every run checks its own table.** Each row is put into words, and the words are read back as staff would read them. A price is keyed in strictly from left to right, with brackets first, as in `quantity × each, plus (quantity × 50)`. It's proved that any table which passes these checks keeps three rules:
- Every order within the declared ranges matches exactly one row's conditions, including any limits on its total.
- Each row's example is within the ranges and matches that row, so no row is impossible.
- The example's cost is the answer that was recorded from the original function, and the row's price works out to it, with or without `--short`. If the function turns the example away, the row says "no price" and shows no cost.

**It's also proved** that the program prints one table at most, and only one whose rows passed those checks. So a refusal or a failed check prints no table. Apart from `--help`, nothing else goes to standard output.

**A row's price is proved for its example alone.** Each run also compares the row with the original function at its lowest and highest orders and a few between. That comparison uses the full digits even with `--short`, and lets an order differ in a row that a note names.

The proofs are about the text of each cell, as src/reading.stet reads it. They rely on that reader, and on the exact arithmetic that it shares with the rest, and both of those are only tested. So is the code that reads the declared ranges and the annotations, calls Python, and turns its result into whole cents. The way that the cells line up in columns is only tested too, as are the heading, the titles, the notes and the reason after "no price".

**These rules are only tested:**
- A row's price is right for all its other orders, unless a note names the row.
- `--short` changes no cost of an order other than the example. It rounds as it should, shortens the rows that it can, and changes nothing else.
- An order's total leads to the branch that the register takes, or else the function is refused.
- The reason after "no price" is that of the error which the register meets first.
- No needless limit is shown, and an example is the nearest order to its limit.
- A loop, an unsupported condition, a look outside the file or an order that would crash is refused with its line.
- A function that can be followed gets a table, in which rows with the same outcome are merged.

Run `stet prove` for the proofs, and `stet test --scripts` for the tests. Scripts in test/ make up functions for the tested rules. They read the printed tables with a reader of their own, and try every order on the original.

| Script | What it makes up |
|-|-|
| every_order.py | nested discounts in ints and floats, and case prices in Decimals |
| every_dollar_order.py | dollars in steps of a cent, as floats or annotated Decimals, with `match` and "no price" rows |
| totals.py | terms that go by the total in ints, floats and Decimals, which it also works in exact fractions |
| short.py | rates and fees of more than four places, tabled with and without `--short` |
| listed.py | discounts that are listed by quantity, also written with a condition for each key |
| crashes.py | mixes of ints, floats and Decimals that may crash for a few orders, and orders with several errors to meet |
| unsupported.py | functions with a loop or an unsupported condition planted in them |

## What it can follow
- It follows assignments, `if`, `match`, `return`, `raise`, `assert` and the file's top-level values. It also follows calls to the file's other functions, even on a line of their own, as in `check(quantity)`.
- Conditions can use comparisons, `in`, `and`, `or` and `not`, and values can be looked up in dicts, tuples, lists and sets.
- Prices can use `+ - * / // %` on ints, floats and Decimals, with `min`, `max`, `abs`, `round`, `int`, `float`, `Decimal`, `quantize`, and `math`'s `floor`, `ceil` and `trunc`. A rounding's places, step and mode have to be fixed. They can be passed by name, as in `ndigits=2`, or given a name earlier in the function, as in `cent = Decimal("0.01")`.
- Text can use `lower`, `upper`, `strip`, `startswith` and `endswith`.

Anything else is refused with its line, as in `prices.py, line 12: a loop can't be turned into table rows`. So is a condition that rows can't show: one that keeps switching, like `quantity % 12 == 0`, or that turns on several ranges other than by their total, like `quantity + list_cents > 500`. For the second, declare the prices as choices, as in `list_cents=250,1999`.

A function is also refused if some order would crash it, and the message names one. For instance, `max(total - coupon, 0).quantize(CENT)` crashes when `max` picks the int 0, which `Decimal(0)` would mend. NOTES.md has two rare kinds of crash that may go unseen.

A long list by quantity or postal code is about as quick as conditions. But if a later condition or cap mixes that quantity with another range, as a limit on the total does, each quantity gets its own rows, which can take minutes. Writing the list as conditions gives the short table, so write `0 if quantity < 10 else 2 if quantity < 50 else 5` in place of `VOLUME[quantity]`.

## Terms that go by the order's total
The total is the product of two ranges that have no values below zero. A condition that depends on those two only through their product gets one more column, even if the total is first discounted, taxed, added to or rounded. Here delivery is free from 50000 after 10% off:

    Row  quantity × list_cents  Price in cents                                  Example order                   Costs
    ---  ---------------------  ----------------------------------------------  ----------------------------  -------
    1    up to 55555            quantity × list_cents, less 10%, rounded down,  quantity 5, list_cents 11111  $578.99
                                plus 7900
    2    55556 or more          quantity × list_cents, less 10%, rounded down   quantity 4, list_cents 13889  $500.00

- The column is always the plain product, before any discount. Its limits are inclusive, and are where exact arithmetic puts them.
- A limit that the ranges and the row's other cells already ensure is left out, and a combination that no order has gets no row.
- A row's example is its order that's nearest to the first limit shown, unless [floating point or a Decimal's 28 digits](#when-a-row-can-differ-from-the-register) spoil that one.
- A `min` or `max` of the total makes no rows, and stays in the price.

Some functions with a total are refused:
- One is refused if floating point or the 28 digits send an order to the wrong side of a limit, as 45 × 2.20 counts as over 99. The message names that order. Whole cents usually mend that, and so does `round(total, 2) > 99`.
- A condition is refused if it's on a sum, on three ranges, on a second pair of ranges, or on a unit price that's rounded before it's multiplied.
- A condition is refused if it cuts the total into more than three bands, like `total % 100 == 0`.
- A total is "too close to call" if both of its ranges have more than 100,000 values. If one has up to 10,000, an ordinary function takes a few seconds at most, however wide the other is.

## When a row can differ from the register
Staff work a row exactly, but Python's floats are binary and its Decimals keep only 28 digits. So `Decimal("17.26") * 35 / 6 * Decimal("0.90")` falls just short of 90.615, and rounds to $90.61 where staff get $90.62. A note beneath the table names the rows at risk:

    The register keeps only 28 digits in row 2, so an amount that falls exactly on a
    rounding boundary may go the other way there.

There's a note like it for floating point. The gap can be more than a cent: `math.ceil(sqft * (1 / 24))` counts one box for 24 square feet on the register, and two by hand. An example always agrees with the register, and so does every order in a row that no note names. Even in a named row, the total that staff work out leads to the register's branch.

For a refund, "halves up" is away from zero, so -$2.495 becomes -$2.50. The table doesn't say so.

## Short numbers
With `--short`, the numbers in a price are rounded to four decimal places, with halves going up. So `5.001666666666666666666666667 × quantity` is `5.0017 × quantity`, and `plus 53.8461538462%` is `plus 53.8462%`. The multiple that a step rounds to and the reason after "no price" stay as they are. So do the rows, their conditions, examples and costs, the notes, and any refusal.

Worked by hand, every order costs the same with `--short` as without it. So a row keeps all its digits if the short ones would change any of its orders' costs, or if a search can't rule that out, whether or not a note names it. `1.23445 × feet, rounded` is short for up to 9 feet, but 10 feet cost $12.34, and 1.2345 would give $12.35. Narrower ranges leave more rows short.

## The types of declared values
- If a parameter's annotation allows only text, or text and `None`, each choice but `None` is passed as text, just as it's written, and a range is a mistake. If it allows only `bool`, `int`, `float`, `Decimal` or `None`, a choice that would be text, such as `false` or `007`, is a mistake.
- With any other annotation, or none, values go by how they're written. Declare them as the register passes them, since a wrong type gives a wrong table with no warning. `19.99` is a float unless its parameter is annotated as a `Decimal`, and `10` is an int unless it's quoted, as in `"group='10','20'"`.
- With no annotation, `true` and `1-500` are text. So `member=true,false` makes everyone a member, and `quantity=1-500` is one choice. Write `True,False` and `1..500`.

## How the file is loaded
The file is run as an import would run it, but with no `__file__`, and in a sandbox without your files or the network. It can import only Python's standard library.

A file is refused if, as it loads, it looks for another file, reads an environment variable or imports any other module, even if it catches the error or finds nothing. Write the rates into a copy of the file, and table the copy. A file that quits as it loads is refused too.

Some ways of looking outside may not be noticed, and a file that falls back from one is tabled at its fallback. That can happen in these cases:
- It reads a link, or its look fails before it opens anything, as `os.chdir("/srv/rates")` does.
- It uses the network, another program or standard input.
- The reading is done by C code, as through `ctypes`, or for the time zone and the locale.
- It reads what Python already holds, such as `sys.argv`, `sys.modules`, `posix.environ`, the host's name or the date.
- It imports a module of your own that has the name of one in the standard library, such as secrets.py.
- It doesn't reach the look here, or a thread makes the look after the file has loaded.

## Known faults
- A floor that's never reached under a capped coupon, as in `max(total - min(coupon, total), 0)`, can take minutes with many groups. Without the `max`, it takes seconds.
- A sound function can fail its check with "a division by zero" that it guards against. That's rare, and was seen where a range runs through zero and a discount of 100% cancels the division.
- A file that sets up its own output, as by `sys.stdout.reconfigure` or `sys.stdout.buffer`, is refused.
- A change to `decimal.DefaultContext` may go unnoticed if the file has already used a Decimal. The table is then right only for the thread that imports the file.
