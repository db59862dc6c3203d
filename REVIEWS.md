# Reviews

## 2027-01-07, after `--short`

### What was tried
- 9,500 random functions in ints, floats and Decimals, about 40% of them with `--short`. About 1,400 were refused. For 6,311 tables, every order was worked from the printed words and compared with Python. The other 1,773 had wide ranges, and were sampled at random and beside each limit. None had a gap or an overlap, a wrong price in a row that no note names, a missed or invented crash, or a panic. How far a named row is off was only tried by hand.
- About 40 hand-written price lists with caps, floors, coupons, case prices and totals, with up to 3,000 groups and 10,000 quantities.
- Odd choices and ranges, options in each position, a file reached through a link or a pipe, and 20 files that print or look outside as they load.

### Bugs, worst first
None of these gives a wrong price for an ordinary function.

**1. A coupon with a floor of 0 takes minutes.**

    TIER = {"retail": 0, "trade": 5, "pro": 10}
    GROUP = {f"g{n}": n % 3 for n in range(1, 201)}

    def price(tier, group, quantity, each, coupon):
        percent = TIER[tier] + GROUP[group]
        percent += 2 * ((quantity >= 10) + (quantity >= 50) + (quantity >= 100))
        total = round(quantity * each * (1 - percent / 100))
        return max(total - min(coupon, total), 0)

Run it with `tier=retail,trade,pro group=$(seq -s, -f g%g 100) quantity=1..500 each=1..100000 coupon=0..5000`.

- Right: a table in seconds. With `return total - min(coupon, total)`, which charges the same for every order, it takes 1.6 s.
- Seen: 154 s, with no sign of life, for a table of 36 rows. The same last line took 17 s with only 5 tiers and 7 groups.

**2. A call to a function that checks the order is refused.**

    def check(quantity):
        if quantity > 400:
            raise ValueError("call the desk")

    def price(quantity):
        check(quantity)
        return quantity * 100

Run it with `quantity=1..500`.

- Right: two rows, the second being "no price: call the desk". README.md says that it follows `raise` and "calls to its other functions", and `_ = check(quantity)` does get that table.
- Seen: exit code 1, and ``` `check(quantity)` isn't supported ```.
- README.md lists `round` and `quantize` too, but `round(total, ndigits=2)` is refused, and so is `total.quantize(cent)` after `cent = Decimal("0.01")` inside the function.

**3. A file that looks for a link gets a table at its fallback.** This is rare, but there's no warning.

    import os
    try:
        SEASON = os.readlink("current")
    except OSError:
        SEASON = "summer"
    EACH = {"summer": 500, "winter": 700}[SEASON]

    def price(quantity):
        return quantity * EACH

Run it with `quantity=1..5`, in a folder that lacks the register's link from current to winter.

- Right: a refusal at line 3. README.md refuses a look for another file "even if it catches the error or finds nothing", and this isn't among its exceptions.
- Seen: exit code 0, and `quantity × 500`. With the link in the folder it isn't refused either, and gives `quantity × 700`.

### For the owner to decide
README.md or NOTES.md allows each of these, but each could hurt. All were seen.

1. **Should the counter's copy warn that its numbers are short?** In a row that a note names, `--short` can be wrong far from any rounding boundary, and the printed note speaks only of boundaries. README.md warns of it, but staff won't have that. Every row that rounds a float is such a row. With `--dollars --short` and a range of `1..10000`:
   - `round(quantity * (4.99 / 1000), 2)` shows `quantity × 0.005`. So 10,000 come to $50.00, and the register charges $49.90.
   - `round(grams * 0.00004 + 5, 2)` shows `grams × 0, plus 5`. So 10,000 come to $5.00, and the register charges $5.40.
2. **Should `--short` ever leave a long number?** The ticket says four places at most. Its own case price, `Decimal("30.01") / 6 * quantity` rounded to the cent, is `5.0017` for `quantity=1..10000`, but has all 28 digits for `1..100000`. Nothing in the output says why.
3. **Is the note on rounding enough where a row counts boxes?** `math.ceil(sqft * (1 / 24)) * 4500` shows `sqft × 0.04166666666667, rounded up, times 4500`, even without `--short`. Staff get $90.00 for 24 square feet, and the register charges $45.00. They're a box over at all 83 multiples of 24 in `sqft=1..2000`, and the table shows none of them.
4. **Should a look that's cut off early be refused?** If a `try` fails at `os.chdir("/srv/rates")` or at `Path("rates.txt").resolve(strict=True)`, before it opens its rates, the file is tabled at its fallback with no warning.
5. **Should the table say what it assumed?** It doesn't mention a rate that goes by today's date, or a parameter that was left at its default, such as `member=False`. So a pinned copy looks right for every day and every customer.
6. **Should `true` and `false` be a mistake where there's no annotation?** `member=true,false` passes both as text, so `90 if member else 100` gives one row, with the member's price for everyone.

## 2027-01-07, a second look
The code is as it was for the review above, whose findings still stand and aren't repeated here.

### What was tried
- 3,000 random functions of a new kind, with three amounts, ranges below zero, nested roundings and divisions by an amount. 173 were refused. In the other 2,827, every order was worked from the printed words. None had a gap, an overlap, an empty or unmerged row, or a wrong price in a row that no note names. Where a named row differed from Python, its words gave just what the function does in exact fractions.
- 2,000 more with wide ranges, watched only for time, panics and failed checks. None panicked, one led to bug 3, and one contrived function was stopped at 20 s.
- About 100 hand-written functions, with lookups by a range, keyword arguments, errors of their own, refunds, cost floors, and up to 15,000 combinations of choices.
- About 40 files that do ordinary things as they load, such as logging, starting a timer or setting a locale.

### Bugs, worst first
None of these gives a wrong price.

**1. A list that's looked up by quantity takes minutes.**

    TIER = {"retail": 0, "trade": 5, "pro": 10}
    GROUP = {f"g{n}": n % 3 for n in range(1, 101)}
    VOLUME = [0] * 10 + [2] * 40 + [5] * 451

    def price(tier, group, quantity, each):
        percent = TIER[tier] + GROUP[group] + VOLUME[quantity]
        return quantity * each * (100 - percent) // 100

Run it with `tier=retail,trade,pro group=$(seq -s, -f g%g 100) quantity=1..500 each=1..100000`.

- Right: a table in seconds. With `(0 if quantity < 10 else 2 if quantity < 50 else 5)` for the lookup, which charges the same, it takes 0.5 s.
- Seen: 276 s, with no sign of life.
- It needs no tiers or groups. `quantity * EACH[quantity]`, with `EACH = [100] * 50 + [95] * 9951` and `quantity=1..10000`, took 289 s for two rows. `zip in LOCAL`, with 4,000 codes and `zip=10000..99999`, took 69 s.

**2. A call whose keywords aren't in the parameters' order can get the wrong reason, or a crash that never happens.**

    def units(quantity):
        if quantity > 400:
            raise ValueError("call the desk")
        return quantity

    def rate(tier):
        if tier == "closed":
            raise ValueError("account closed")
        return 90

    def line(count, each):
        return count * each

    def price(tier, quantity):
        return line(each=rate(tier), count=units(quantity))

Run it with `tier=open,closed quantity=1..500`.

- Right: "no price: account closed" for a closed account at any quantity, since that's what Python raises for 401 too.
- Seen: exit code 0, and a row for any tier from 401 to 500 that says "no price: call the desk".

And with `tier=retail,trade,guest quantity=1..500`:

    PERCENT = {"retail": 0, "trade": 5}

    def checked(tier, quantity):
        if tier not in PERCENT:
            raise ValueError("open an account first")
        return quantity

    def line(percent, quantity):
        return quantity * (100 - percent)

    def price(tier, quantity):
        return line(quantity=checked(tier, quantity), percent=PERCENT[tier])

- Right: three rows, with "no price: open an account first" for a guest. No order crashes it.
- Seen: exit code 1, and `line 12: a key is missing from a dict, for the order tier=guest, quantity=1`.

**3. A sound function fails its check with a division by zero that it guards against.** This is rare.

    OFF = {"trade": 5, "warranty": 100}

    def price(tier, quantity):
        if quantity == 0:
            return 0
        total = (500 + 2400 // quantity) * quantity
        return total - total * OFF[tier] // 100

Run it with `tier=trade,warranty quantity=-20..500`.

- Right: a table, in which every warranty order costs 0. It gets one with `quantity=0..500`, or with `quantity=-20..500` declared before the tier.
- Seen: exit code 1, and `the check failed: for tier=warranty, quantity=0, the function gives $0.00 and the table gives a division by zero`.

**4. A file that sets up its own output is refused.**

    import sys
    sys.stdout.reconfigure(encoding="utf-8")

    def price(quantity):
        return quantity * 100

Run it with `quantity=1..5`.

- Right: one row. Python imports this file, and README.md says that it's "run as an import would run it".
- Seen: exit code 1, and `line 2: loading the file raised AttributeError("'_io.StringIO' object has no attribute 'reconfigure'")`. Using `sys.stdout.buffer` or calling `faulthandler.enable()` is refused too.

### For the owner to decide
Each of these may be meant, but each could hurt. All were seen.

1. **Should a product after "plus" or "less" have brackets?** A fee for each item shows as `quantity × each, plus quantity × 50`, over the note "Work a price from left to right". Keyed into a desk calculator in that order, 20 items at 100 cents come to $1,010.00, and the register charges $30.00. Nothing says that what's between two commas is worked out first.
2. **Should the table say how a refund rounds?** `quantity * Decimal("4.99") * Decimal("0.5")`, rounded to the cent by `ROUND_HALF_UP` with `quantity=-20..20`, says "rounded with halves up", and no note names the row. For one return that's -2.495, which goes up to -$2.49, and the register gives -$2.50. Only NOTES.md says that this "up" is away from zero, while a row's "rounded down" takes a refund away from zero too.
3. **Should `1-500` be a mistake?** With no annotation it's one choice of text. So with `zip=60000-60999`, a function that gives free delivery for `zip in {60601, 60602}` gets one row, which charges everyone for delivery. The heading repeats `60000-60999`, so it looks like a range.
4. **Should the reason after "no price" be the error's real message?** If `raise NeedsQuote("lumber")` builds "Ask the desk to quote lumber", the row says `no price: lumber`. And `f"Minimum order is five"` and `"Over 400: " + "call the desk"` share one row, `no price: ValueError`, though both are fixed text.
5. **Should a change to `decimal.DefaultContext` always be refused?** After `CENT = Decimal("0.01")`, setting its rounding to `ROUND_HALF_UP` isn't, and the table says "halves to even". That's right on the thread that imports the file, where 0.125 is $0.12, but any other thread of the register charges $0.13.
6. **Should a guard against charging over list be refused?** With `unit = round(each * (1 - OFF[tier]), 2)` and a tier that has nothing off, `assert unit <= each` is "too close to call" for `each=0.01..999.99`. `min(unit, each)` gets a table, but the message doesn't suggest it.
