# Reviews

## 2027-01-07, after `--short`

### What was tried
- 9,500 random functions in ints, floats and Decimals, about 40% of them with `--short`. About 1,400 were refused. For 6,311 tables, every order was worked from the printed words and compared with Python. The other 1,773 had wide ranges, and were sampled at random and beside each limit. None had a gap or an overlap, a wrong price in a row that no note names, a missed or invented crash, or a panic. How far a named row is off was only tried by hand.
- About 40 hand-written price lists with caps, floors, coupons, case prices and totals, with up to 3,000 groups and 10,000 quantities.
- Odd choices and ranges, options in each position, a file reached through a link or a pipe, and 20 files that print or look outside as they load.

### Bugs, worst first
None of these gives a wrong price for an ordinary function.

**1. A coupon with a floor of 0 takes minutes.**

    TIER = {"retail": 0, "trade": 5, "pro": 10}
    GROUP = {f"g{n}": n % 3 for n in range(1, 201)}

    def price(tier, group, quantity, each, coupon):
        percent = TIER[tier] + GROUP[group]
        percent += 2 * ((quantity >= 10) + (quantity >= 50) + (quantity >= 100))
        total = round(quantity * each * (1 - percent / 100))
        return max(total - min(coupon, total), 0)

Run it with `tier=retail,trade,pro group=$(seq -s, -f g%g 100) quantity=1..500 each=1..100000 coupon=0..5000`.

- Right: a table in seconds. With `return total - min(coupon, total)`, which charges the same for every order, it takes 1.6 s.
- Seen: 154 s, with no sign of life, for a table of 36 rows. The same last line took 17 s with only 5 tiers and 7 groups.

**2. A call to a function that checks the order is refused.**

    def check(quantity):
        if quantity > 400:
            raise ValueError("call the desk")

    def price(quantity):
        check(quantity)
        return quantity * 100

Run it with `quantity=1..500`.

- Right: two rows, the second being "no price: call the desk". README.md says that it follows `raise` and "calls to its other functions", and `_ = check(quantity)` does get that table.
- Seen: exit code 1, and ``` `check(quantity)` isn't supported ```.
- README.md lists `round` and `quantize` too, but `round(total, ndigits=2)` is refused, and so is `total.quantize(cent)` after `cent = Decimal("0.01")` inside the function.

**3. A file that looks for a link gets a table at its fallback.** This is rare, but there's no warning.

    import os
    try:
        SEASON = os.readlink("current")
    except OSError:
        SEASON = "summer"
    EACH = {"summer": 500, "winter": 700}[SEASON]

    def price(quantity):
        return quantity * EACH

Run it with `quantity=1..5`, in a folder that lacks the register's link from current to winter.

- Right: a refusal at line 3. README.md refuses a look for another file "even if it catches the error or finds nothing", and this isn't among its exceptions.
- Seen: exit code 0, and `quantity × 500`. With the link in the folder it isn't refused either, and gives `quantity × 700`.

### For the owner to decide
README.md or NOTES.md allows each of these, but each could hurt. All were seen.

1. **Should the counter's copy warn that its numbers are short?** In a row that a note names, `--short` can be wrong far from any rounding boundary, and the printed note speaks only of boundaries. README.md warns of it, but staff won't have that. Every row that rounds a float is such a row. With `--dollars --short` and a range of `1..10000`:
   - `round(quantity * (4.99 / 1000), 2)` shows `quantity × 0.005`. So 10,000 come to $50.00, and the register charges $49.90.
   - `round(grams * 0.00004 + 5, 2)` shows `grams × 0, plus 5`. So 10,000 come to $5.00, and the register charges $5.40.
2. **Should `--short` ever leave a long number?** The ticket says four places at most. Its own case price, `Decimal("30.01") / 6 * quantity` rounded to the cent, is `5.0017` for `quantity=1..10000`, but has all 28 digits for `1..100000`. Nothing in the output says why.
3. **Is the note on rounding enough where a row counts boxes?** `math.ceil(sqft * (1 / 24)) * 4500` shows `sqft × 0.04166666666667, rounded up, times 4500`, even without `--short`. Staff get $90.00 for 24 square feet, and the register charges $45.00. They're a box over at all 83 multiples of 24 in `sqft=1..2000`, and the table shows none of them.
4. **Should a look that's cut off early be refused?** If a `try` fails at `os.chdir("/srv/rates")` or at `Path("rates.txt").resolve(strict=True)`, before it opens its rates, the file is tabled at its fallback with no warning.
5. **Should the table say what it assumed?** It doesn't mention a rate that goes by today's date, or a parameter that was left at its default, such as `member=False`. So a pinned copy looks right for every day and every customer.
6. **Should `true` and `false` be a mistake where there's no annotation?** `member=true,false` passes both as text, so `90 if member else 100` gives one row, with the member's price for everyone.
