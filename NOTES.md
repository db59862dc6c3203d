# Notes

## Rules that must always hold
1. Every order within the declared ranges matches exactly one row.
2. A row's example is an order of that row, so no row describes orders that can't happen. Keyed in strictly from left to right, with brackets first, the row's price gives that order the same whole cents as the original function.
3. In a row that no note names, every order worked by hand costs what the register charges. Only in a named row may an order other than the example differ.
4. The total that staff work out by hand leads them to the branch that the register takes, for every order, even in a row that a note names.
5. Worked by hand, every order costs the same with `--short` as without it.
6. A row says "no price" for the error that the register really meets first.
7. A loop or an unsupported condition is refused with its line. It's never guessed at.
8. An order that would crash the function, as by a missing key or a division by zero, causes a refusal that names the line and that order. Two kinds of crash are only seen if a tried order hits them:
   - one in a part of an error's message that can't be followed, where the row already says "no price"
   - one from trapping `FloatOperation`, where a `min` or `max` makes a float for just some orders
9. A file that's seen looking for rates elsewhere gets no table.
10. If anything is refused or any check fails, no table is printed.
11. A declared value is never a number where its annotation asks for text, nor the other way round.

## Other rules
These are the ones that neither SPEC.md nor README.md gives.

### Declared values
- Any number is passed as a Decimal if its parameter's annotation allows a Decimal and no float, as `Decimal | None` or an alias does.
- Annotations are read through unions, aliases and quotes. A `Literal` allows the types of its values, and a subclass counts as its base. One with a part that isn't understood, as in `str | list[str]`, asks for neither text nor numbers.
- Unless the annotation allows only text, a choice such as `.5` or `+5` is a number, but a code such as `007` or `2E4` is text. A choice can't contain a comma or `..`.
- Two choices that would be the same value are a mistake, so `1.5,1.50` is only allowed as text.

### Loading the file
- Top-level values are read once the file has loaded, so a rate that depends on today's date is tabled as it is today.
- Asking whether a file exists, or listing a folder, counts as looking for it. Opening one only to write doesn't, nor does making a folder, resolving a path, or the code that Python quotes in a warning.
- A look outside counts even if the standard library makes it, unless that's in an import. So `ZoneInfo("UTC")` or `argparse.ArgumentParser()` at the top level is refused.
- The look that's named is the first to happen. If it's in one of the file's functions, that's the line that's given, and not the call's.
- A file that mentions `__file__` is run an extra time with one, only to see if it looks for a file beside it.
- A file that asks to quit as it loads, as by `os._exit`, `os.abort` or killing itself, is refused with that line, even if it catches the error. If Python's process ends in another way, as by a crash in C code, the exit code is 1 too. The message then names only the file, and follows the runtime's own report of the crash.
- A file is refused if it changes the precision or rounding of all Decimals, narrows their range, or traps `Inexact` or `Rounded`. So is one that nests a function's code, or a value that it uses, more than 60 levels deep. One that takes over 60 seconds to load is given up on, with no line to name.

### Following the function
- Loops, recursion and unsupported syntax are refused anywhere in the function or its helpers, even where no order reaches. An error's message is let off, unless the loop is written in it. The rest of the file may have loops.
- The only expression that's followed on a line of its own is a call to one of the file's functions.
- A name for a rounding's places, step or mode is refused if it's a parameter, or if two branches that lead there give it different values.
- Conditions that aren't on the total go the way that Python's floats send them, so `0.1 + 0.05 > 0.15` is true.
- A condition is refused if it cuts a range into more than three bands, or if its sides are so close that a search can't settle it.
- A search gives up after 5,000 steps. One for a crash, or for an order that `--short` would change, gets that many in each of two ways of cutting the ranges. A crash that depends only on a total gets a third.
- In a list, set or dict of more than 16 entries, neighbouring whole numbers with the same item are followed together, and share their tried orders. That needs a key in which one whole number depends on one range, as in `quantity - 1` or `(tier, quantity)`. Whatever can't be settled for them together is followed key by key.
- Arithmetic on anything but numbers is refused with an order that reaches it, even where Python allows it, as in `"a" * 2`.
- `//` and `%` are refused for a Decimal that may be negative.
- `Decimal(str(x))` is refused if x is a float whose range has more than 15 digits, since str() may change it.

### Errors and crashes
- An order for which the function raises on purpose, or returns None, gets a "no price" row. It shows the error's message, with single spaces for any line breaks, if that's one literal text, and otherwise the error's name.
- The message of a `raise` or an `assert`, and a `raise`'s other arguments and its cause, are followed as far as they can be, to see if they crash or raise an error of their own. The rest, including any condition on the total, is let through. So an error in there is only seen if a tried order hits it and it has another name.
- A float that meets a Decimal, `quantize` on an int or a float, and a rounding or a quotient that's too long for a Decimal are crashes. So is a number that's too large for a float, even where Python would go on with infinity.
- A crash that a search can neither find nor rule out is refused as "too close to call", as `max(total - min(coupon, total), 0).quantize(CENT)` is over wide ranges. If the doubt is whether `quantize` is given a Decimal, the message suggests writing `Decimal(0)`.

### Rows and their words
- Rows merge when their prices are equal by algebra and they differ in one column. That isn't always the fewest rows possible.
- A parameter that never decides the row gets no column.
- A product with `×`, or a fraction such as 2/3, is in brackets unless it begins a price, a subtotal or a bracket, or follows "times".
- A `min` or `max` that rows can't show stays in the price, as "at most" or "at least". It's left out where it's shown always to pick the same side, whether by a row's totals or as a floor of 0 under a capped discount of less than 100%. A rate within about 20 decimal places of 100% may be too close to call.
- Arithmetic that depends on no range is shown as the register works it out, as in 5.001666666666666666666666667 for 30.01 / 6. So a flat price needs no note.
- `--short` rounds a percentage as it's written, and leaves a fraction such as 2/3 alone. It changes no word, so a price may say `1 × quantity` or `plus 0%`.
- A choice that's passed as text is shown without its parameter's name in an example.
- A row is refused if its words would be misread, as they can be if a parameter is named `that`.

### Rounding and the notes
- A result with a fraction of a cent is rounded to the nearest, with halves going up. A float is first read to 13 significant digits, so 1 - 0.07 is 0.93.
- Unless a row says otherwise, rounding is to a whole number in a table in cents, and to the cent in one in dollars. A note says which.
- A row with floats is named if it rounds anything, or if its amounts may be too long for a float to keep their cents, as from $100 billion. If an order that's tried in a row with no rounding shows such a loss, the function is refused. A note may misquote the function by a few cents at such amounts, since floats are read to 13 digits.
- A `min` or `max` that stays in the price gives whichever side Python picks, so a Decimal's may be an int or a float. Dividing such an int by an int counts as floating point.
- A row is named for a Decimal's 28 digits unless it can be shown that they never change its price. So one with an uneven division may be named though no order differs. One whose arithmetic always fits isn't, unless a search can't show that.
- The note on 28 digits follows the one on floating point, and leaves out the rows which that one names. Of the orders that were tried and differ, the first is shown after them.
- If floating-point error or the 28 digits spoil every example that's tried for a row, the function is refused.

### The total
- A table only has a total if some condition can't be shown without one. Then every condition on that product goes by the total, even in a row with one quantity.
- A condition is on the total if multiplying it out leaves the two ranges only as their product. A rounding that changes nothing by hand doesn't count, so `round(each * 100) * quantity` is a total. `each > 500 / quantity` isn't.
- The numbers in such a condition are read as they are in a price. So `total * (1 / 3)` has a rate of 13 digits, and is refused if that moves a limit past an order.
- An order on the wrong side of a limit is no reason to refuse if its price is worked out the same way on both sides. So `total > 99 and quantity < 10` is tabled though 45 × 2.20 counts as over 99.
- A quantity's cell keeps the function's own limit, as in `50 to 500`, even where the row's total already ensures it.
- Leaving out a needless limit may leave `up to 0` for a single total. A band with no order is left out, and two bands with no order between them are joined. Rows then merge again, and if every cell is `any` there's no column.
- Of two orders that are equally near a limit, the example is the one with the earliest choices and the lowest values. If it's spoiled, a few others near the limit are tried, and then the usual ones.
