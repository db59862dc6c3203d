# Notes

## Open questions
- **Where are the ranges declared?** SPEC.md doesn't say. They go on the command line, so that the register's code needn't be edited.
- **Which "same price" is meant when the function uses floats?** Staff work a row in exact decimals, and a float can land on the other side of a rounding boundary. A row's example always agrees when it's worked exactly. Other orders in that row may not, and the table then says so beneath it.

## Rules that must always hold
1. Every order within the declared ranges matches exactly one row.
2. A row's example is an order of that row, and working it by hand gives the same whole cents as the original function.
3. The row that an order matches says what the register really does with that order.
4. No row describes orders that can't happen.
5. A loop or an unsupported condition is refused with its line. It's never guessed at.
6. If anything is refused or any check fails, no table is printed.
