#!/bin/sh
# Runs the built program on the README's example, on large price lists, on files that crash Python,
# and with nowhere to write.
set -eu
project=$(dirname "$0")/..

"$PROGRAM" "$project/examples/trade_counter.py" price_cents tier=retail,trade,pro \
  group=lumber,drywall,paint,tools quantity=1..500 list_cents=1..100000 > table
diff "$project/examples/trade_counter.txt" table

# There are 5 tiers, 200 groups and 4 bands of the widest range, but only 3 rates among the groups.
cat > large.py <<'END'
GROUP_PERCENT = {f"g{n}": n % 3 for n in range(1, 201)}

def price(tier, group, quantity, each):
    percent = 3 * tier + GROUP_PERCENT[group]
    percent += 15 * ((quantity >= 10) + (quantity >= 1000) + (quantity >= 1000000000000))
    return quantity * each * (100 - percent) // 100
END
"$PROGRAM" large.py price tier=0,1,2,3,4 "group=$(seq -s, -f g%g 200)" \
  quantity=1..9223372036854775807 each=1..9223372036854775807 > table
test "$(grep -c '^[0-9]' table)" = 60

# Of these 1,000 rows of case prices, only the 500 for tier 7 divide unevenly.
cat > cases.py <<'END'
from decimal import Decimal
CASE = {f"g{n}": Decimal(7 * n + 1000) / 100 for n in range(1, 501)}

def price(tier, group, quantity):
    return (CASE[group] * quantity / tier).quantize(Decimal("0.01"))
END
"$PROGRAM" cases.py price tier=4,7 "group=$(seq -s, -f g%g 500)" quantity=1..9223372036854775807 \
  --dollars > table
tr '\n' ' ' < table | grep -q "only 28 digits in rows $(seq -s ', ' 501 1000), so"

# Each of these 1,000 rows has a long number, and no note. The rates part from their short ones, but the fees don't.
cat > long.py <<'END'
from decimal import Decimal
NUMBER = {f"g{n}": n + Decimal("2.0000001") for n in range(1, 501)}

def price(tier, group, quantity, each):
    total = quantity * each
    return round(total * NUMBER[group] if tier == "rate" else total * Decimal("0.8") + NUMBER[group])
END
timeout 60 "$PROGRAM" long.py price tier=rate,fee "group=$(seq -s, -f g%g 500)" quantity=1..10000 \
  each=1..10000000000 --short > table
test "$(grep -c ' rate .*\.0000001,' table)" = 500
test "$(grep -c ' fee .*plus [0-9]*,' table)" = 500

# One range has 10,000 values and the other is the widest. The second limit is too large for an Int.
cat > spend.py <<'END'
from decimal import Decimal
PERCENT = {f"g{n}": n for n in range(1, 21)}

def price(group, quantity, each: Decimal):
    goods = (quantity * each * (100 - PERCENT[group]) / 100).quantize(Decimal("0.01"))
    if quantity * each > 100000000000000000000:
        raise ValueError("call the desk")
    return goods if goods >= 500 else goods + 79
END
timeout 60 "$PROGRAM" spend.py price "group=$(seq -s, -f g%g 20)" quantity=1..10000 \
  each=0.01..92233720368547758.07 --dollars > table
test "$(grep -c '^[0-9]' table)" = 41
grep -q 'g10  *up to 555.54 ' table
grep -q 'any  *100000000000000000000.01 or more ' table

# Each of these long lists changes only a few times, and takes under a second.
cat > listed.py <<'END'
GROUP = {f"g{n}": n % 3 for n in range(1, 101)}
VOLUME = [0] * 10 + [2] * 40 + [5] * 451
EACH = [100] * 50 + [95] * 9951
LOCAL = set(range(60000, 64000))

def discounted(tier, group, quantity, each):
    return quantity * each * (100 - tier - GROUP[group] - VOLUME[quantity]) // 100

def by_unit(quantity):
    return quantity * EACH[quantity]

def delivery(zip):
    return 0 if zip in LOCAL else 7900
END
timeout 20 "$PROGRAM" listed.py discounted tier=0,5,10 "group=$(seq -s, -f g%g 100)" quantity=1..500 \
  each=1..100000 > table
test "$(grep -c '^[0-9]' table)" = 27
timeout 20 "$PROGRAM" listed.py by_unit quantity=1..10000 > table
grep -q '^2  *50 to 10000  *quantity × 95 ' table
timeout 20 "$PROGRAM" listed.py delivery zip=10000..99999 > table
grep -q '^2  *60000 to 63999  *0 ' table

# Python's process ends as the file loads, or as its function is called.
for source in 'ctypes.string_at(0)' 'posix._exit(0)' 'def price(): raise ValueError(ctypes.string_at(0))'; do
  printf 'import ctypes, posix\n%s\n' "$source" > ends.py
  code=0
  "$PROGRAM" ends.py price > table 2> error || code=$?
  test "$code" = 1
  test ! -s table
  test "$(tail -n 1 error)" = "discount-table: Python didn't finish running ends.py"
done

code=0
"$PROGRAM" large.py price tier=0 group=g1 quantity=1..9 each=5 > /dev/full 2> error || code=$?
test "$code" = 3
grep -q 'the output was lost' error
