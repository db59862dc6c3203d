"""What the trade counter's register charges, in cents."""
TIER_PERCENT = {"retail": 0, "trade": 5, "pro": 10}
BULK_GROUPS = ("lumber", "drywall")


def price_cents(tier, group, quantity, list_cents):
    percent = TIER_PERCENT[tier]
    bulk = quantity >= 50
    if group in BULK_GROUPS:
        if bulk:
            percent += 8 if tier != "retail" else 5
        elif quantity >= 10 and tier == "pro":
            percent += 3
            if quantity > 200:  # Left over from an old promotion.
                percent += 10
    elif group == "tools":
        percent = min(percent, 5)
    if percent > 15:
        percent = 15

    total = quantity * list_cents
    return (total * (100 - percent) + 50) // 100
