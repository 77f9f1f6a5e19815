#!/usr/bin/env python3
# Runs the built program, $PROGRAM, with thousands of decisions on a store of 20,000 products.
from harness import Offer, march, offer_number, write

products = range(1, 20001)
prices = [(1, product, "Produto", 400 + product % 400) for product in products]


# Returns each row of withdrawn.csv as the offer that gave way, and then the winner.
def withdrawn(offers, decisions, groups):
    run = write(prices, offers, decisions, timeout=120)
    assert run.exit_code == 0
    rows = run.report("withdrawn")
    assert run.stdout == f"store 1: released, with {groups:,} groups and {len(rows):,} withdrawals, see withdrawn.csv\n"
    return [(offer_number(row["offer"]), offer_number(row["gives_way_to"])) for row in rows]


# One offer on the whole store gives way to 2,000 others, and is tested once for each day, not for each.
small = [Offer("10% off", products[10 * at:10 * at + 10], march(5 + at % 3, 8 + at % 3)) for at in range(2000)]
wide = Offer("3 for 2", products, march(1, 31), number=9000)
decisions = [(9000, number) for number in range(1, 2001)]
assert withdrawn(small + [wide], decisions, groups=2002) == decisions

# Each offer gives way to the next, so every other one goes, and each takes a round of its own.
chain = [Offer("3 for 2", products[8 * at:8 * at + 9], march(1, 7)) for at in range(2400)]
decisions = [(number, number + 1) for number in range(1, 2400)]
assert withdrawn(chain, decisions, groups=1200) == decisions[::2]
