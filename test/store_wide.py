#!/usr/bin/env python3
# A mix-and-match on a whole store of 20,000 products conflicts with thousands of small offers. The
# built program, $PROGRAM, has to report that within ten seconds, with baskets that show it.
import sys

sys.dont_write_bytecode = True
from one_store import pairs_to_decide, samples, total, write

products = range(1, 20001)


# `wide` is a discount on everything, or None. Each small offer has the deal `deep` for a fortnight.
def expect_conflicts(prices, mix, wide, deep, count=2000):
    width = len(products) // count
    small = [(deep, products[width * at:width * (at + 1)], at % 77, at % 77 + 13) for at in range(count)]
    offers = [(deal, products, 0, 89) for deal in (mix, wide) if deal] + small
    assert write(prices, offers).startswith("HELD for ")
    assert pairs_to_decide() == [(1, other) for other in range(2, len(offers) + 1)]

    def alone(product, day):
        *_, first, last = small[(product - 1) // width]
        deals = [wide, deep] if first <= day <= last else [wide]
        percent = max((int(deal.split("%")[0]) for deal in deals if deal and "%" in deal), default=0)
        return prices[product] * (100 - percent) // 100

    for offer, day, units, advertised, without_offer in samples():
        deal, shelf = offers[offer - 1][0], [prices[unit] for unit in units]
        assert advertised < without_offer
        if "%" in deal:
            assert (advertised, without_offer) == (alone(units[0], day), sum(shelf))
        else:
            assert advertised == total(deal, shelf)
            assert "%" not in deep or without_offer == sum(alone(unit, day) for unit in units)


# The second table of REVIEWS.md.
for deals in [
    ("12 for 11", "5% off", "50% off"),
    ("6 for 5", "10% off", "50% off"),
    ("12 for 11", "5% off", "40% off"),
    ("6 for 5", "10% off", "40% off"),
    ("6 for 5", None, "50% off"),
]:
    expect_conflicts({product: 400 + product * 137 % 400 for product in products}, *deals)
