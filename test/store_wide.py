#!/usr/bin/env python3
# A mix-and-match on a whole store of 20,000 products conflicts with thousands of small offers. The
# built program, $PROGRAM, has to report that within ten seconds, with baskets that show it.
import random

from harness import QUARTER, Offer, total, write_in_time

products = range(1, 20001)


# `wide` is a discount on everything, or None. Each small offer has the deal `deep` for a fortnight.
def expect_conflicts(prices, mix, wide, deep, count=2000):
    width = len(products) // count
    small = [Offer(deep, products[width * at:width * (at + 1)], range(at % 77, at % 77 + 14)) for at in range(count)]
    offers = [Offer(deal, products, QUARTER) for deal in (mix, wide) if deal] + small
    summary, run = write_in_time(prices, offers)
    assert summary.startswith("HELD for ")
    wide_rivals = [1, 2] if wide and "%" not in deep else [1]
    assert run.pairs_to_decide() == [(one, other) for one in wide_rivals for other in range(one + 1, len(offers) + 1)]

    def alone(product, day):
        deals = [wide, deep] if day in small[(product - 1) // width].days else [wide]
        percent = max((int(deal.split("%")[0]) for deal in deals if deal and "%" in deal), default=0)
        return prices[product] * (100 - percent) // 100

    for offer, day, units, advertised, without_offer in run.samples():
        deal, shelf = offers[offer - 1].deal, [prices[unit] for unit in units]
        assert advertised < without_offer
        if "%" in deal:
            assert (advertised, without_offer) == (alone(units[0], day), sum(shelf))
        else:
            assert advertised == total(deal, shelf)
            assert "%" not in deep or without_offer == sum(alone(unit, day) for unit in units)


# The small offers are 2,000 discounts on ten products each. At 50% off, no set with one of their products
# needs the mix-and-match, so looking for one is in vain. At 40% off, or with no wide discount, one does.
for deals in [
    ("12 for 11", "5% off", "50% off"),
    ("6 for 5", "10% off", "50% off"),
    ("12 for 11", "5% off", "40% off"),
    ("6 for 5", "10% off", "40% off"),
    ("6 for 5", None, "50% off"),
]:
    expect_conflicts({product: 400 + product * 137 % 400 for product in products}, *deals)

# Any plan of the kind, however deep its small offers are, and however many prices it has.
rng = random.Random(5)
for deep in ["25% off", "45% off", "60% off", "75% off", "99% off", "2 for 1", "3 for 1", "3 for 2"]:
    size = rng.choice([4, 6, 8, 12])
    wide = rng.choice([None, f"{rng.randint(1, 99 // size)}% off", f"{99 // size - 1}% off"])
    dearest = rng.choice([1001, 1400, 100000])
    prices = {product: rng.randrange(1000, dearest) for product in products}
    expect_conflicts(prices, f"{size} for {size - 1}", wide, deep, rng.choice([400, 1000, 2000]))
