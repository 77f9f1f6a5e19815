#!/usr/bin/env python3
# A large set on all beer conflicts with an offer on each brand. The built program, $PROGRAM, has to
# report that within ten seconds and 1 GB, with baskets that show it.
import random

from harness import QUARTER, Offer, total, write_in_time

BREAD = 900000


# Each brand has its deal and its products. `others` are in no conflict.
def expect_conflicts(prices, large, brands, others=()):
    offers = [Offer(large, list(prices), QUARTER)] + [Offer(deal, products, QUARTER) for deal, products in brands]
    summary, run = write_in_time(prices | {BREAD: 800}, offers + list(others))
    assert summary == f"HELD for {len(brands)} conflicts, see conflicts.csv"
    assert run.pairs_to_decide() == [(1, 2 + at) for at in range(len(brands))]

    for offer, _, units, advertised, without_offer in run.samples():
        shelf = [prices[unit] for unit in units]
        by_brand = sum(total(deal, [prices[unit] for unit in units if unit in products]) for deal, products in brands)
        assert (advertised, without_offer) == ((total(large, shelf), by_brand) if offer == 1 else (by_brand, sum(shelf)))
        assert advertised < without_offer


def bread(days):
    return [Offer("10% off", [BREAD], range(day, day + 1)) for day in range(days)]


# Each brand has five beers, at seven prices in all. A set that's spread over the brands needs the large
# offer, and a set of one brand needs that brand's. A new discount on bread has each day judged anew.
for large, small, count, days in [
    ("48 for 40", "3 for 2", 20, 0),
    ("48 for 40", "3 for 2", 16, 0),
    ("24 for 20", "2 for 1", 24, 90),
    ("30 for 25", "2 for 1", 30, 0),
    ("36 for 30", "3 for 2", 20, 0),
]:
    prices = {beer: 399 + 10 * (beer % 7) for beer in range(1, 5 * count + 1)}
    expect_conflicts(prices, large, [(small, range(5 * at + 1, 5 * at + 6)) for at in range(count)], bread(days))

# Any plan of the kind, with the brands' products mixed up in the list. Every brand has a beer at one
# price, and there are enough brands for a set of those to earn nothing from their own offers.
rng = random.Random(4)
for _ in range(40):
    size = rng.choice([20, 36, 48, 72, 99])
    paid = size - rng.randint(1, size // 8)
    beers = rng.sample(range(1, 10000), 2000)
    prices, brands = {}, []
    while sum(int(deal.split()[0]) - 1 for deal, _ in brands) < size or rng.random() < 0.9:
        small = rng.choice([2, 3, 3, 4, 6])
        brands.append((f"{small} for {small - 1}", [beers.pop() for _ in range(rng.randint(1, 6))]))
        prices |= {beer: rng.randrange(300, 900, 10) for beer in brands[-1][1]} | {brands[-1][1][0]: 500}

    # A worse offer with as large a set has to be dropped.
    worse = [Offer(f"{size} for R$ 999,00", list(prices), QUARTER)] if rng.random() < 0.3 else []
    prices = dict(sorted(prices.items()))
    expect_conflicts(prices, f"{size} for {paid}", brands, worse + bread(rng.choice([0, 0, 5])))
