#!/usr/bin/env python3
# Two offers on all beer conflict with each other, and with one on each of a hundred brands. It takes
# about a second to find a basket that needs the first. The built program, $PROGRAM, has to report
# all 201 conflicts without taking that long for each.
from harness import Offer, march, write

beers = range(1, 301)
prices = [(1, beer, "Cerveja", 300 + beer * 137 % 600) for beer in beers]
deals = [("12 for 10", beers), ("6 for R$ 26,00", beers)]
deals += [("5 for 4", beers[at:at + 3]) for at in range(0, 300, 3)]

run = write(prices, [Offer(deal, products, march(1, 7), name=deal) for deal, products in deals], timeout=30)
assert run.exit_code == 1
assert run.stdout == "store 1: HELD for 201 conflicts, see conflicts.csv\n"
