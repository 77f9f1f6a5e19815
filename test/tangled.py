#!/usr/bin/env python3
# Two offers on all beer and one on each brand are too many to search. The built program, $PROGRAM,
# has to hold that store and say why, and still release the other.
from harness import Offer, march, write

beers = range(1, 41)
prices = [(store, beer, "Cerveja", 300 + beer * 37 % 100) for store in (1, 2) for beer in beers]
deals = [("12 for 10", beers, "all"), ("5 for R$ 16,00", beers, "2")]
deals += [("3 for 2", beers[at:at + 4], "2") for at in range(0, 40, 4)]

run = write(prices, [Offer(deal, products, march(1, 7), name=deal, stores=stores) for deal, products, stores in deals])
assert run.exit_code == 1
assert "store 2: HELD: too many overlapping mix-and-match offers to judge offer 1 (12 for 10)" in run.stdout
assert run.store_files() == ["store-0001.prm"]
